// What each line of a plan or a draw means, as README.md describes it. Only claims use this. It's
// kept apart from the code that reads them, so that one slip can't change both.

part proofs/grammar

import ./dates { Date, spells_date }
import ./draw { Drawn }
import ./lines { Line, is_digits }
import ./payout { Cents, Combination, can_combine }
import ./plan { Days, Plan, Prize, max_days }
import ./rules { Rule }
import ./tickets { Format, max_digits, max_series }

// "Every plan is accepted" ranges over the Format and Days types, which take these limits.
claim max_digits == 12 and max_series == 999_999 and max_days == 3650

// ---- Both kinds of file ----

// Exactly one line has this keyword, and the words after it are right.
spec fn has_one_line(all_lines: [Line], keyword: Str, are_right: fn([Text]) -> Bool) -> Bool {
  all_lines.count(line => line.keyword == keyword) == 1 and every line in all_lines {
    if line.keyword == keyword { are_right(line.arguments) }
  }
}

spec fn has_no_line(all_lines: [Line], keyword: Str) -> Bool {
  every line in all_lines { line.keyword != keyword }
}

// A plan gives its own name, and a draw gives its plan's.
pub spec fn gives_name(all_lines: [Line], name: Text?) -> Bool {
  given = name else return has_no_line(all_lines, "plan")
  has_one_line(all_lines, "plan", words => words is [word] and word == given)
}

spec fn spells_count(word: [u8], count: Int) -> Bool {
  is_digits(word) and count == value_of_digits(word, 10) and count >= 1
}

// ---- Plans ----

// The lines say all that's in the plan, and nothing else.
pub spec fn gives_plan(all_lines: [Line], plan: Plan) -> Bool {
  (every line in all_lines {
    line.keyword is "plan" | "digits" | "series" | "drawn" | "prize" | "combine" | "limit"
      | "expires"
  })
    and gives_name(all_lines, plan.name)
    and gives_format(all_lines, plan.format)
    and gives_extractions(all_lines, plan.extractions)
    and gives_prizes(all_lines, plan.prizes, plan.extractions)
    and is_ranked(all_lines, plan.prizes)
    and gives_combinations(all_lines, plan.combinations, plan.prizes)
    and gives_limit(all_lines, plan.limit)
    and gives_expiry(all_lines, plan.expires)
}

pub spec fn gives_format(all_lines: [Line], format: Format) -> Bool {
  gives_setting(all_lines, "digits", format.digits)
    and if format.last_series == 0 {
      has_no_line(all_lines, "series")
    } else {
      gives_setting(all_lines, "series", format.last_series)
    }
}

pub spec fn gives_limit(all_lines: [Line], limit: Cents?) -> Bool {
  cents = limit else return has_no_line(all_lines, "limit")
  has_one_line(all_lines, "limit", words => words is [word] and spells_euros(word, cents))
}

pub spec fn gives_expiry(all_lines: [Line], expires: Days?) -> Bool {
  days = expires else return has_no_line(all_lines, "expires")
  gives_setting(all_lines, "expires", days)
}

spec fn gives_setting(all_lines: [Line], keyword: Str, count: Int) -> Bool {
  has_one_line(all_lines, keyword, words => words is [word] and spells_count(word, count))
}

pub spec fn gives_extractions(all_lines: [Line], names: [Text]) -> Bool {
  has_one_line(all_lines, "drawn", words => words == names)
    and names.size >= 1
    and not names.has("end")
    and not names.has("date")
    and not names.has("plan")
    and every j in 0..names.size {
      every i in 0..j { names[i] != names[j] }
    }
}

// There's a prize for each `prize` line and no other, and each has a name of its own.
pub spec fn gives_prizes(all_lines: [Line], prizes: [Prize], extractions: [Text]) -> Bool {
  prizes.size >= 1
    and (every prize in prizes {
      any line in all_lines { defines(line, prize, extractions) }
    })
    and (every line in all_lines {
      if line.keyword == "prize" {
        any prize in prizes { defines(line, prize, extractions) }
      }
    })
    and have_own_names(prizes)
    and every j in 0..all_lines.size {
      every i in 0..j { not name_the_same_prize(all_lines[i], all_lines[j]) }
    }
}

pub spec fn have_own_names(prizes: [Prize]) -> Bool {
  every j in 0..prizes.size {
    every i in 0..j { prizes[i].name != prizes[j].name }
  }
}

spec fn defines(line: Line, prize: Prize, extractions: [Text]) -> Bool {
  line.keyword == "prize" and spells_prize(line.arguments, prize, extractions)
}

spec fn is_about(line: Line, name: Text) -> Bool {
  line.keyword == "prize" and line.arguments is [first, ..] and first == name
}

spec fn name_the_same_prize(one: Line, other: Line) -> Bool {
  one.keyword == "prize" and one.arguments is [name, ..] and is_about(other, name)
}

pub spec fn is_written_before(all_lines: [Line], one: Prize, other: Prize) -> Bool {
  every i, line in all_lines {
    every j, other_line in all_lines {
      if is_about(line, one.name) and is_about(other_line, other.name) { i < j }
    }
  }
}

// The more valuable of two prizes comes first, or if they're equal, the one that's written first.
pub spec fn is_ranked(all_lines: [Line], prizes: [Prize]) -> Bool {
  every j in 0..prizes.size {
    every i in 0..j {
      prizes[i].cents > prizes[j].cents
        or prizes[i].cents == prizes[j].cents and is_written_before(all_lines, prizes[i], prizes[j])
    }
  }
}

// The words are NAME EUROS RULE of DRAWN, and then `with series` if the prize needs it.
pub spec fn spells_prize(words: [Text], prize: Prize, extractions: [Text]) -> Bool {
  opaque

  claim if result { words.size >= 5 and words[0] == prize.name }

  end = if prize.needs_series { words.size - 2 } else { words.size }
  end >= 5
    and words[0] == prize.name
    and prize.name is not "all" | "with"
    and spells_euros(words[1], prize.cents)
    and spells_rule(words[2..end - 2], prize.rule)
    and words[end - 2] == "of"
    and prize.extraction < extractions.size
    and words[end - 1] == extractions[prize.extraction]
    and if prize.needs_series { words[end] == "with" and words[end + 1] == "series" }
}

pub spec fn spells_euros(word: [u8], cents: Int) -> Bool {
  cents >= 1
    and (is_digits(word) and cents == 100 * value_of_digits(word, 10)
      or spells_decimal(word, word.size - 2, 10, cents)
      or spells_decimal(word, word.size - 3, 1, cents))
}

// Whole euros come before the point, and what follows it counts units of this many cents.
spec fn spells_decimal(word: [u8], point: Int, unit: Int, cents: Int) -> Bool {
  point >= 0
    and point < word.size
    and word[point] is '.' | ','
    and is_digits(word[..point])
    and is_digits(word[point + 1..])
    and cents
      == 100 * value_of_digits(word[..point], 10) + unit * value_of_digits(word[point + 1..], 10)
}

pub spec fn spells_rule(words: [Text], rule: Rule) -> Bool {
  match rule {
    :full => words is ["full"]
    :first(count) => words is ["first", word] and spells_count(word, count)
    :last(count) => words is ["last", word] and spells_count(word, count)
    :neighbors => words is ["neighbors"]
    :wrapping_neighbors => words is ["wrapping", "neighbors"]
  }
}

// Two prizes combine exactly when a `combine` line says so, and none combines with itself.
pub spec fn gives_combinations(
  all_lines: [Line],
  combinations: [Combination],
  prizes: [Prize],
) -> Bool {
  are_combine_lines_valid(all_lines, prizes) and every a, one in prizes {
    every b, other in prizes {
      can_combine(combinations, a, b)
        == (a != b and any line in all_lines {
          line.keyword == "combine"
            and (puts_with(line.arguments, one, other) or puts_with(line.arguments, other, one))
        })
    }
  }
}

pub spec fn are_combine_lines_valid(all_lines: [Line], prizes: [Prize]) -> Bool {
  every line in all_lines {
    if line.keyword == "combine" { spells_combination(line.arguments, prizes) }
  }
}

// The words are two lists of prizes on either side of `with`, or else one group.
pub spec fn spells_combination(words: [Text], prizes: [Prize]) -> Bool {
  opaque

  if words.find("with") is some(at) {
    0 < at < words.size - 1 and spells_sides(words[..at], words[at + 1..], prizes)
  } else {
    spells_sides(words, words, prizes)
  }
}

// The sides have to join two different prizes, unless one is `all`, which suits a plan of any size.
spec fn spells_sides(left: [Text], right: [Text], prizes: [Prize]) -> Bool {
  spells_list(left, prizes)
    and spells_list(right, prizes)
    and (left is ["all"] or right is ["all"] or any one in left {
      any other in right { one != other }
    })
}

pub spec fn spells_list(words: [Text], prizes: [Prize]) -> Bool {
  words is ["all"] or not words.has("all") and are_known(words, prizes)
}

spec fn are_known(words: [Text], prizes: [Prize]) -> Bool {
  every word in words {
    any prize in prizes { prize.name == word }
  }
}

pub spec fn puts_with(words: [Text], one: Prize, other: Prize) -> Bool {
  if words.find("with") is some(at) {
    mentions(words[..at], one) and mentions(words[at + 1..], other)
  } else {
    mentions(words, one) and mentions(words, other)
  }
}

pub spec fn mentions(words: [Text], prize: Prize) -> Bool {
  words.has(prize.name) or words.has("all")
}

// ---- Draws ----

// The lines give each of the plan's drawn numbers once, and say nothing else but the date and the
// plan's name.
pub spec fn gives_results(all_lines: [Line], results: [Drawn], plan: Plan) -> Bool {
  results.size == plan.extractions.size
    and (every line in all_lines {
      line.keyword is "date" | "plan" or plan.extractions.has(line.keyword)
    })
    and every at, name in plan.extractions {
      gives_drawn(all_lines, name, results[at], plan.format)
    }
}

spec fn gives_drawn(all_lines: [Line], name: Str, drawn: Drawn, format: Format) -> Bool {
  has_one_line(all_lines, name, words => spells_drawn(words, drawn, format))
}

// The words are NUMBER, and then `series SERIES` if there is one.
pub spec fn spells_drawn(words: [Text], drawn: Drawn, format: Format) -> Bool {
  [number, ..] = words else return false
  if not format.has_number(number) or drawn.number != value_of_digits(number, 10) { return false }
  series = drawn.series else return words.size == 1
  words is [_, "series", word] and spells_count(word, series) and series <= format.last_series
}

pub spec fn gives_date(all_lines: [Line], date: Date?) -> Bool {
  day = date else return has_no_line(all_lines, "date")
  has_one_line(all_lines, "date", words => words is [word] and spells_date(word, day))
}
