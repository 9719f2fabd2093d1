import /tests/helpers { line_and_message, week_plan }

const header = "digits 5\nseries 55\ndrawn main extra\n"

const three_prizes =
  header + "prize a 1 last 1 of main\nprize b 2 first 1 of main\nprize c 3 full of extra\n"

fn plan_mistake(text: [u8]) -> Text {
  _ = Plan.compile(text) catch mistake { return line_and_message(mistake) }
  "accepted"
}

// Names each pair of the three prizes that the lines combine.
fn combined_pairs(combine_lines: Str) -> List<Text> {
  plan = Plan.compile("{three_prizes}{combine_lines}\nend")
  var pairs = List<Text>()
  for i, one in plan.prizes {
    for j, other in plan.prizes {
      if one.name <= other.name and can_combine(plan.combinations, i, j) {
        pairs.push(one.name + other.name)
      }
    }
  }

  pairs.sorted()
}

test "each kind of prize is read, and they're ranked by value and then as written" {
  plan = Plan.compile("""
    # The lines may come in any order.
    combine bonus with top
    prize tail    1,50  last 1 of main
    prize head    1.5   first 2 of main
    prize near    500   neighbors of main  # A comment.
    prize round   400   wrapping neighbors of extra
    prize top   35000   full of main
    prize bonus 90000   full of main with series

    {header}
    end
    """)

  expect plan.format == Format { digits: 5, last_series: 55 }
  expect plan.extractions == ["main", "extra"]
  expect plan.prizes.map(p => (p.name, p.cents, p.rule, p.extraction, p.needs_series)) == [
    ("bonus", 9_000_000, :full, 0, true),
    ("top", 3_500_000, :full, 0, false),
    ("near", 50_000, :neighbors, 0, false),
    ("round", 40_000, :wrapping_neighbors, 1, false),
    ("tail", 150, :last(1), 0, false),
    ("head", 150, :first(2), 0, false),
  ]
}

test "prizes combine only as the plan says" {
  expect combined_pairs("") == []
  expect combined_pairs("combine a b") == ["ab"]
  expect combined_pairs("combine a b\ncombine c b") == ["ab", "bc"]
  expect combined_pairs(each("combine a with b c", "combine all with a")) == ["ab", "ac"]
  expect combined_pairs(each("combine a b c", "combine all")) == ["ab", "ac", "bc"]
}

test read_euros {
  "35000"                => some(3_500_000)
  "0.01"                 => some(1)
  "1,5"                  => some(150)
  "92233720368547758.07" => some(Int.max_value())
  "92233720368547758.08" => none
  "35.000"               => none
  "35,000"               => none
  "1.000,50"             => none
  "0.00"                 => none
  "-1"                   => none
  "1."                   => none
  ".5"                   => none
}

test "a file from Windows is read, even with a comment in Latin-1" {
  rest = "\r\ndigits 2\r\ndrawn n\r\nprize a 1 full of n\r\nend\r\n"
  expect plan_mistake(concat([[0xef, 0xbb, 0xbf], rest])) == "accepted"
  expect plan_mistake(concat(["# cup", [0xf3], "n", rest])) == "accepted"
  expect plan_mistake(concat(["cup", [0xf3], "n", rest])) == "1: this line isn't UTF-8"
}

test "a comment that ends in a lone carriage return doesn't swallow the next prize" {
  expect plan_mistake("{three_prizes}# The top prize\rprize top 35000 full of main\nend")
    == "7: this line has a line break that isn't LF or CR LF"
}

test "a bad header is refused" {
  expect plan_mistake("end") == "0: there's no 'digits' line"
  expect plan_mistake("digits 5\nend") == "0: there's no 'drawn' line"
  expect plan_mistake("{header}end") == "0: there's no 'prize' line"
  expect plan_mistake("digits 5\n\ndigits 5\nend") == "3: 'digits' is given twice"
  expect plan_mistake("digits\nend") == "1: expected 'digits COUNT'"
  expect plan_mistake("digits 13\nend") == "1: expected a number from 1 to 12, not '13'"
  expect plan_mistake("digits 5\nseries 0\nend") == "2: expected a number from 1 to 999999, not '0'"
  expect plan_mistake("digits 5\ndrawn\nend") == "2: expected 'drawn NAME...'"
  expect plan_mistake("digits 5\ndrawn a date\nend") == "2: a drawn number can't be named 'date'"
  expect plan_mistake("digits 5\ndrawn a b a\nend") == "2: 'a' is drawn twice"
  expect plan_mistake("cifras 5\nend")
    == "1: expected plan, digits, series, drawn, prize, combine, limit or expires, not 'cifras'"
}

test "a plan may give its name, on any line" {
  expect Plan.compile("{three_prizes}end").name is none
  expect Plan.compile("plan daily\n{three_prizes}end").name == "daily"
  expect Plan.compile("{three_prizes}plan Cupón  # A comment.\nend").name == "Cupón"
}

test "a bad name is refused" {
  for (names, message) in [
    ("plan", "7: expected 'plan NAME'"),
    ("plan a b", "7: expected 'plan NAME'"),
    ("plan daily\nplan daily", "8: 'plan' is given twice"),
  ] {
    expect plan_mistake("{three_prizes}{names}\nend") == message
  }
}

test "a drawn number can't be named plan, though a prize can" {
  expect plan_mistake("digits 5\ndrawn main plan\nend") == "2: a drawn number can't be named 'plan'"
  expect plan_mistake("{three_prizes}prize plan 1 full of main\nend") == "accepted"
}

test "of several reserved names, end is reported first, and then date" {
  expect plan_mistake("digits 1\ndrawn plan date end\nend")
    == "2: a drawn number can't be named 'end'"
  expect plan_mistake("digits 1\ndrawn plan date\nend") == "2: a drawn number can't be named 'date'"
}

fn limit_and_expiry(settings: Str) -> (Cents?, Days?) {
  plan = Plan.compile("{three_prizes}{settings}\nend")
  (plan.limit, plan.expires)
}

test limit_and_expiry {
  ""                       => (none, none)
  "limit 250"              => (some(25_000), none)
  "expires 3650"           => (none, some(3650))
  "expires 1\nlimit 11,99" => (some(1199), some(1))
}

test "a bad limit or expiry is refused" {
  for (settings, message) in [
    ("limit 0", "7: expected euros above zero, such as 35000 or 1.50, not '0'"),
    ("limit 1.000", "7: expected euros above zero, such as 35000 or 1.50, not '1.000'"),
    ("limit 1 000", "7: expected 'limit EUROS'"),
    ("limit", "7: expected 'limit EUROS'"),
    ("limit 250\nlimit 250", "8: 'limit' is given twice"),
    ("expires 0", "7: expected a number from 1 to 3650, not '0'"),
    ("expires 3651", "7: expected a number from 1 to 3650, not '3651'"),
    ("expires 30 days", "7: expected 'expires COUNT'"),
    ("expires 30\nexpires 30", "8: 'expires' is given twice"),
  ] {
    expect plan_mistake("{three_prizes}{settings}\nend") == message
  }
}

test "a mistake in the week's plan is refused at its line" {
  for (right, wrong, line) in [
    ("limit 250", "limit 0", 22),
    ("limit 250", "limit 1.000", 22),
    ("expires 30", "expires 0", 23),
    ("expires 30", "expires 3651", 23),
    ("expires 30", "limit 250", 23),
    ("extra", "date", 5),
  ] {
    expect Plan.compile(week_plan.replace(right, wrong)) fails mistake and mistake.line == line
  }
}

test "a bad prize or combination is refused" {
  for (line, message) in [
    ("prize d 1 full", "expected 'prize NAME EUROS RULE of DRAWN [with series]'"),
    ("prize a 1 full of main", "there's already a prize named 'a'"),
    ("prize all 1 full of main", "a prize can't be named 'all'"),
    ("prize d 1.000 full of main", "expected euros above zero, such as 35000 or 1.50, not '1.000'"),
    (
      "prize d 1 000 full of main",
      "expected full, first N, last N, neighbors or wrapping neighbors",
    ),
    ("prize d 1 last 6 of main", "expected a number from 1 to 5, not '6'"),
    ("prize d 1 first 0 of main", "expected a number from 1 to 5, not '0'"),
    ("prize d 1 full of other", "'other' isn't a drawn number"),
    ("combine a d", "there's no prize named 'd'"),
    ("combine a", "expected 'combine PRIZE PRIZE...' or 'combine PRIZE... with PRIZE...'"),
    ("combine a b with", "expected 'combine PRIZE PRIZE...' or 'combine PRIZE... with PRIZE...'"),
  ] {
    expect plan_mistake("{three_prizes}{line}\nend") == "7: {message}"
  }

  expect plan_mistake("digits 5\ndrawn main\nprize a 1 full of main with series\nend")
    == "3: this prize needs a series, and the plan has no 'series' line"
}

test "an unknown name or an empty side isn't reported as a prize that combines with itself" {
  one_prize = "digits 1\ndrawn n\nprize a 1 full of n\n"
  expect plan_mistake("{one_prize}combine x x\nend") == "4: there's no prize named 'x'"
  expect plan_mistake("{one_prize}combine {each("with a", "a with")}\nend")
    == "4: expected 'combine PRIZE PRIZE...' or 'combine PRIZE... with PRIZE...'"
}

// Every list of up to three words, from `all` and the three prizes.
fn short_lists() -> List<List<Text>> {
  words: List<Text> = ["a", "b", "c", "all"]
  var lists = List<List<Text>>()
  for first in words {
    lists.push([first])
    for second in words {
      lists.push([first, second])
      for third in words { lists.push([first, second, third]) }
    }
  }

  lists
}

fn expect_combination(line: Str, left: [Text], right: [Text]) {
  var pairs = List<Text>()
  for one in ["a", "b", "c"].filter(name => left.has(name) or left.has("all")) {
    for other in ["a", "b", "c"].filter(name => right.has(name) or right.has("all")) {
      if one != other { pairs.push_unique(min(one, other) + max(one, other)) }
    }
  }

  if left.size > 1 and left.has("all") or right.size > 1 and right.has("all") {
    expect plan_mistake("{three_prizes}{line}\nend")
      == "7: 'all' must stand alone, as the whole list or a whole side of 'with'"
  } else if pairs.is_empty() {
    expect plan_mistake("{three_prizes}{line}\nend") == "7: a prize can't combine with itself"
  } else {
    expect combined_pairs(line) == pairs.sorted()
  }
}

test "a combine line is refused just when all hides a word beside it, or it combines nothing" {
  set_time_limit(120s)
  lists = short_lists()
  for left in lists {
    start = "combine {left.join(" ")}"
    if left.size > 1 { expect_combination(start, left, left) }
    for right in lists {
      expect_combination("{start} with {right.join(" ")}", left, right)
    }
  }
}
