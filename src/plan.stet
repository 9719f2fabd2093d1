// Compiles the text of a prize plan. README.md describes the language.

import ./grammar
import ./lines { Line, Mistake, missing_line, only_line, read_lines }
import ./payout { Cents, Combination, can_combine }
import ./rules { Rule }
import ./tickets { Format, max_digits, max_series, no_series }

pub const max_days = 3650
pub type Days = Int where 1 <= it <= max_days

// Each line of a draw begins with one of these words, or else with a drawn number's name. So no
// drawn number can have one as its name. Of several, the first that's listed here is reported.
pub const reserved_names: [Str; 3] = ["end", "date", "plan"]

pub data Prize {
  name: Text,
  cents: Cents,
  rule: Rule,
  // The position of the drawn number that a ticket is compared with.
  extraction: Size,
  needs_series: Bool,
}

// A prize plan that has been checked, and can be used for any number of draws.
pub type Plan {
  // What its draws call it, or none if it has no name.
  pub readonly name: Text?,
  pub readonly format: Format,
  // The name of each number that's drawn.
  pub readonly extractions: List<Text>,
  // The most valuable is first, and equal ones are in the order they were written.
  pub readonly prizes: List<Prize>,
  // There's one for each prize.
  pub readonly combinations: List<Combination>,
  // The most that a vendor pays for one ticket, or none if there's no limit.
  pub readonly limit: Cents?,
  // How many days after its draw a ticket can still be cashed, or none if it never expires.
  pub readonly expires: Days?,
}
  claim @combinations.size == @prizes.size
  claim every prize in @prizes { prize.fits(@format, @extractions.size) }
  claim every j in 0..@prizes.size {
    every i in 0..j { @prizes[i].cents >= @prizes[j].cents }
  }

pub spec fn Prize.fits(self, format: Format, extractions: Int) -> Bool {
  @cents >= 1
    and @rule.fits(format.digits)
    and @extraction < extractions
    and if @needs_series { format.last_series >= 1 }
}

pub fn Plan.compile(text: [u8]) -> Plan fails Mistake { Plan.from_lines(read_lines(text)) }

fn Plan.from_lines(all_lines: [Line]) -> Plan {
  claim if succeeds { grammar.gives_plan(all_lines, result) }
  claim every plan: Plan {
    if grammar.gives_plan(all_lines, plan) { succeeds }
  }

  for line in all_lines {
    if line.keyword is not "plan" | "digits" | "series" | "drawn" | "prize" | "combine" | "limit"
        | "expires" {
      fail line.mistake(
        "expected plan, digits, series, drawn, prize, combine, limit or expires, "
          + "not '{line.keyword}'"
      )
    }
  }

  name = read_name(all_lines)
  format = read_format(all_lines)
  extractions = read_extractions(all_lines)
  prizes = ranked_prizes(all_lines, format, extractions)
  prove every plan: Plan {
    if grammar.gives_plan(all_lines, plan) { grammar.are_combine_lines_valid(all_lines, prizes) }
  } by {
    grammar.same_combine_lines_are_valid(all_lines, extractions, plan.prizes, prizes)
  }

  Plan {
    name,
    format,
    extractions,
    prizes,
    combinations: read_combinations(all_lines, prizes),
    limit: read_limit(all_lines),
    expires: read_expiry(all_lines),
  }
}

fn read_name(all_lines: [Line]) -> Text? {
  claim if succeeds { grammar.gives_name(all_lines, result) }
  claim every name: Text? {
    if grammar.gives_name(all_lines, name) { succeeds }
  }

  line = try only_line(all_lines, "plan")
  line.only_argument("NAME")
}

fn read_format(all_lines: [Line]) -> Format {
  claim if succeeds { grammar.gives_format(all_lines, result) }
  claim every format: Format {
    if grammar.gives_format(all_lines, format) { succeeds and result == format }
  }

  digits_line = only_line(all_lines, "digits") else fail missing_line("digits")
  digits = read_setting(digits_line, max_digits)
  series_line = only_line(all_lines, "series") else return Format { digits, last_series: no_series }
  Format { digits, last_series: read_setting(series_line, max_series) }
}

fn read_limit(all_lines: [Line]) -> Cents? {
  claim if succeeds { grammar.gives_limit(all_lines, result) }
  claim every limit: Cents? {
    if grammar.gives_limit(all_lines, limit) { succeeds }
  }

  line = try only_line(all_lines, "limit")
  read_amount(line, line.only_argument("EUROS"))
}

fn read_expiry(all_lines: [Line]) -> Days? {
  claim if succeeds { grammar.gives_expiry(all_lines, result) }
  claim every expires: Days? {
    if grammar.gives_expiry(all_lines, expires) { succeeds }
  }

  line = try only_line(all_lines, "expires")
  read_setting(line, max_days)
}

fn read_setting(line: Line, most: Int) -> Int {
  claim if succeeds { 1 <= result <= most }

  line.read_count(line.only_argument("COUNT"), most)
}

fn read_extractions(all_lines: [Line]) -> List<Text> {
  claim if succeeds { grammar.gives_extractions(all_lines, result) }
  claim every names: List<Text> {
    if grammar.gives_extractions(all_lines, names) { succeeds and result == names }
  }

  line = only_line(all_lines, "drawn") else fail missing_line("drawn")
  if line.arguments.is_empty() { fail line.mistake("expected 'drawn NAME...'") }
  for name in reserved_names {
    if line.arguments.has(name) { fail line.mistake("a drawn number can't be named '{name}'") }
  }

  for at, name in line.arguments {
    if line.arguments[..at].has(name) { fail line.mistake("'{name}' is drawn twice") }
  }

  line.arguments
}

fn ranked_prizes(all_lines: [Line], format: Format, extractions: [Text]) -> List<Prize> {
  claim if succeeds {
    every prize in result { prize.fits(format, extractions.size) }
  }

  claim if succeeds { grammar.gives_prizes(all_lines, result, extractions) }
  claim if succeeds { grammar.is_ranked(all_lines, result) }
  claim every prizes: List<Prize> {
    if grammar.gives_prizes(all_lines, prizes, extractions)
        and (every prize in prizes { prize.fits(format, extractions.size) }) {
      succeeds
    }
  }

  // The sort is stable, so equal prizes stay as they were written.
  read_prizes(all_lines, format, extractions).sorted_by(prize => -prize.cents)
}

fn read_prizes(all_lines: [Line], format: Format, extractions: [Text]) -> List<Prize> {
  claim if succeeds {
    every prize in result { prize.fits(format, extractions.size) }
  }

  claim if succeeds { grammar.gives_prizes(all_lines, result, extractions) }
  claim if succeeds {
    every j in 0..result.size {
      every i in 0..j { grammar.is_written_before(all_lines, result[i], result[j]) }
    }
  }

  claim every prizes: List<Prize> {
    if grammar.gives_prizes(all_lines, prizes, extractions)
        and (every prize in prizes { prize.fits(format, extractions.size) }) {
      succeeds
    }
  }

  var prizes = List<Prize>()
  for at, line in all_lines {
    invariant prizes.is_empty() or grammar.gives_prizes(all_lines[..at], prizes, extractions)
    invariant if prizes.is_empty() {
      every done in all_lines[..at] { done.keyword != "prize" }
    }

    invariant every j in 0..prizes.size {
      every i in 0..j {
        grammar.is_written_before(all_lines[..at], prizes[i], prizes[j])
      }
    }

    if line.keyword != "prize" { continue }
    prize = read_prize(line, format, extractions)
    if prizes.any(earlier => earlier.name == prize.name) {
      fail line.mistake("there's already a prize named '{prize.name}'")
    }

    prizes.push(prize)
  }

  if prizes.is_empty() { fail missing_line("prize") }
  prizes
}

fn read_prize(line: Line, format: Format, extractions: [Text]) -> Prize {
  claim if succeeds { result.fits(format, extractions.size) }
  claim if succeeds { grammar.spells_prize(line.arguments, result, extractions) }
  claim every prize: Prize {
    if grammar.spells_prize(line.arguments, prize, extractions)
        and prize.fits(format, extractions.size) {
      succeeds and result.name == prize.name
    }
  }

  needs_series = line.arguments is [.., "with", "series"]
  if needs_series and format.last_series == no_series {
    fail line.mistake("this prize needs a series, and the plan has no 'series' line")
  }

  words = line.arguments[..line.arguments.size - if needs_series { 2 } else { 0 }]
  [name, amount, .., "of", drawn] =
    words else fail line.mistake("expected 'prize NAME EUROS RULE of DRAWN [with series]'")
  if name is "all" | "with" { fail line.mistake("a prize can't be named '{name}'") }
  Prize {
    name,
    cents: read_amount(line, amount),
    rule: read_rule(line, words[2..words.size - 2], format),
    extraction: extractions.find(drawn) else fail line.mistake("'{drawn}' isn't a drawn number"),
    needs_series,
  }
}

fn read_amount(line: Line, word: Str) -> Cents {
  read_euros(word)
    else fail line.mistake("expected euros above zero, such as 35000 or 1.50, not '{word}'")
}

// The cents follow a point or a comma. Three places are refused even if they're zeros, because in
// Spain 35.000 is thirty-five thousand.
fn read_euros(word: Str) -> Cents? {
  claim every cents: Cents { (result == cents) == grammar.spells_euros(word, cents) }

  (whole, decimals) = if word.has(',') { word.cut(',') } else { word.cut('.') }
  places = decimals else "00"
  if whole.is_empty() or not 1 <= places.size <= 2 { return none }
  cents = try "{whole}{places.pad_end(2, '0')}".parse_digits(10)
  if cents > 0 { cents } else { none }
}

fn read_rule(line: Line, words: [Text], format: Format) -> Rule {
  claim if succeeds { result.fits(format.digits) }
  claim every rule: Rule {
    (succeeds and result == rule) == (grammar.spells_rule(words, rule) and rule.fits(format.digits))
  }

  match words {
    ["full"] => :full
    ["first", count] => :first(line.read_count(count, format.digits))
    ["last", count] => :last(line.read_count(count, format.digits))
    ["neighbors"] => :neighbors
    ["wrapping", "neighbors"] => :wrapping_neighbors
    else => fail line.mistake("expected full, first N, last N, neighbors or wrapping neighbors")
  }
}

// The names on a `combine` line. Each prize on one side combines with each prize on the other.
data Sides { left: List<Text>, right: List<Text> }

spec fn Sides.put_with(self, one: Prize, other: Prize) -> Bool {
  grammar.mentions(@left, one) and grammar.mentions(@right, other)
}

fn read_combinations(all_lines: [Line], prizes: [Prize]) -> List<Combination> {
  claim succeeds == grammar.are_combine_lines_valid(all_lines, prizes)
  claim if succeeds { result.size == prizes.size }
  claim if succeeds { grammar.gives_combinations(all_lines, result, prizes) }

  written =
    all_lines.filter(line => line.keyword == "combine").map(line => read_sides(line, prizes))
  combinations = prizes.map(prize => combination_of(prize.name, written))

  // The search is much shorter if it goes from the combinations to the sides, and then to the
  // lines.
  prove every a, one in prizes {
    every b, other in prizes {
      can_combine(combinations, a, b)
        == (a != b
          and any sides in written { sides.put_with(one, other) or sides.put_with(other, one) })
    }
  }

  combinations
}

fn read_sides(line: Line, prizes: [Prize]) -> Sides {
  claim succeeds == grammar.spells_combination(line.arguments, prizes)
  claim every one: Prize, other: Prize {
    if succeeds {
      result.put_with(one, other) == grammar.puts_with(line.arguments, one, other)
    }
  }

  names = line.arguments
  sides = if names.find("with") is some(at) and 0 < at < names.size - 1 {
    check_names(line, names[..at], prizes)
    check_names(line, names[at + 1..], prizes)
    Sides { left: names[..at], right: names[at + 1..] }
  } else if names.has("with") or names.size < 2 and names is not ["all"] {
    fail line.mistake("expected 'combine PRIZE PRIZE...' or 'combine PRIZE... with PRIZE...'")
  } else {
    check_names(line, names, prizes)
    Sides { left: names, right: names }
  }

  if names[0] != "all" and sides.name_only(names[0]) {
    fail line.mistake("a prize can't combine with itself")
  }

  sides
}

fn check_names(line: Line, names: [Text], prizes: [Prize]) {
  claim succeeds == grammar.spells_list(names, prizes)

  if names is ["all"] { return }
  if names.has("all") {
    fail line.mistake("'all' must stand alone, as the whole list or a whole side of 'with'")
  }

  for name in names {
    if not prizes.any(prize => prize.name == name) {
      fail line.mistake("there's no prize named '{name}'")
    }
  }
}

fn combination_of(name: Text, written: [Sides]) -> Combination {
  claim result.with_all == any sides in written { sides.combine_with_all(name) }
  claim every at: Size {
    result.left_in.has(at) == (at < written.size and written[at].left.has(name))
  }

  claim every at: Size {
    result.right_in.has(at) == (at < written.size and written[at].right.has(name))
  }

  var left_in = Set<Size>(), right_in = Set<Size>()
  for at, sides in written {
    if sides.left.has(name) { left_in.add(at) }
    if sides.right.has(name) { right_in.add(at) }
  }

  Combination { with_all: written.any(sides => sides.combine_with_all(name)), left_in, right_in }
}

fn Sides.name_only(self, name: Text) -> Bool {
  @left.all(word => word == name) and @right.all(word => word == name)
}

fn Sides.combine_with_all(self, name: Text) -> Bool {
  @left.has("all") and (@right.has(name) or @right.has("all"))
    or @right.has("all") and @left.has(name)
}
