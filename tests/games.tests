// Generated plans and draws, and the text that someone would write for them.

import random

// These few digits make the drawn numbers overlap often, and fall at the ends.
type Digit = Int where it is 0 | 1 | 9
type Length = Int where 1 <= it <= 12
type LastSeries = Int where it is 0 | 1 | 3 | 55 | 999_999
type Amount = Int where 1 <= it <= 999
pub type Slot = Int where 0 <= it < 6

// A date is a position in this list of days in a row.
pub type Day = Int where 0 <= it < 8

pub const calendar: [Str; 8] = [
  "2028-02-25", "2028-02-26", "2028-02-27", "2028-02-28", "2028-02-29", "2028-03-01", "2028-03-02",
  "2028-03-03",
]

// Some differ only in a capital or an accent, or begin with another, and some are keywords.
pub const plan_names: [Str; 8] = [
  "daily", "Daily", "daily2", "friday", "cupón", "cupon", "end", "plan",
]

// A plan's name is a position in that list.
pub type Name = Int where 0 <= it < 8

type Expiry = Int where 1 <= it <= 5

// The names are out of order, and some begin with another.
pub const prize_names: [Str; 6] = ["z", "a", "año", "allí", "p1", "p10"]

pub type Kind = full | first(Length) | last(Length) | neighbors | wrapping
pub data Prize { cents: Amount, kind: Kind, drawn: Length, needs_series: Bool }
pub data Drawn { digits: [Digit; 12], series: Length }
type Results = List<Drawn> where 1 <= it.size <= 12

// Some prizes that a `combine` line names, or else the word `all`.
pub type Side = one(Slot) | several(Slot, List<Slot>) | all
pub type Combine = pair(Slot, Slot) | across(Side, Side) | group(Slot, List<Slot>) | everything

// A plan is refused if a line names only one prize.
type ValidCombine = Combine where Set.of(it.slots()).size > 1
type Combines = List<ValidCombine> where it.size <= 36

fn Combine.slots(self) -> List<Slot> {
  match self {
    :pair(a, b) => [a, b]
    :across(left, right) => left.slots() + right.slots()
    :group(first, rest) => [first] + rest
    :everything => Side.all.slots()
  }
}

fn Side.slots(self) -> List<Slot> {
  match self {
    :one(slot) => [slot]
    :several(first, rest) => [first] + rest
    :all => [0, 1, 2, 3, 4, 5]
  }
}

pub data Game {
  name: Name?,
  digits: Length,
  last_series: LastSeries,
  prizes: [Prize; 6],
  combines: Combines,
  limit: Amount?,
  expires: Expiry?,
  results: Results,
  day: Day?,
  // This chooses the order of the lines, their spacing and how amounts are spelled.
  style: u16,
}

// Each part of a prize is generated by itself, so this brings them within what the game has.
pub fn Game.prize(self, slot: Slot) -> Prize {
  prize = @prizes[slot]
  Prize {
    cents: prize.cents,
    kind: match prize.kind {
      :first(count) => :first(wrapped(count, @digits))
      :last(count) => :last(wrapped(count, @digits))
      else => prize.kind
    },
    drawn: wrapped(prize.drawn, @results.size),
    needs_series: prize.needs_series and @last_series > 0,
  }
}

fn wrapped(count: Length, most: Int) -> Int { (count - 1) % most + 1 }

// Drawn numbers are counted from 1.
pub fn Game.drawn_number(self, place: Int) -> Text {
  @results[place - 1].digits[..@digits].map(digit => "{digit}").join("")
}

// It's near the first series or the last, or else 0 if the game has none.
pub fn Game.drawn_series(self, place: Int) -> Int {
  if @last_series == 0 { return 0 }
  (@results[place - 1].series - 3).floor_mod(@last_series) + 1
}

pub fn Game.plan_text(self) -> Text {
  var rng = random.new(@style)
  var lines = List.filled_by(6, slot => @prize_line(slot, edit rng))
  drawn_names = List.filled_by(@results.size, at => "n{at + 1}")
  var others: List<Text> = ["digits {@digits}", "drawn {drawn_names.join(" ")}"]
  if @name is some(name) { others.push("plan {plan_names[name]}") }
  if @last_series > 0 { others.push("series {@last_series}") }
  if @limit is some(cents) { others.push("limit {euros(cents, edit rng)}") }
  if @expires is some(days) { others.push("expires {days}") }
  others.append(@combines.map(combine_line))

  // The prizes stay in their order, since that settles ties.
  for line in others { lines.insert(rng.below(lines.size + 1), line) }
  typed(lines, edit rng)
}

pub fn Game.draw_text(self) -> Text {
  var rng = random.new(@style), lines = List<Text>()
  for place in 1..=@results.size {
    var line = "n{place} {@drawn_number(place)}"
    is_needed = List
      .filled_by(6, slot => @prize(slot))
      .any(prize => { prize.needs_series and prize.drawn == place })
    if is_needed or @last_series > 0 and rng.below(2) == 0 {
      line.add(" series {@drawn_series(place)}")
    }

    lines.push(line)
  }

  if @name is some(name) { lines.push("plan {plan_names[name]}") }
  if @day is some(day) { lines.push("date {calendar[day]}") }
  rng.shuffle(edit lines)
  typed(lines, edit rng)
}

fn Game.prize_line(self, slot: Slot, edit rng: random.Rng) -> Text {
  prize = @prize(slot)
  rule: Text = match prize.kind {
    :full => "full"
    :first(count) => "first {count}"
    :last(count) => "last {count}"
    :neighbors => "neighbors"
    :wrapping => "wrapping neighbors"
  }

  series = if prize.needs_series { " with series" } else { "" }
  "prize {prize_names[slot]} {euros(prize.cents, edit rng)} {rule} of n{prize.drawn}{series}"
}

fn euros(cents: Amount, edit rng: random.Rng) -> Text {
  point = if rng.below(2) == 0 { "." } else { "," }
  if cents % 100 == 0 and rng.below(2) == 0 { return "{cents / 100}" }
  if cents % 10 == 0 and rng.below(2) == 0 { return "{cents / 100}{point}{cents % 100 / 10}" }
  "{cents / 100}{point}{(cents % 100).zero_pad(2)}"
}

fn combine_line(combine: Combine) -> Text {
  match combine {
    :pair(a, b) => "combine {prize_names[a]} with {prize_names[b]}"
    :across(left, right) => "combine {left.words()} with {right.words()}"
    :group(first, rest) => "combine {prize_names[first]} {names_of(rest)}"
    :everything => "combine all"
  }
}

fn Side.words(self) -> Text {
  match self {
    :one(slot) => prize_names[slot]
    :several(first, rest) => "{prize_names[first]} {names_of(rest)}"
    :all => "all"
  }
}

fn names_of(slots: [Slot]) -> Text { slots.map(slot => prize_names[slot]).join(" ") }

const spaces: [Str; 3] = [" ", "\t", "   "]
const line_ends: [Str; 5] = ["\n", "\r\n", "\n\n", " # A comment.\n", "\n#combine all\n  "]

fn typed(lines: [Text], edit rng: random.Rng) -> Text {
  var text = ""
  for line in lines {
    text.add(line.replace(" ", spaces[rng.below(3)]))
    text.add(line_ends[rng.below(5)])
  }

  text.add("end")
  if rng.below(2) == 0 { text.add(line_ends[rng.below(5)]) }
  text
}
