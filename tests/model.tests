// Writes out generated plans and draws, and compares the library with a slow model that reads the
// digits as they're printed and adds up a range one ticket at a time.

import /lottery { TicketRange, check_ticket, compile_plan, read_draw, total_range }

// These few digits make the drawn numbers overlap often, and fall at the ends.
type Digit = Int where it is 0 | 1 | 9
type OneToThree = Int where 1 <= it <= 3
type ThreeDigits = Int where 0 <= it <= 999
type Amount = Int where 1 <= it <= 999
type Slot = Int where 0 <= it < 6

type Kind = full | first(OneToThree) | last(OneToThree) | neighbors | wrapping
data Prize { cents: Amount, kind: Kind, is_extra: Bool, needs_series: Bool }
data Drawn { digits: [Digit; 3], series: OneToThree }
data Game { prizes: [Prize; 6], pairs: List<(Slot, Slot)>, main: Drawn, extra: Drawn }

fn Drawn.printed(self) -> Text { "{@digits[0]}{@digits[1]}{@digits[2]}" }

fn Game.plan_text(self) -> Text {
  var text = "digits 3\nseries 3\ndrawn main extra\n"
  for slot, prize in @prizes {
    rule: Text = match prize.kind {
      :full => "full"
      :first(count) => "first {count}"
      :last(count) => "last {count}"
      :neighbors => "neighbors"
      :wrapping => "wrapping neighbors"
    }

    text.add("prize p{slot} {prize.cents / 100}.{(prize.cents % 100).zero_pad(2)} {rule}")
    text.add(if prize.is_extra { " of extra" } else { " of main" })
    text.add(if prize.needs_series { " with series\n" } else { "\n" })
  }

  for (a, b) in @pairs { text.add("combine p{a} with p{b}\n") }
  text
}

fn Game.draw_text(self) -> Text {
  "main {@main.printed()} series {@main.series}\nextra {@extra.printed()} series {@extra.series}"
}

fn Game.matches(self, prize: Prize, number: Int, series: Int) -> Bool {
  drawn = if prize.is_extra { @extra } else { @main }
  if prize.needs_series and series != drawn.series { return false }

  (mine, winner) = (number.zero_pad(3), drawn.printed())
  is_beside = (number - 1).zero_pad(3) == winner or (number + 1).zero_pad(3) == winner
  match prize.kind {
    :full => mine == winner
    :first(count) => mine.starts_with(winner.first_bytes(count))
    :last(count) => mine.ends_with(winner.last_bytes(count))
    :neighbors => is_beside
    :wrapping => is_beside or "{mine} {winner}" is "000 999" | "999 000"
  }
}

// The customer picks the best prize that's left, and gives up those that don't combine with it.
fn Game.cents_won(self, number: Int, series: Int) -> Int {
  slots: [Slot; 6] = [0, 1, 2, 3, 4, 5]
  var left = slots.filter(slot => @matches(@prizes[slot], number, series)), cents = 0
  while not left.is_empty() {
    var best = left[0]
    for slot in left {
      if @prizes[slot].cents > @prizes[best].cents { best = slot }
    }

    cents += @prizes[best].cents
    left.retain(slot => slot != best and (@pairs.has((slot, best)) or @pairs.has((best, slot))))
  }

  cents
}

fn compare(game: Game, first: Int, last: Int, first_series: Int, last_series: Int) {
  draw = read_draw(compile_plan(game.plan_text()), game.draw_text())
  var amounts = List<Int>()
  for number in first..=last {
    for series in first_series..=last_series {
      cents = game.cents_won(number, series)
      expect check_ticket(draw, number.zero_pad(3), series).cents == cents
      amounts.push(cents)
    }
  }

  (first_number, last_number) = (first.zero_pad(3), last.zero_pad(3))
  total = total_range(draw, TicketRange { first_number, last_number, first_series, last_series })
  expect total.cents == amounts.sum()
  expect total.winners == amounts.count(cents => cents > 0)
  expect total.tickets == amounts.size
}

test "a range and its tickets agree with the model" (
  game: Game,
  a: ThreeDigits,
  b: ThreeDigits,
  s: OneToThree,
  t: OneToThree,
) {
  set_time_limit(120s)
  compare(game, min(a, b), max(a, b), min(s, t), max(s, t))
}

test "a whole lottery agrees with the model" (game: Game) {
  set_time_limit(120s)
  compare(game, 0, 999, 1, 3)
}
