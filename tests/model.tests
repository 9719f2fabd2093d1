// Compares the library, on generated plans and draws, with a slow model that reads the digits as
// they're printed and adds up a range one ticket at a time.

import /lottery { TicketRange, check_ticket, compile_plan, read_draw, total_range }
import /src/draw { Draw }
import ./games { Game, Prize, Side, Slot }

type OneToThree = Int where 1 <= it <= 3
type ThreeDigits = Int where 0 <= it <= 999

fn matches(game: Game, prize: Prize, number: Int, series: Int) -> Bool {
  if prize.needs_series and series != game.drawn_series(prize.drawn) { return false }

  (mine, winner) = (number.zero_pad(game.digits), game.drawn_number(prize.drawn))
  is_beside = [number - 1, number + 1].any(beside => beside.zero_pad(game.digits) == winner)
  (lowest, highest) = ("0".repeat(game.digits), "9".repeat(game.digits))
  match prize.kind {
    :full => mine == winner
    :first(count) => mine.starts_with(winner.first_bytes(count))
    :last(count) => mine.ends_with(winner.last_bytes(count))
    :neighbors => is_beside
    :wrapping => is_beside or min(mine, winner) == lowest and max(mine, winner) == highest
  }
}

fn is_on(side: Side, slot: Slot) -> Bool {
  match side {
    :one(only) => slot == only
    :several(first, rest) => slot == first or rest.has(slot)
    :all(_) => true
  }
}

fn combines_with(game: Game, one: Slot, other: Slot) -> Bool {
  game.combines.any(line => match line {
    :pair(left, right) => one == left and other == right
    :across(left, right) => is_on(left, one) and is_on(right, other)
    :group(first, rest) => [one, other].all(slot => slot == first or is_on(rest, slot))
    :everything => true
  })
}

// The customer picks the best prize that's left, and gives up those that don't combine with it.
fn cents_won(game: Game, number: Int, series: Int) -> Int {
  slots: [Slot; 6] = [0, 1, 2, 3, 4, 5]
  var left = slots.filter(slot => matches(game, game.prize(slot), number, series)), cents = 0
  while not left.is_empty() {
    var best = left[0]
    for slot in left {
      if game.prize(slot).cents > game.prize(best).cents { best = slot }
    }

    cents += game.prize(best).cents
    left.retain(slot => {
      slot != best and (combines_with(game, slot, best) or combines_with(game, best, slot))
    })
  }

  cents
}

fn draw_of(game: Game) -> Draw { read_draw(compile_plan(game.plan_text()), game.draw_text()) }

// Returns what the ticket won.
fn compare_ticket(game: Game, draw: Draw, number: Int, series: Int) -> Int {
  cents = cents_won(game, number, series)
  expect check_ticket(draw, number.zero_pad(game.digits), series).cents == cents
  cents
}

fn compare_range(game: Game, first: Int, last: Int, first_series: Int, last_series: Int) {
  draw = draw_of(game)
  var amounts = List<Int>()
  for number in first..=last {
    for series in first_series..=last_series {
      amounts.push(compare_ticket(game, draw, number, series))
    }
  }

  (first_number, last_number) = (first.zero_pad(game.digits), last.zero_pad(game.digits))
  total = total_range(draw, TicketRange { first_number, last_number, first_series, last_series })
  expect total.cents == amounts.sum()
  expect total.winners == amounts.count(cents => cents > 0)
  expect total.tickets == amounts.size
}

test "a range and its tickets agree with the model" (
  game: Game,
  a: ThreeDigits,
  b: ThreeDigits,
  s: OneToThree,
  t: OneToThree,
) {
  set_time_limit(120s)
  small = Game { ..game, digits: 3, last_series: 3 }
  compare_range(small, min(a, b), max(a, b), min(s, t), max(s, t))
}

test "a whole lottery agrees with the model" (game: Game) {
  set_time_limit(120s)
  compare_range(Game { ..game, digits: 3, last_series: 3 }, 0, 999, 1, 3)
}

test "in a lottery of any size, the range around each drawn number agrees" (game: Game) {
  set_time_limit(120s)
  for place in 1..=game.results.size {
    number = game.drawn_number(place).to_int() else panic("a drawn number is digits")
    series = game.drawn_series(place)
    compare_range(
      game,
      max(number - 11, 0),
      min(number + 11, 10.pow(game.digits) - 1),
      if series > 1 { series - 1 } else { series },
      min(series + 1, game.last_series),
    )
  }
}

test "in a lottery of any size, the ends and each miss by one digit agree" (game: Game) {
  set_time_limit(120s)
  draw = draw_of(game)
  for place in 1..=game.results.size {
    winner = game.drawn_number(place)
    var numbers = List.filled_by(game.digits, at => "{winner[..at]}5{winner[at + 1..]}")
    numbers.append(["0".repeat(game.digits), "9".repeat(game.digits)])
    for printed in numbers {
      number = printed.to_int() else panic("a ticket's number is digits")
      _ = compare_ticket(game, draw, number, game.drawn_series(place))
    }
  }
}
