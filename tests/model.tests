// Compares the library, on generated plans and draws, with a slow model that reads the digits as
// they're printed and adds up a range one ticket at a time.

import random

import /lottery { TicketRange, check_ticket, settle, settlement_refusal_speech, total_range }
import /src/draw { Draw }
import /src/scans { Outcome, Scan }
import ./games { Day, Game, Prize, Side, Slot, calendar, prize_names }
import ./helpers { draw_of }
import ./listener { listen_to_range, listen_to_settlement, listen_to_ticket }

type OneToThree = Int where 1 <= it <= 3
type ThreeDigits = Int where 0 <= it <= 999

fn matches(game: Game, prize: Prize, number: Int, series: Int) -> Bool {
  if prize.needs_series and series != game.drawn_series(prize.drawn) { return false }

  (mine, winner) = (number.zero_pad(game.digits), game.drawn_number(prize.drawn))
  is_beside = [number - 1, number + 1].any(beside => beside.zero_pad(game.digits) == winner)
  (lowest, highest) = ("0".repeat(game.digits), "9".repeat(game.digits))
  match prize.kind {
    :full => mine == winner
    :first(count) => mine.starts_with(winner.first_bytes(count))
    :last(count) => mine.ends_with(winner.last_bytes(count))
    :neighbors => is_beside
    :wrapping => is_beside or min(mine, winner) == lowest and max(mine, winner) == highest
  }
}

fn is_on(side: Side, slot: Slot) -> Bool {
  match side {
    :one(only) => slot == only
    :several(first, rest) => slot == first or rest.has(slot)
    :all => true
  }
}

fn combines_with(game: Game, one: Slot, other: Slot) -> Bool {
  game.combines.any(line => match line {
    :pair(left, right) => one == left and other == right
    :across(left, right) => is_on(left, one) and is_on(right, other)
    :group(first, rest) => [one, other].all(slot => slot == first or rest.has(slot))
    :everything => true
  })
}

// The customer picks the best prize that's left, and gives up those that don't combine with it.
// Of equal ones, they pick the first that's written.
fn prizes_won(game: Game, number: Int, series: Int) -> List<Slot> {
  slots: [Slot; 6] = [0, 1, 2, 3, 4, 5]
  var left = slots.filter(slot => matches(game, game.prize(slot), number, series))
  var won = List<Slot>()
  while not left.is_empty() {
    var best = left[0]
    for slot in left {
      if game.prize(slot).cents > game.prize(best).cents { best = slot }
    }

    won.push(best)
    left.retain(slot => {
      slot != best and (combines_with(game, slot, best) or combines_with(game, best, slot))
    })
  }

  won
}

fn Game.draw(self) -> Draw { draw_of(@plan_text(), @draw_text()) }

// Returns what the ticket won.
fn compare_ticket(game: Game, draw: Draw, number: Int, series: Int) -> Int {
  slots = prizes_won(game, number, series)
  won = slots.map(slot => game.prize(slot))
  winnings = check_ticket(draw, number.zero_pad(game.digits), series)
  expect winnings.cents == won.sum(prize => prize.cents)
  expect winnings.awards.map(award => award.name) == slots.map(slot => copy prize_names[slot])
  expect winnings.awards.map(award => award.cents) == won.map(prize => prize.cents)
  listen_to_ticket(winnings.speech, won)
  winnings.cents
}

fn compare_range(game: Game, first: Int, last: Int, first_series: Int, last_series: Int) {
  draw = game.draw()
  var amounts = List<Int>()
  for number in first..=last {
    for series in first_series..=last_series {
      amounts.push(compare_ticket(game, draw, number, series))
    }
  }

  (first_number, last_number) = (first.zero_pad(game.digits), last.zero_pad(game.digits))
  total = total_range(draw, TicketRange { first_number, last_number, first_series, last_series })
  expect total.cents == amounts.sum()
  expect total.winners == amounts.count(cents => cents > 0)
  expect total.tickets == amounts.size
  listen_to_range(total.speech, amounts)
}

test "a range and its tickets agree with the model" (
  game: Game,
  a: ThreeDigits,
  b: ThreeDigits,
  s: OneToThree,
  t: OneToThree,
) {
  set_time_limit(120s)
  small = Game { ..game, digits: 3, last_series: 3 }
  compare_range(small, min(a, b), max(a, b), min(s, t), max(s, t))
}

test "a whole lottery agrees with the model" (game: Game) {
  set_time_limit(120s)
  compare_range(Game { ..game, digits: 3, last_series: 3 }, 0, 999, 1, 3)
}

test "in a lottery of any size, the range around each drawn number agrees" (game: Game) {
  set_time_limit(120s)
  for place in 1..=game.results.size {
    number = game.drawn_number(place).to_int() else panic("a drawn number is digits")
    series = game.drawn_series(place)
    compare_range(
      game,
      max(number - 11, 0),
      min(number + 11, 10.pow(game.digits) - 1),
      if series > 1 { series - 1 } else { series },
      min(series + 1, game.last_series),
    )
  }
}

test "in a lottery of any size, the ends and each miss by one digit agree" (game: Game) {
  set_time_limit(120s)
  draw = game.draw()
  for place in 1..=game.results.size {
    winner = game.drawn_number(place)
    var numbers = List.filled_by(game.digits, at => "{winner[..at]}5{winner[at + 1..]}")
    numbers.append(["0".repeat(game.digits), "9".repeat(game.digits)])
    for printed in numbers {
      number = printed.to_int() else panic("a ticket's number is digits")
      _ = compare_ticket(game, draw, number, game.drawn_series(place))
    }
  }
}

// A ticket in one of three games. There are few, so that it often wins and is often repeated.
data Held { game: OneToThree, number: OneToThree, series: OneToThree, entry: Entry }

// How its date is written, which never makes it another ticket.
type Entry = scanned | keyed | keyed_without_zeros

fn Held.date_in(self, game: Game) -> Text {
  date = calendar[day_of(game)]
  (year, month, day) = (date[..4], date[5..7], date[8..])
  match @entry {
    :scanned => date
    :keyed => "{day}/{month}/{year}"
    :keyed_without_zeros => "{day.trim_prefix("0")}/{month.trim_prefix("0")}/{year}"
  }
}

fn Held.number_in(self, game: Game) -> Int {
  winner = game.drawn_number(1).to_int() else panic("a drawn number is digits")
  (winner + [0, 1, 50][@number - 1]) % 10.pow(game.digits)
}

fn Held.series_in(self, game: Game) -> Int { min(@series, game.last_series) }

fn day_of(game: Game) -> Day { game.day else panic("each game is dated") }

fn outcomes_and_cents(today: Day, games: [Game], handful: [Held]) -> List<(Outcome, Int)> {
  var seen = List<(Int, Int, Int)>(), verdicts = List<(Outcome, Int)>()
  for held in handful {
    game = games[held.game - 1]
    (day, number, series) = (Int(day_of(game)), held.number_in(game), held.series_in(game))
    won = prizes_won(game, number, series)
    cents = won.sum(slot => Int(game.prize(slot).cents))
    verdicts.push(
      if seen.has((day, number, series)) {
        (:repeated, 0)
      } else if won.is_empty() {
        (:no_prize, 0)
      } else if game.expires is some(days) and day + days < today {
        (:expired, cents)
      } else if game.limit is some(limit) and limit < cents {
        (:bank, cents)
      } else {
        (:pay, cents)
      }
    )

    seen.push((day, number, series))
  }

  verdicts
}

test "a settlement agrees with the model, and pays the same in another order" (
  undated: [Game; 3],
  first: Held,
  others: List<Held>,
  seed: u16,
) {
  set_time_limit(120s)
  var rng = random.new(seed), days: List<Day> = [0, 1, 2, 3, 4, 5]
  rng.shuffle(edit days)
  games = List.filled_by(3, at => Game { ..undated[at], day: days[at] })
  draws = games.map(game => game.draw())
  handful = [first] + others
  dates = handful.map(held => held.date_in(games[held.game - 1]))
  numbers =
    handful.map(held => held.number_in(games[held.game - 1]).zero_pad(games[held.game - 1].digits))

  var scans = List<Scan>()
  for at, held in handful {
    game = games[held.game - 1]
    scans.push(Scan { date: dates[at], number: numbers[at], series: held.series_in(game) })
  }

  for today in max(days[0], max(days[1], days[2]))..calendar.size {
    verdicts = outcomes_and_cents(today, games, handful)
    cents = verdicts.filter(verdict => verdict.0 == :pay).sum(verdict => verdict.1)
    settled = settle(calendar[today], draws, scans)
    expect settled.cents == cents
    expect settled.verdicts.map(verdict => (verdict.outcome, Int(verdict.cents))) == verdicts
    listen_to_settlement(settled.speech, cents, verdicts)

    var shuffled = copy scans
    rng.shuffle(edit shuffled)
    expect settle(calendar[today], draws.reversed(), shuffled).cents == cents
  }
}

test "a ticket hears the right words for its day, whichever draws are loaded" (
  game: Game,
  held: Held,
  loaded: Set<Day>,
) {
  set_time_limit(120s)
  draws = loaded.map(day => Game { ..game, day }.draw())
  number = held.number_in(game).zero_pad(game.digits)
  for day in 0..calendar.size {
    date = held.date_in(Game { ..game, day })
    scans = [Scan { date, number, series: held.series_in(game) }]
    for today in 0..calendar.size {
      if day <= today and loaded.has(day) {
        expect settle(calendar[today], draws, scans) succeeds
        continue
      }

      words = if day > today {
        "Su fecha es posterior a hoy."
      } else if day == today {
        "Aún no hay resultado de hoy. Guarde el cupón."
      } else {
        "No hay sorteo de esa fecha."
      }

      expect settle(calendar[today], draws, scans) fails why
        and settlement_refusal_speech(why) == "Cupón uno. {words}"
    }
  }
}
