// Compares the library, on generated plans and draws, with a slow model that reads the digits as
// they're printed and adds up a range one ticket at a time.

import /lottery { TicketRange, check_ticket, compile_plan, read_draw, total_range }
import /src/draw { Draw }
import ./games { Game, Prize, Side, Slot, prize_names }
import ./listener { cents_heard, count_heard }

type OneToThree = Int where 1 <= it <= 3
type ThreeDigits = Int where 0 <= it <= 999

fn matches(game: Game, prize: Prize, number: Int, series: Int) -> Bool {
  if prize.needs_series and series != game.drawn_series(prize.drawn) { return false }

  (mine, winner) = (number.zero_pad(game.digits), game.drawn_number(prize.drawn))
  is_beside = [number - 1, number + 1].any(beside => beside.zero_pad(game.digits) == winner)
  (lowest, highest) = ("0".repeat(game.digits), "9".repeat(game.digits))
  match prize.kind {
    :full => mine == winner
    :first(count) => mine.starts_with(winner.first_bytes(count))
    :last(count) => mine.ends_with(winner.last_bytes(count))
    :neighbors => is_beside
    :wrapping => is_beside or min(mine, winner) == lowest and max(mine, winner) == highest
  }
}

fn is_on(side: Side, slot: Slot) -> Bool {
  match side {
    :one(only) => slot == only
    :several(first, rest) => slot == first or rest.has(slot)
    :all => true
  }
}

fn combines_with(game: Game, one: Slot, other: Slot) -> Bool {
  game.combines.any(line => match line {
    :pair(left, right) => one == left and other == right
    :across(left, right) => is_on(left, one) and is_on(right, other)
    :group(first, rest) => [one, other].all(slot => slot == first or rest.has(slot))
    :everything => true
  })
}

// The customer picks the best prize that's left, and gives up those that don't combine with it.
// Of equal ones, they pick the first that's written.
fn prizes_won(game: Game, number: Int, series: Int) -> List<Slot> {
  slots: [Slot; 6] = [0, 1, 2, 3, 4, 5]
  var left = slots.filter(slot => matches(game, game.prize(slot), number, series))
  var won = List<Slot>()
  while not left.is_empty() {
    var best = left[0]
    for slot in left {
      if game.prize(slot).cents > game.prize(best).cents { best = slot }
    }

    won.push(best)
    left.retain(slot => {
      slot != best and (combines_with(game, slot, best) or combines_with(game, best, slot))
    })
  }

  won
}

const counts = "una dos tres cuatro cinco seis siete ocho nueve diez once doce"
const ordinals = "primera segunda tercera cuarta quinta sexta séptima octava novena décima"

fn nth_word(words: Str, place: Int) -> Str {
  words.words().get(place - 1) else panic("no such word")
}

fn reason(prize: Prize) -> Text {
  var words: Text = match prize.kind {
    :full => "el número completo"
    :first(1) => "la primera cifra"
    :last(1) => "la última cifra"
    :first(count) => "las {nth_word(counts, count)} primeras cifras"
    :last(count) => "las {nth_word(counts, count)} últimas cifras"
    :neighbors | :wrapping => "el número anterior o posterior"
  }

  if prize.needs_series { words.add(" y la serie") }
  if 2 <= prize.drawn <= 10 {
    words.add(" de la {nth_word(ordinals, prize.drawn)} extracción")
  }

  if prize.drawn > 10 {
    words.add(" de la extracción {nth_word(counts, prize.drawn)}")
  }

  words
}

// Capitals can't be heard.
fn sentences(speech: Str) -> List<Text> {
  expect speech.ends_with(".")
  speech.lower_ascii().trim_suffix(".").split_text(". ").map(sentence => copy sentence)
}

fn before(words: Str, ending: Str) -> Str {
  expect words.ends_with(ending)
  words.trim_suffix(ending)
}

fn listen_to_ticket(speech: Str, won: [Prize]) {
  heard = sentences(speech)
  match won {
    [] => expect heard == ["cero euros", "sin premio"]
    [prize] => {
      expect cents_heard(heard[0]) == prize.cents
      expect heard[1..] == ["por {reason(prize)}"]
    }
    else => {
      expect heard.size == 1 + won.size
      expect cents_heard(before(heard[0], " en total")) == won.sum(prize => prize.cents)
      for at, prize in won {
        expect cents_heard(before(heard[1 + at], " por {reason(prize)}")) == prize.cents
      }
    }
  }
}

fn listen_to_range(speech: Str, amounts: [Int]) {
  heard = sentences(speech)
  expect heard.size == 2
  expect cents_heard(before(heard[0], " en total")) == amounts.sum()

  (tickets, rest) = heard[1].cut(',')
  noun = if amounts.size == 1 { " cupón" } else { " cupones" }
  expect count_heard(before(tickets, noun)) == amounts.size

  winners = before(rest else "", " con premio")
  if amounts.all(cents => cents == 0) {
    expect winners == " ninguno"
  } else {
    expect count_heard(winners) == amounts.count(cents => cents > 0)
  }
}

fn draw_of(game: Game) -> Draw { read_draw(compile_plan(game.plan_text()), game.draw_text()) }

// Returns what the ticket won.
fn compare_ticket(game: Game, draw: Draw, number: Int, series: Int) -> Int {
  slots = prizes_won(game, number, series)
  won = slots.map(slot => game.prize(slot))
  winnings = check_ticket(draw, number.zero_pad(game.digits), series)
  expect winnings.cents == won.sum(prize => prize.cents)
  expect winnings.awards.map(award => award.name) == slots.map(slot => copy prize_names[slot])
  expect winnings.awards.map(award => award.cents) == won.map(prize => prize.cents)
  listen_to_ticket(winnings.speech, won)
  winnings.cents
}

fn compare_range(game: Game, first: Int, last: Int, first_series: Int, last_series: Int) {
  draw = draw_of(game)
  var amounts = List<Int>()
  for number in first..=last {
    for series in first_series..=last_series {
      amounts.push(compare_ticket(game, draw, number, series))
    }
  }

  (first_number, last_number) = (first.zero_pad(game.digits), last.zero_pad(game.digits))
  total = total_range(draw, TicketRange { first_number, last_number, first_series, last_series })
  expect total.cents == amounts.sum()
  expect total.winners == amounts.count(cents => cents > 0)
  expect total.tickets == amounts.size
  listen_to_range(total.speech, amounts)
}

test "a range and its tickets agree with the model" (
  game: Game,
  a: ThreeDigits,
  b: ThreeDigits,
  s: OneToThree,
  t: OneToThree,
) {
  set_time_limit(120s)
  small = Game { ..game, digits: 3, last_series: 3 }
  compare_range(small, min(a, b), max(a, b), min(s, t), max(s, t))
}

test "a whole lottery agrees with the model" (game: Game) {
  set_time_limit(120s)
  compare_range(Game { ..game, digits: 3, last_series: 3 }, 0, 999, 1, 3)
}

test "in a lottery of any size, the range around each drawn number agrees" (game: Game) {
  set_time_limit(120s)
  for place in 1..=game.results.size {
    number = game.drawn_number(place).to_int() else panic("a drawn number is digits")
    series = game.drawn_series(place)
    compare_range(
      game,
      max(number - 11, 0),
      min(number + 11, 10.pow(game.digits) - 1),
      if series > 1 { series - 1 } else { series },
      min(series + 1, game.last_series),
    )
  }
}

test "in a lottery of any size, the ends and each miss by one digit agree" (game: Game) {
  set_time_limit(120s)
  draw = draw_of(game)
  for place in 1..=game.results.size {
    winner = game.drawn_number(place)
    var numbers = List.filled_by(game.digits, at => "{winner[..at]}5{winner[at + 1..]}")
    numbers.append(["0".repeat(game.digits), "9".repeat(game.digits)])
    for printed in numbers {
      number = printed.to_int() else panic("a ticket's number is digits")
      _ = compare_ticket(game, draw, number, game.drawn_series(place))
    }
  }
}
