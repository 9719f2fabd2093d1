// Works out what a listener would understand from Spanish words, and expects a whole answer to say
// what it should. It shares nothing with the code that spells or words them.

import /src/scans { Outcome }
import ./games { Prize }

fn value_of(word: Str) -> Int {
  for (first, step, names) in [
    (0, 1, "cero un dos tres cuatro cinco seis siete ocho nueve"),
    (11, 1, "once doce trece catorce quince dieciséis diecisiete dieciocho diecinueve"),
    (21, 1, "veintiún veintidós veintitrés veinticuatro veinticinco"),
    (26, 1, "veintiséis veintisiete veintiocho veintinueve"),
    (10, 10, "diez veinte treinta cuarenta cincuenta sesenta setenta ochenta noventa cien"),
    (100, 100, "ciento doscientos trescientos cuatrocientos quinientos"),
    (600, 100, "seiscientos setecientos ochocientos novecientos"),
  ] {
    if names.words().list().find(word) is some(at) { return first + at * step }
  }

  panic("that isn't a Spanish number")
}

// Hears a number such as "veintiún mil", "un millón de" or "cincuenta y uno".
pub fn count_heard(speech: Str) -> Int {
  var count = 0, pending = 0
  for word in speech.words() {
    unit = match word {
      "millón" | "millones" => 1_000_000
      "billón" | "billones" => 1_000_000_000_000
      "trillón" | "trillones" => 1_000_000_000_000_000_000
      else => 0
    }

    if unit > 0 {
      count += pending * unit
      pending = 0
    } else if word == "mil" {
      pending = max(pending, 1) * 1000
    } else if word is not "y" | "de" {
      pending += value_of(match word {
        "uno" => "un"
        "veintiuno" => "veintiún"
        else => word
      })
    }
  }

  count + pending
}

// Hears an amount such as "un euro con cincuenta céntimos".
pub fn cents_heard(speech: Str) -> Int {
  var cents = 0
  for part in speech.split_text(" con ") {
    (number, noun) = part.cut_last(' ')
    cents += count_heard(number) * match noun else "" {
      "céntimo" | "céntimos" => 1
      "euro" | "euros" => 100
      else => panic("that isn't an amount of money")
    }
  }

  cents
}

const counts = "una dos tres cuatro cinco seis siete ocho nueve diez once doce"
const ordinals = "primera segunda tercera cuarta quinta sexta séptima octava novena décima"

fn nth_word(words: Str, place: Int) -> Str {
  words.words().get(place - 1) else panic("no such word")
}

fn reason(prize: Prize) -> Text {
  var words: Text = match prize.kind {
    :full => "el número completo"
    :first(1) => "la primera cifra"
    :last(1) => "la última cifra"
    :first(count) => "las {nth_word(counts, count)} primeras cifras"
    :last(count) => "las {nth_word(counts, count)} últimas cifras"
    :neighbors | :wrapping => "el número anterior o posterior"
  }

  if prize.needs_series { words.add(" y la serie") }
  if 2 <= prize.drawn <= 10 {
    words.add(" de la {nth_word(ordinals, prize.drawn)} extracción")
  }

  if prize.drawn > 10 {
    words.add(" de la extracción {nth_word(counts, prize.drawn)}")
  }

  words
}

// Capitals can't be heard.
fn sentences(speech: Str) -> List<Text> {
  expect speech.ends_with(".")
  speech.lower_ascii().trim_suffix(".").split_text(". ").map(sentence => copy sentence)
}

fn before(words: Str, ending: Str) -> Str {
  expect words.ends_with(ending)
  words.trim_suffix(ending)
}

fn after(words: Str, opening: Str) -> Str {
  expect words.starts_with(opening)
  words.trim_prefix(opening)
}

pub fn listen_to_ticket(speech: Str, won: [Prize]) {
  heard = sentences(speech)
  match won {
    [] => expect heard == ["cero euros", "sin premio"]
    [prize] => {
      expect cents_heard(heard[0]) == prize.cents
      expect heard[1..] == ["por {reason(prize)}"]
    }
    else => {
      expect heard.size == 1 + won.size
      expect cents_heard(before(heard[0], " en total")) == won.sum(prize => prize.cents)
      for at, prize in won {
        expect cents_heard(before(heard[1 + at], " por {reason(prize)}")) == prize.cents
      }
    }
  }
}

pub fn listen_to_range(speech: Str, amounts: [Int]) {
  heard = sentences(speech)
  expect heard.size == 2
  expect cents_heard(before(heard[0], " en total")) == amounts.sum()

  (tickets, rest) = heard[1].cut(',')
  noun = if amounts.size == 1 { " cupón" } else { " cupones" }
  expect count_heard(before(tickets, noun)) == amounts.size

  winners = before(rest else "", " con premio")
  if amounts.all(cents => cents == 0) {
    expect winners == " ninguno"
  } else {
    expect count_heard(winners) == amounts.count(cents => cents > 0)
  }
}

pub fn listen_to_settlement(speech: Str, cents: Int, verdicts: [(Outcome, Int)]) {
  heard = sentences(speech)
  expect cents_heard(before(heard[0], " a pagar")) == cents

  places = List.filled_by(verdicts.size, at => at)
  named = places.filter(at => verdicts[at].0 == :bank)
    + places.filter(at => verdicts[at].0 is :repeated | :expired | :pay)
  for nth, at in named {
    (name, rest) = heard[1 + nth].cut_text(": ")
    expect count_heard(after(name, "cupón ")) == at + 1

    (words, (outcome, won)) = (rest else "", verdicts[at])
    match outcome {
      :repeated => expect words == "repetido"
      :expired => expect words == "premio caducado"
      :bank => expect cents_heard(after(words, "se cobra en el banco, ")) == won
      :pay => expect cents_heard(after(words, "pagar ")) == won
      :no_prize => panic("a losing ticket isn't named")
    }
  }

  losers = verdicts.size - named.size
  expect heard.size == 1 + named.size + min(losers, 1)
  if losers > 0 {
    ending = if losers == 1 { " cupón sin premio" } else { " cupones sin premio" }
    expect count_heard(before(heard[heard.size - 1], ending)) == losers
  }
}
