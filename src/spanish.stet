// Spells out numbers and money in Spanish, so that a voice can't misread 35.000 or 1,50.

import ./payout { Cents }

pub type Count = Int where 0 <= it

// One and twenty-one are in the short forms that go before a masculine noun.
const below_thirty: [Str; 30] = [
  "cero", "un", "dos", "tres", "cuatro", "cinco", "seis", "siete", "ocho", "nueve",
  "diez", "once", "doce", "trece", "catorce", "quince", "dieciséis", "diecisiete", "dieciocho",
  "diecinueve", "veinte", "veintiún", "veintidós", "veintitrés", "veinticuatro", "veinticinco",
  "veintiséis", "veintisiete", "veintiocho", "veintinueve",
]

const tens_from_thirty: [Str; 7] = [
  "treinta", "cuarenta", "cincuenta", "sesenta", "setenta", "ochenta", "noventa",
]

const hundreds: [Str; 9] = [
  "ciento", "doscientos", "trescientos", "cuatrocientos", "quinientos", "seiscientos",
  "setecientos", "ochocientos", "novecientos",
]

const million = 1_000_000

// Spells a number that stands alone, as in "veintiuno".
pub fn number(count: Count) -> Text {
  words = before_noun(count)
  if count % 10 != 1 or count % 100 == 11 { return words }
  if words.strip_suffix("ún") is some(stem) { "{stem}uno" } else { "{words}o" }
}

// Spells a count of a masculine noun, as in "veintiún euros" or "un millón de euros".
pub fn counted(count: Count, singular: Str, plural: Str) -> Text {
  if count == 1 { return "un {singular}" }
  link = if count > 0 and count % million == 0 { " de " } else { " " }
  "{before_noun(count)}{link}{plural}"
}

pub fn euros(amount: Cents) -> Text {
  whole = counted(amount / 100, "euro", "euros")
  cents = counted(amount % 100, "céntimo", "céntimos")
  if amount % 100 == 0 { whole } else if amount < 100 { cents } else { "{whole} con {cents}" }
}

// Spanish has a new word for each six digits, so a billón is a million millions.
fn before_noun(count: Count) -> Text {
  if count == 0 { return below_thirty[0] }

  var words = List<Text>()
  for (size, singular, plural) in [
    (million * million * million, "trillón", "trillones"),
    (million * million, "billón", "billones"),
    (million, "millón", "millones"),
  ] {
    group = count / size % million
    if group > 0 {
      add_six_digits(edit words, group)
      words.push(if group == 1 { singular } else { plural })
    }
  }

  add_six_digits(edit words, count % million)
  words.join(" ")
}

fn add_six_digits(edit words: List<Text>, count: Count) {
  require count < million

  if count >= 2000 { add_three_digits(edit words, count / 1000) }
  if count >= 1000 { words.push("mil") }
  add_three_digits(edit words, count % 1000)
}

fn add_three_digits(edit words: List<Text>, count: Count) {
  require count < 1000

  if count >= 100 {
    words.push(if count == 100 { "cien" } else { hundreds[count / 100 - 1] })
  }

  rest = count % 100
  if rest >= 30 {
    words.push(tens_from_thirty[rest / 10 - 3])
    if rest % 10 > 0 { words.push("y {below_thirty[rest % 10]}") }
  } else if rest > 0 {
    words.push(below_thirty[rest])
  }
}
