// Works out what a listener would understand from Spanish words. It shares nothing with the code
// that spells them.

fn value_of(word: Str) -> Int {
  for (first, step, names) in [
    (0, 1, "cero un dos tres cuatro cinco seis siete ocho nueve"),
    (11, 1, "once doce trece catorce quince dieciséis diecisiete dieciocho diecinueve"),
    (21, 1, "veintiún veintidós veintitrés veinticuatro veinticinco"),
    (26, 1, "veintiséis veintisiete veintiocho veintinueve"),
    (10, 10, "diez veinte treinta cuarenta cincuenta sesenta setenta ochenta noventa cien"),
    (100, 100, "ciento doscientos trescientos cuatrocientos quinientos"),
    (600, 100, "seiscientos setecientos ochocientos novecientos"),
  ] {
    if names.words().list().find(word) is some(at) { return first + at * step }
  }

  panic("that isn't a Spanish number")
}

// Hears a number such as "veintiún mil", "un millón de" or "cincuenta y uno".
pub fn count_heard(speech: Str) -> Int {
  var count = 0, pending = 0
  for word in speech.words() {
    unit = match word {
      "millón" | "millones" => 1_000_000
      "billón" | "billones" => 1_000_000_000_000
      "trillón" | "trillones" => 1_000_000_000_000_000_000
      else => 0
    }

    if unit > 0 {
      count += pending * unit
      pending = 0
    } else if word == "mil" {
      pending = max(pending, 1) * 1000
    } else if word is not "y" | "de" {
      pending += value_of(match word {
        "uno" => "un"
        "veintiuno" => "veintiún"
        else => word
      })
    }
  }

  count + pending
}

// Hears an amount such as "un euro con cincuenta céntimos".
pub fn cents_heard(speech: Str) -> Int {
  var cents = 0
  for part in speech.split_text(" con ") {
    (number, noun) = part.cut_last(' ')
    cents += count_heard(number) * match noun else "" {
      "céntimo" | "céntimos" => 1
      "euro" | "euros" => 100
      else => panic("that isn't an amount of money")
    }
  }

  cents
}
