test euros {
  0                    => "cero euros"
  1                    => "un céntimo"
  21                   => "veintiún céntimos"
  100                  => "un euro"
  150                  => "un euro con cincuenta céntimos"
  16_05                => "dieciséis euros con cinco céntimos"
  31_00                => "treinta y un euros"
  100_00               => "cien euros"
  101_00               => "ciento un euros"
  1_000_00             => "mil euros"
  1_001_00             => "mil un euros"
  21_000_00            => "veintiún mil euros"
  100_000_00           => "cien mil euros"
  535_000_00           => "quinientos treinta y cinco mil euros"
  1_000_000_00         => "un millón de euros"
  1_000_000_01         => "un millón de euros con un céntimo"
  1_000_100_00         => "un millón cien euros"
  21_000_000_00        => "veintiún millones de euros"
  1_000_000_000_00     => "mil millones de euros"
  1_000_000_000_000_00 => "un billón de euros"
}

test number {
  1                         => "uno"
  11                        => "once"
  51                        => "cincuenta y uno"
  21_021                    => "veintiún mil veintiuno"
  1_000_000_000_000_000_000 => "un trillón"
}

fn value_of(word: Str) -> Int {
  for (first, step, names) in [
    (0, 1, "cero un dos tres cuatro cinco seis siete ocho nueve"),
    (11, 1, "once doce trece catorce quince dieciséis diecisiete dieciocho diecinueve"),
    (21, 1, "veintiún veintidós veintitrés veinticuatro veinticinco"),
    (26, 1, "veintiséis veintisiete veintiocho veintinueve"),
    (10, 10, "diez veinte treinta cuarenta cincuenta sesenta setenta ochenta noventa cien"),
    (100, 100, "ciento doscientos trescientos cuatrocientos quinientos"),
    (600, 100, "seiscientos setecientos ochocientos novecientos"),
  ] {
    if names.words().list().find(word) is some(at) { return first + at * step }
  }

  panic("that isn't a Spanish number")
}

// Works out the cents that a listener would understand.
fn cents_heard(speech: Str) -> Int {
  var cents = 0, pending = 0
  for word in speech.words() {
    unit = match word {
      "céntimo" | "céntimos" => 1
      "euro" | "euros" => 100
      "millón" | "millones" => 100_000_000
      "billón" | "billones" => 100_000_000_000_000
      else => 0
    }

    if unit > 0 {
      cents += pending * unit
      pending = 0
    } else if word == "mil" {
      pending = max(pending, 1) * 1000
    } else if word is not "y" | "de" | "con" {
      pending += value_of(word)
    }
  }

  cents
}

test "a listener hears the exact amount" (amount: Cents) {
  expect cents_heard(euros(amount)) == amount
}

test "every group of three digits is heard right, in every position" {
  for group in 0..1000 {
    for unit in [1, 100, 100_000, 100_000_000, 100_000_000_000, 100_100_100_100_100] {
      expect cents_heard(euros(group * unit)) == group * unit
    }
  }

  expect cents_heard(euros(Int.max_value())) == Int.max_value()
}
