import /tests/listener { cents_heard, count_heard }

test euros {
  0                    => "cero euros"
  1                    => "un céntimo"
  21                   => "veintiún céntimos"
  100                  => "un euro"
  150                  => "un euro con cincuenta céntimos"
  16_05                => "dieciséis euros con cinco céntimos"
  31_00                => "treinta y un euros"
  100_00               => "cien euros"
  101_00               => "ciento un euros"
  1_000_00             => "mil euros"
  1_001_00             => "mil un euros"
  21_000_00            => "veintiún mil euros"
  100_000_00           => "cien mil euros"
  535_000_00           => "quinientos treinta y cinco mil euros"
  1_000_000_00         => "un millón de euros"
  1_000_000_01         => "un millón de euros con un céntimo"
  1_000_100_00         => "un millón cien euros"
  21_000_000_00        => "veintiún millones de euros"
  1_000_000_000_00     => "mil millones de euros"
  1_000_000_000_000_00 => "un billón de euros"
}

test number {
  1                         => "uno"
  11                        => "once"
  51                        => "cincuenta y uno"
  21_021                    => "veintiún mil veintiuno"
  1_000_000_000_000_000_000 => "un trillón"
}

test "a listener hears the exact amount" (amount: Cents) {
  expect cents_heard(euros(amount)) == amount
}

test "every group of three digits is heard right, in every position" {
  for group in 0..1000 {
    for unit in [1, 100, 100_000, 100_000_000, 100_000_000_000, 100_100_100_100_100] {
      expect cents_heard(euros(group * unit)) == group * unit
    }
  }

  expect cents_heard(euros(Int.max_value())) == Int.max_value()
}

test "a listener hears the exact count" (count: Count) {
  expect count_heard(number(count)) == count
}

test "every group of three digits is heard right, in every position of a count" {
  for group in 0..1000 {
    for exponent in 0..18 by 3 {
      expect count_heard(number(group * 10.pow(exponent))) == group * 10.pow(exponent)
    }
  }
}
