import ./rules { Rule }

fn reason_for(rule: Rule, extraction: Size, needs_series: Bool) -> Text {
  reason(Prize { name: "p", cents: 100, rule, extraction, needs_series })
}

test reason_for {
  :full, 0, true        => "el número completo y la serie"
  :first(1), 0, false   => "la primera cifra"
  :first(4), 0, false   => "las cuatro primeras cifras"
  :last(1), 1, false    => "la última cifra de la segunda extracción"
  :last(3), 9, true     => "las tres últimas cifras y la serie de la décima extracción"
  :neighbors, 10, false => "el número anterior o posterior de la extracción once"
}

test range {
  0, 0, 10      => "Cero euros en total. Diez cupones, ninguno con premio."
  600, 1, 21    => "Seis euros en total. Veintiún cupones, uno con premio."
  2100, 21, 100 => "Veintiún euros en total. Cien cupones, veintiuno con premio."
}

test refusal {
  :not_digits         => "Número no válido. Solo puede tener cifras."
  :wrong_length(1)    => "Número no válido. Debe tener una cifra."
  :wrong_length(5)    => "Número no válido. Debe tener cinco cifras."
  :no_such_series(0)  => "Serie no válida. Este sorteo no tiene series."
  :no_such_series(21) => "Serie no válida. Van de la uno a la veintiuno."
  :backward_range     => "Rango no válido. Debe ir de menor a mayor."
  :too_large          => "El importe es demasiado grande para calcularlo."
}

test "an answer has only words and full stops" (cents: Cents, paid: List<Prize>) {
  for letter in ticket(cents, paid).chars {
    expect letter is 'a'..='z' | 'A'..='Z' | 'é' | 'ó' | 'ú' | ' ' | '.'
  }
}

test "a position stands alone, and a count goes before its noun" {
  losers = List.filled(20, Verdict { outcome: :no_prize, cents: 0 })
  paid = Verdict { outcome: :pay, cents: 2100 }
  expect settlement(2100, losers + [paid, losers[0]])
    == "Veintiún euros a pagar. Cupón veintiuno: pagar veintiún euros. Veintiún cupones sin premio."
}
