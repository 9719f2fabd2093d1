# Checking one ticket.

not_digits='say: Número no válido. Solo puede tener cifras.'
no_such_series='say: Serie no válida. Van de la uno a la cincuenta y cinco.'

expect 0 'say: Treinta y cinco mil euros. Por el número completo.\nwon: 3500000 cents' \
  vendor $coupon 04721 18
expect 0 'say: Cero euros. Sin premio.\nwon: 0 cents' vendor $coupon 55555 017

# A bad number.
for number in 4721 ''; do
  expect 1 'say: Número no válido. Debe tener cinco cifras.' vendor $coupon "$number" 17
done
expect 1 "$not_digits" vendor $coupon "$(printf '047\3771')" 17
expect 1 "$not_digits" vendor $coupon x x

# A bad series.
expect 1 "$no_such_series" vendor $coupon 04721
expect 1 "$no_such_series" vendor $coupon 04721 0
expect 1 "$no_such_series" vendor $coupon 04721 1-7
expect_bad_series 'Van de la uno a la cincuenta y cinco.' $coupon 04721

# Only digits make a ticket. No other character means anything in a scan, wherever it falls.
for code in 9 13 $(seq 32 47) $(seq 58 127); do
  stray=$(printf "\\$(printf %o "$code")")
  for number in "04721${stray}04722" "${stray}04721" "047${stray}21" "04721$stray"; do
    expect 1 "$not_digits" vendor $coupon "$number" 17
  done
  for series in "${stray}17" "1${stray}7" "17$stray"; do
    expect 1 "$no_such_series" vendor $coupon 04721 "$series"
  done
done

# A raffle has no series.
raffle_plan=$(file_of 'digits 3' 'drawn n' 'prize p 1 last 2 of n' end)
raffle_draw=$(file_of 'n 907' end)
expect 0 'say: Un euro. Por las dos últimas cifras.\nwon: 100 cents' \
  vendor "$raffle_plan" "$raffle_draw" 007
expect_bad_series 'Este sorteo no tiene series.' "$raffle_plan" "$raffle_draw" 007
