# Settling scans that are whole.

# Usage: expect_bad_scan REASON LINE...
# Tries each line as the second scan, after a good one and before another bad one.
expect_bad_scan() {
  reason=$1
  shift
  for line; do
    expect 1 "say: Cupón dos. $reason" settle "2027-01-04 55521 3\n\n$line\nx\n" $week
  done
}

expect 0 "say: Trece euros con cincuenta céntimos a pagar. Cupón uno: pagar seis euros. \
Cupón tres: pagar seis euros. Cupón cuatro: pagar un euro con cincuenta céntimos. \
Un cupón sin premio.\npay: 1350 cents" \
  settle '2027-01-04 55521 3\n2027-01-04 55555 3\n2027-01-05 55521 3\n2027-01-05 12345 1\n' $week

# A blank line has no position, and no way of typing a scan makes it another ticket.
expect 0 "$paid Cupón dos: repetido. Cupón tres: repetido.\npay: 600 cents" \
  settle '\n2027-01-04 55521 3\r\n\r\n \t\n\t2027-01-04  55521\t003 \n2027-01-04 55521 3\n' $week

# A date may be keyed in day first, and that doesn't make it another ticket.
for date in 04/01/2027 4/1/2027 04/1/2027 4/01/2027; do
  expect 0 "$paid\npay: 600 cents" settle "$date 55521 3\n" $week
  expect 0 "$paid Cupón dos: repetido.\npay: 600 cents" \
    settle "2027-01-04 55521 3\n$date 55521 3\n" $week
done

# Draws may have different plans, and come in any order. A raffle has no series.
raffle_plan=$(file_of 'digits 3' 'drawn n' 'prize p 900 full of n' end)
raffle_draw=$(file_of 'date 2026-01-06' 'n 007' end)
expect 0 "say: Novecientos euros a pagar. Cupón dos: se cobra en el banco, quinientos euros. \
Cupón uno: pagar novecientos euros.\npay: 90000 cents" \
  settle '2026-01-06 007\n2027-01-04 04720 1\n' \
  2027-01-08 $tuesday "$raffle_plan" "$raffle_draw" $monday
expect 1 'say: Cupón uno. Serie no válida. Este sorteo no tiene series.' \
  settle '2026-01-06 007 x\n' $week "$raffle_plan" "$raffle_draw"

# A bad date for today, bad draws, or no scans.
for today in 2100-02-29 08/01/2027; do
  expect 1 'say: Fecha de hoy no válida.' settle '2027-01-04 55521 3\n' $today $monday
done
for same_day_or_undated in "$monday" "$coupon"; do
  expect 1 'say: Sorteos no válidos. Cada uno debe tener su propia fecha.' \
    settle '2027-01-04 55521 3\n' $week $same_day_or_undated
done
expect 1 'say: No hay cupones.' settle '' $week
expect 1 'say: No hay cupones.' settle '\n \r\n' $week

# A bad scan.
expect_bad_scan 'Fecha no válida.' '2027-02-29 04721 17' '2027-1-4 04721 17' '04721 17' x \
  '# 2027-01-04 04721 17' '\0000' '\00002027-01-04 04721 17' '2027-01-04\0377 04721 17'
for date in 29/2/2027 12/31/2026 0/1/2027 31/12/1999 5/1/27 5/1 005/1/2027 5/1/2027/ +5/1/2027 \
  5-1-2027 2027/01/05 2027-1-5 '5/1/ 2027' '5 /1/2027' '1 5/1/2027' '5/1/2027\0000'; do
  expect_bad_scan 'Fecha no válida.' "$date 12345 1"
done
expect_bad_scan 'Su fecha es posterior a hoy.' '2027-01-09 04721 17' '9/1/2027 55521 3'
expect_bad_scan 'No hay sorteo de esa fecha.' '2027-01-07 04721 17' '29/2/2024 55521 3'
expect_bad_scan 'Aún no hay resultado de hoy. Guarde el cupón.' '8/1/2027 55555 3' \
  '2027-01-08 55555 3' '08/01/2027 555 3'
expect_bad_scan 'Número no válido. Debe tener cinco cifras.' '2027-01-04 4721 17' 2027-01-04 \
  '2027-01-04 04 721 17' "2027-01-04 $(printf %020000d 4721) 17"
expect_bad_scan 'Número no válido. Solo puede tener cifras.' '2027-01-04 04721\0000 17' \
  '2027-01-04 04720-04721 17'
expect_bad_scan 'Serie no válida. Van de la uno a la cincuenta y cinco.' '2027-01-04 04721' \
  '2027-01-04 04721 1 7' '2027-01-04 04721 1\00007' '2027-01-04 04721 +17' \
  '2027-01-04 55555 3\r2027-01-04 04721 17' '2027-01-04 04721 18446744073709551633'

# A byte order mark may come before a draw, but not before a scan.
mark='\0357\0273\0277'
printf %b "$mark" | cat - examples/week/monday.draw > "$work/marked.draw"
expect 0 "$paid\npay: 600 cents" \
  settle '2027-01-04 55521 3\n' 2027-01-08 examples/week/coupon.plan "$work/marked.draw"
expect 1 'say: Cupón uno. Fecha no válida.' settle "${mark}2027-01-04 55521 3\n" $week
