# Totaling a range.

expect 0 'say: Seis euros en total. Diez cupones, uno con premio.\ntotal: 600 cents' \
  vendor --range $coupon 55520-55529 1
expect 0 'say: Doce euros en total. Dos cupones, dos con premio.\ntotal: 1200 cents' \
  vendor --range $coupon 55521 1-2

# A bad range.
expect 1 'say: Rango no válido. Debe ir de menor a mayor.' vendor --range $coupon 55529-55520 1
for numbers in '' -4721 04721- 047-21; do
  expect 1 'say: Número no válido. Debe tener cinco cifras.' vendor --range $coupon "$numbers" 17
done
expect 1 'say: Número no válido. Solo puede tener cifras.' \
  vendor --range $coupon 04720-04721-04722 17
expect_bad_series 'Van de la uno a la cincuenta y cinco.' --range $coupon 04720-04729

# A raffle has no series.
raffle_plan=$(file_of 'digits 3' 'drawn n' 'prize p 1 last 2 of n' end)
raffle_draw=$(file_of 'n 907' end)
expect 0 'say: Diez euros en total. Mil cupones, diez con premio.\ntotal: 1000 cents' \
  vendor --range "$raffle_plan" "$raffle_draw" 000-999

# The largest lottery, where a tenth of the tickets win a cent.
largest_plan=$(file_of 'digits 12' 'series 999999' 'drawn n' 'prize p 0.01 last 1 of n' end)
largest_draw=$(file_of 'n 000000000007' end)
expect 0 "say: Novecientos noventa y nueve billones novecientos noventa y nueve mil millones de \
euros en total. Novecientos noventa y nueve mil novecientos noventa y nueve billones de cupones, \
noventa y nueve mil novecientos noventa y nueve billones novecientos mil millones con premio.
total: 99999900000000000 cents" \
  vendor --range "$largest_plan" "$largest_draw" 000000000000-999999999999 1-999999
