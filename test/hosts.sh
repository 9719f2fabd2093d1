#!/bin/sh
set -eu
# Builds the library and its C callers, with sanitizers, and checks their answers.

work=$(mktemp -d)
trap 'rm -rf "$work"' EXIT

stet build --lib c lottery.stet -o "$work/c"
for program in vendor threads_test stack_test size_test settle_test faults_test; do
  cc -g -Wall -Wextra -Werror -fsanitize=address,undefined -fno-sanitize-recover=all \
    -iquote "$work/c" "hosts/c/$program.c" "$work/c/lottery_rt.c" "$work/c/liblottery.a" \
    -pthread -o "$work/$program"
done

"$work/threads_test"
"$work/stack_test"
"$work/size_test"
"$work/settle_test"
"$work/faults_test"

# Usage: expect STATUS OUTPUT [--range] ARGUMENT...
expect() {
  wanted=$(printf '%s %b' "$1" "$2")
  shift 2
  if [ "${1-}" = --range ]; then
    shift
    set -- --range "$plan" "$draw" "$@"
  else
    set -- "$plan" "$draw" "$@"
  fi

  status=0
  output=$("$work/vendor" "$@" 2>&1) || status=$?
  if [ "$status $output" != "$wanted" ]; then
    printf 'vendor %s\nwanted: %s\ngot: %s\n' "$*" "$wanted" "$status $output" >&2
    exit 1
  fi
}

plan=examples/coupon.plan draw=examples/coupon.draw
expect 0 'say: Treinta y cinco mil euros. Por el número completo.\nwon: 3500000 cents' 04721 18
expect 0 'say: Cero euros. Sin premio.\nwon: 0 cents' 55555 017
expect 1 'say: Número no válido. Debe tener cinco cifras.' 4721 17
expect 1 'say: Número no válido. Solo puede tener cifras.' "$(printf '047\3771')" 17
expect 1 'say: Serie no válida. Van de la uno a la cincuenta y cinco.' 04721
expect 1 'say: Serie no válida. Van de la uno a la cincuenta y cinco.' 04721 1-7

expect 0 'say: Seis euros en total. Diez cupones, uno con premio.\ntotal: 600 cents' \
  --range 55520-55529 1
expect 0 'say: Doce euros en total. Dos cupones, dos con premio.\ntotal: 1200 cents' \
  --range 55521 1-2
expect 1 'say: Rango no válido. Debe ir de menor a mayor.' --range 55529-55520 1

# Usage: expect_bad_series REASON [--range] NUMBERS
# Whatever is wrong with the series, the vendor has something to read aloud.
expect_bad_series() {
  reason=$1
  shift
  for series in x -1 56 '' ' 17' '17 ' +17 17x 1.7 0x11 "$(printf '1\377')" - 1- 1-x x-1 1-2-3 \
    4294967313 18446744073709551633; do
    expect 1 "say: Serie no válida. $reason" "$@" "$series"
  done
}

expect 1 'say: Serie no válida. Van de la uno a la cincuenta y cinco.' 04721 0
expect_bad_series 'Van de la uno a la cincuenta y cinco.' 04721
expect_bad_series 'Van de la uno a la cincuenta y cinco.' --range 04720-04729
expect 1 'say: Número no válido. Debe tener cinco cifras.' '' 17
for number in '' -4721 04721- 047-21; do
  expect 1 'say: Número no válido. Debe tener cinco cifras.' --range "$number" 17
done
expect 1 'say: Número no válido. Solo puede tener cifras.' --range 04720-04721-04722 17
expect 1 'say: Número no válido. Solo puede tener cifras.' x x
usage='usage: vendor PLAN DRAW NUMBER [SERIES]
       vendor --range PLAN DRAW NUMBER[-NUMBER] [SERIES[-SERIES]]
       vendor --settle TODAY PLAN DRAW [PLAN DRAW ...] < SCANS'
expect 2 "$usage"

# Only digits make a ticket. No other character means anything in a scan, wherever it falls.
for code in 9 13 $(seq 32 47) $(seq 58 127); do
  stray=$(printf "\\$(printf %o "$code")")
  for number in "04721${stray}04722" "${stray}04721" "047${stray}21" "04721$stray"; do
    expect 1 'say: Número no válido. Solo puede tener cifras.' "$number" 17
  done
  for series in "${stray}17" "1${stray}7" "17$stray"; do
    expect 1 'say: Serie no válida. Van de la uno a la cincuenta y cinco.' 04721 "$series"
  done
done

# Usage: expect_unheard ARGUMENT...
# An answer that couldn't be delivered isn't reported as given. Here the output is closed.
expect_unheard() {
  status=0
  output=$("$work/vendor" "$@" 2>&1 >&-) || status=$?
  if [ "$status $output" != '2 standard output: Bad file descriptor' ]; then
    printf 'vendor %s\nwith no output, got: %s\n' "$*" "$status $output" >&2
    exit 1
  fi
}

expect_unheard "$plan" "$draw" 04721 17
expect_unheard "$plan" "$draw" 4721 17
expect_unheard --range "$plan" "$draw" 04720-04729 17

# Nothing is spoken from a draw that's for another plan.
draw=examples/week/monday.draw
wrong_plan="$draw:2: this draw is for 'daily', but the plan has no name"
expect 2 "$wrong_plan" 04721 17
expect 2 "$wrong_plan" --range 04720-04729 17

plan=$work/plan draw=$work/draw

# Nothing is spoken from a file that's cut short.
cut_short="there's no 'end' line, so the file may have been cut short"
sed '/^prize last2/,$d' examples/coupon.plan > "$plan"
cp examples/coupon.draw "$draw"
expect 2 "$plan: $cut_short" 55521 3
: > "$plan"
expect 2 "$plan: $cut_short" 55521 3
cp examples/coupon.plan "$plan"
printf 'extra 88311\nmain 04721 series 1' > "$draw"
expect 2 "$draw: $cut_short" 04721 1

printf 'digits 3\ndrawn n\nprize p 1 last 4 of n\nend\n' > "$plan"
echo end > "$draw"
expect 2 "$plan:3: expected a number from 1 to 3, not '4'" 007
printf 'digits 3\ndrawn n\nprize p 1 last 2 of n\nend\n' > "$plan"
expect 2 "$draw: there's no 'n' line" 007
printf 'n 907\nend\n' > "$draw"
expect 0 'say: Un euro. Por las dos últimas cifras.\nwon: 100 cents' 007
expect 0 'say: Diez euros en total. Mil cupones, diez con premio.\ntotal: 1000 cents' \
  --range 000-999
expect_bad_series 'Este sorteo no tiene series.' 007

# The largest lottery, where a tenth of the tickets win a cent.
printf 'digits 12\nseries 999999\ndrawn n\nprize p 0.01 last 1 of n\nend\n' > "$plan"
printf 'n 000000000007\nend\n' > "$draw"
expect 0 "say: Novecientos noventa y nueve billones novecientos noventa y nueve mil millones de \
euros en total. Novecientos noventa y nueve mil novecientos noventa y nueve billones de cupones, \
noventa y nueve mil novecientos noventa y nueve billones novecientos mil millones con premio.
total: 99999900000000000 cents" --range 000000000000-999999999999 1-999999

# Usage: expect_settled STATUS OUTPUT SCANS ARGUMENT...
expect_settled() {
  wanted=$(printf '%s %b' "$1" "$2") scans=$3
  shift 3
  status=0
  output=$(printf %b "$scans" | "$work/vendor" --settle "$@" 2>&1) || status=$?
  if [ "$status $output" != "$wanted" ]; then
    printf 'vendor --settle %s\nscans: %s\nwanted: %s\ngot: %s\n' \
      "$*" "$scans" "$wanted" "$status $output" >&2
    exit 1
  fi
}

monday='examples/week/coupon.plan examples/week/monday.draw'
tuesday='examples/week/coupon.plan examples/week/tuesday.draw'
week="2027-01-08 $monday $tuesday"
expect_settled 0 "say: Trece euros con cincuenta céntimos a pagar. Cupón uno: pagar seis euros. \
Cupón tres: pagar seis euros. Cupón cuatro: pagar un euro con cincuenta céntimos. \
Un cupón sin premio.\npay: 1350 cents" \
  '2027-01-04 55521 3\n2027-01-04 55555 3\n2027-01-05 55521 3\n2027-01-05 12345 1\n' $week

# A blank line has no position, and no way of typing a scan makes it another ticket.
expect_settled 0 "say: Seis euros a pagar. Cupón uno: pagar seis euros. Cupón dos: repetido. \
Cupón tres: repetido.\npay: 600 cents" \
  '\n2027-01-04 55521 3\r\n\r\n \t\n\t2027-01-04  55521\t003 \n2027-01-04 55521 3\n' $week

# A date may be keyed in day first, and that doesn't make it another ticket.
paid='say: Seis euros a pagar. Cupón uno: pagar seis euros.'
for date in 04/01/2027 4/1/2027 04/1/2027 4/01/2027; do
  expect_settled 0 "$paid\npay: 600 cents" "$date 55521 3\n" $week
  expect_settled 0 "$paid Cupón dos: repetido.\npay: 600 cents" \
    "2027-01-04 55521 3\n$date 55521 3\n" $week
done

# Usage: expect_bad_scan REASON LINE...
expect_bad_scan() {
  reason=$1
  shift
  for line; do
    expect_settled 1 "say: Cupón dos. $reason" "2027-01-04 55521 3\n\n$line\nx\n" $week
  done
}

expect_bad_scan 'Fecha no válida.' '2027-02-29 04721 17' '2027-1-4 04721 17' '04721 17' x \
  '# 2027-01-04 04721 17' '\0000' '\00002027-01-04 04721 17' '2027-01-04\0377 04721 17'
for date in 29/2/2027 12/31/2026 0/1/2027 31/12/1999 5/1/27 5/1 005/1/2027 5/1/2027/ +5/1/2027 \
  5-1-2027 2027/01/05 2027-1-5 '5/1/ 2027' '5 /1/2027' '1 5/1/2027' '5/1/2027\0000'; do
  expect_bad_scan 'Fecha no válida.' "$date 12345 1"
done
expect_bad_scan 'Su fecha es posterior a hoy.' '2027-01-09 04721 17' '9/1/2027 55521 3'
expect_bad_scan 'No hay sorteo de esa fecha.' '2027-01-07 04721 17' '29/2/2024 55521 3'
expect_bad_scan 'Aún no hay resultado de hoy. Guarde el cupón.' '8/1/2027 55555 3' \
  '2027-01-08 55555 3' '08/01/2027 555 3'
expect_bad_scan 'Número no válido. Debe tener cinco cifras.' '2027-01-04 4721 17' 2027-01-04 \
  '2027-01-04 04 721 17' "2027-01-04 $(printf %020000d 4721) 17"
expect_bad_scan 'Número no válido. Solo puede tener cifras.' '2027-01-04 04721\0000 17' \
  '2027-01-04 04720-04721 17'
expect_bad_scan 'Serie no válida. Van de la uno a la cincuenta y cinco.' '2027-01-04 04721' \
  '2027-01-04 04721 1 7' '2027-01-04 04721 1\00007' '2027-01-04 04721 +17' \
  '2027-01-04 55555 3\r2027-01-04 04721 17' '2027-01-04 04721 18446744073709551633'

scan='2027-01-04 55521 3\n'
bad_draws='say: Sorteos no válidos. Cada uno debe tener su propia fecha.'
expect_settled 1 'say: No hay cupones.' '' $week
expect_settled 1 'say: No hay cupones.' '\n \r\n' $week
expect_settled 1 "$bad_draws" "$scan" $week $monday
expect_settled 1 "$bad_draws" "$scan" $week examples/coupon.plan examples/coupon.draw
expect_settled 1 'say: Fecha de hoy no válida.' "$scan" 2100-02-29 $monday
expect_settled 1 'say: Fecha de hoy no válida.' "$scan" 08/01/2027 $monday
expect_settled 2 "$usage" "$scan"
expect_settled 2 "$usage" "$scan" 2027-01-08
expect_settled 2 "$usage" "$scan" $week examples/coupon.plan
expect_settled 2 "$wrong_plan" '4/1/2027 04721 17\n' \
  2027-01-08 examples/coupon.plan examples/week/monday.draw $tuesday
printf %b "$scan" | expect_unheard --settle $week

# Scans have to end in a line end.
incomplete='say: Lectura incompleta. Vuelva a leer los cupones.'
for rest in '' 7 '7\r' '7\n ' '7\n\r' '7\n\0000'; do
  expect_settled 1 "$incomplete" "2027-01-04 04721 1$rest" $week
done

# That comes before every other refusal, but after a bad argument, plan or draw.
cut='2027-01-04 04721 1'
expect_settled 1 "$incomplete" "$cut" 2027-13-01 $monday
expect_settled 1 "$incomplete" "$cut" $week $monday
expect_settled 1 "$incomplete" ' ' $week
expect_settled 1 "$incomplete" "x\n$cut" $week
expect_settled 2 "$usage" "$cut" 2027-01-08
expect_settled 2 "/dev/null: $cut_short" "$cut" 2027-01-08 /dev/null examples/week/monday.draw
expect_settled 2 "$wrong_plan" "$cut" 2027-01-08 examples/coupon.plan examples/week/monday.draw
printf %s "$cut" | expect_unheard --settle $week

# Usage: expect_only_whole_scans LINE...
# Cuts the lines at every byte. What's left is refused unless it's just some of the whole lines.
expect_only_whole_scans() {
  whole_lines=
  for line; do
    for size in $(seq $(($(printf %b "$line" | wc -c) - 1))); do
      expect_settled 1 "$incomplete" "$whole_lines$(printf %b "$line" | head -c "$size")" $week
    done
    whole_lines=$whole_lines$line
  done
}

for end in '\n' '\r\n'; do
  twice="2027-01-04 55521 31$end"
  expect_only_whole_scans "$twice" "$twice"
  expect_settled 0 "$paid\npay: 600 cents" "$twice" $week
  expect_settled 0 "$paid Cupón dos: repetido.\npay: 600 cents" "$twice$twice" $week
  expect_only_whole_scans "4/1/2027 04721 17$end" " $end" "\t05/01/2027  55555\t021 $end"
done

# Input that can't be read isn't taken for a customer with no tickets.
status=0
output=$("$work/vendor" --settle $week 2>&1 < "$work") || status=$?
[ "$status $output" = '2 standard input: Is a directory' ]

printf 'digits 3\ndrawn n\nprize p 900 full of n\nend\n' > "$plan"
printf 'date 2026-01-06\nn 007\n' > "$draw"
expect_settled 2 "$draw: $cut_short" "$scan" $week "$plan" "$draw"
echo end >> "$draw"
expect_settled 0 "say: Novecientos euros a pagar. Cupón dos: se cobra en el banco, quinientos \
euros. Cupón uno: pagar novecientos euros.\npay: 90000 cents" \
  '2026-01-06 007\n2027-01-04 04720 1\n' 2027-01-08 $tuesday "$plan" "$draw" $monday
expect_settled 1 'say: Cupón uno. Serie no válida. Este sorteo no tiene series.' \
  '2026-01-06 007 x\n' $week "$plan" "$draw"
