# Settling scans that are cut short.

incomplete='say: Lectura incompleta. Vuelva a leer los cupones.'

# Usage: expect_only_whole_scans LINE...
# Cuts the lines at every byte. What's left is refused unless it's just some of the whole lines.
expect_only_whole_scans() {
  whole_lines=
  for line; do
    for size in $(seq $(($(printf %b "$line" | wc -c) - 1))); do
      expect 1 "$incomplete" settle "$whole_lines$(printf %b "$line" | head -c "$size")" $week
    done
    whole_lines=$whole_lines$line
  done
}

# Scans have to end in a line end.
for rest in '' 7 '7\r' '7\n ' '7\n\r' '7\n\0000'; do
  expect 1 "$incomplete" settle "2027-01-04 04721 1$rest" $week
done

# That comes before every other refusal.
expect 1 "$incomplete" settle '2027-01-04 04721 1' 2027-13-01 $monday
expect 1 "$incomplete" settle '2027-01-04 04721 1' $week $monday
expect 1 "$incomplete" settle ' ' $week
expect 1 "$incomplete" settle 'x\n2027-01-04 04721 1' $week

# No cut inside a line makes another ticket, however the line ends.
for end in '\n' '\r\n'; do
  twice="2027-01-04 55521 31$end"
  expect_only_whole_scans "$twice" "$twice"
  expect 0 "$paid\npay: 600 cents" settle "$twice" $week
  expect 0 "$paid Cupón dos: repetido.\npay: 600 cents" settle "$twice$twice" $week
  expect_only_whole_scans "4/1/2027 04721 17$end" " $end" "\t05/01/2027  55555\t021 $end"
done
