# Bad arguments, plans, draws, input and output. Nothing is spoken, and the exit status is 2. Such
# a problem is reported even if the scans are cut short too.

whole_scan='2027-01-04 55521 3\n'
cut_scan='2027-01-04 04721 1'

# The wrong count of arguments.
usage='usage: vendor PLAN DRAW NUMBER [SERIES]
       vendor --range PLAN DRAW NUMBER[-NUMBER] [SERIES[-SERIES]]
       vendor --settle TODAY PLAN DRAW [PLAN DRAW ...] < SCANS'
expect 2 "$usage" vendor
expect 2 "$usage" vendor $coupon
expect 2 "$usage" vendor $coupon 04721 1 7
expect 2 "$usage" vendor --range $coupon
expect 2 "$usage" vendor --range $coupon 04721 1 7
expect 2 "$usage" settle "$whole_scan"
expect 2 "$usage" settle "$whole_scan" 2027-01-08
expect 2 "$usage" settle "$whole_scan" $week examples/coupon.plan
expect 2 "$usage" settle "$cut_scan" 2027-01-08

# A plan or a draw that doesn't exist.
missing="$work/missing: No such file or directory"
expect 2 "$missing" vendor "$work/missing" examples/coupon.draw 55521 3
expect 2 "$missing" vendor examples/coupon.plan "$work/missing" 55521 3
for input in "$whole_scan" "$cut_scan"; do
  expect 2 "$missing" settle "$input" 2027-01-08 "$work/missing" examples/week/monday.draw
  expect 2 "$missing" settle "$input" 2027-01-08 examples/week/coupon.plan "$work/missing"
done

# A mistake names its file, and its line if it has one.
good_plan=$(file_of 'digits 3' 'drawn n' 'prize p 1 last 2 of n' end)
bad_plan=$(file_of 'digits 3' 'drawn n' 'prize p 1 last 4 of n' end)
bad_draw=$(file_of end)
expect 2 "$bad_plan:3: expected a number from 1 to 3, not '4'" vendor "$bad_plan" "$bad_draw" 007
expect 2 "$bad_draw: there's no 'n' line" vendor "$good_plan" "$bad_draw" 007

# A draw that's for another plan.
mixed_up='examples/coupon.plan examples/week/monday.draw'
wrong_plan="examples/week/monday.draw:2: this draw is for 'daily', but the plan has no name"
expect 2 "$wrong_plan" vendor $mixed_up 04721 17
expect 2 "$wrong_plan" vendor --range $mixed_up 04720-04729 17
expect 2 "$wrong_plan" settle '4/1/2027 04721 17\n' 2027-01-08 $mixed_up $tuesday
expect 2 "$wrong_plan" settle "$cut_scan" 2027-01-08 $mixed_up

# A plan or a draw that's cut short.
no_end="there's no 'end' line, so the file may have been cut short"
sed '/^prize last2/,$d' examples/coupon.plan > "$work/cut.plan"
expect 2 "$work/cut.plan: $no_end" vendor "$work/cut.plan" examples/coupon.draw 55521 3
: > "$work/empty.plan"
expect 2 "$work/empty.plan: $no_end" vendor "$work/empty.plan" examples/coupon.draw 55521 3
expect 2 "/dev/null: $no_end" settle "$cut_scan" 2027-01-08 /dev/null examples/week/monday.draw

printf 'extra 88311\nmain 04721 series 1' > "$work/cut.draw"
expect 2 "$work/cut.draw: $no_end" vendor examples/coupon.plan "$work/cut.draw" 04721 1

raffle_plan=$(file_of 'digits 3' 'drawn n' 'prize p 900 full of n' end)
unclosed_draw=$(file_of 'date 2026-01-06' 'n 007')
expect 2 "$unclosed_draw: $no_end" settle "$whole_scan" $week "$raffle_plan" "$unclosed_draw"

# Input that can't be read isn't taken for a customer with no tickets.
expect 2 'standard input: Is a directory' vendor --settle $week < "$work"

# An answer that couldn't be delivered isn't reported as given.
unheard='standard output: Bad file descriptor'
expect 2 "$unheard" with_output_closed vendor $coupon 04721 17
expect 2 "$unheard" with_output_closed vendor $coupon 4721 17
expect 2 "$unheard" with_output_closed vendor --range $coupon 04720-04729 17
expect 2 "$unheard" with_output_closed settle "$whole_scan" $week
expect 2 "$unheard" with_output_closed settle "$cut_scan" $week
