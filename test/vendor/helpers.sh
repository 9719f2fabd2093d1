# What the files of cases share. test/hosts.sh has built the caller in the folder $work.

# Usage: expect STATUS OUTPUT COMMAND...
# The output is standard output and standard error together, and may be written with escapes.
expect() {
  wanted=$(printf '%s %b' "$1" "$2")
  shift 2
  status=0
  output=$("$@" 2>&1) || status=$?
  if [ "$status $output" != "$wanted" ]; then
    printf '%s\nwanted: %s\ngot: %s\n' "$*" "$wanted" "$status $output" >&2
    exit 1
  fi
}

# Usage: vendor ARGUMENT...
vendor() { "$work/vendor" "$@"; }

# Usage: settle SCANS ARGUMENT...
# The scans may be written with escapes.
settle() {
  scans=$1
  shift
  printf %b "$scans" | vendor --settle "$@"
}

# Usage: with_output_closed COMMAND...
with_output_closed() { "$@" >&-; }

# Usage: file_of LINE...
# Writes a new file, and prints its path.
file_of() {
  path=$(mktemp "$work/XXXXXX")
  printf '%s\n' "$@" > "$path"
  echo "$path"
}

# Usage: expect_bad_series REASON ARGUMENT...
# Adds each kind of bad series to the arguments. There's always something to read aloud.
expect_bad_series() {
  reason=$1
  shift
  for series in x -1 56 '' ' 17' '17 ' +17 17x 1.7 0x11 "$(printf '1\377')" - 1- 1-x x-1 1-2-3 \
    4294967313 18446744073709551633; do
    expect 1 "say: Serie no válida. $reason" vendor "$@" "$series"
  done
}

# Each of these is two arguments, a plan and its draw, so it's used without quotes.
readonly coupon='examples/coupon.plan examples/coupon.draw'
readonly monday='examples/week/coupon.plan examples/week/monday.draw'
readonly tuesday='examples/week/coupon.plan examples/week/tuesday.draw'

# Today's date and both draws, for a settlement.
readonly week="2027-01-08 $monday $tuesday"

# What's heard when the first scan is Monday's 55521.
readonly paid='say: Seis euros a pagar. Cupón uno: pagar seis euros.'
