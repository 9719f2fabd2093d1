#!/bin/sh
set -eu
# Builds the library and its C callers, with sanitizers. Then runs each C test, and each file of
# cases for vendor.c.

work=$(mktemp -d)
trap 'rm -rf "$work"' EXIT

# Usage: build NAME
build() {
  cc -g -Wall -Wextra -Werror -fsanitize=address,undefined -fno-sanitize-recover=all \
    -iquote "$work/c" "hosts/c/$1.c" "$work/c/lottery_rt.c" "$work/c/liblottery.a" \
    -pthread -o "$work/$1"
}

stet build --lib c lottery.stet -o "$work/c"
for program in threads_test stack_test size_test settle_test faults_test; do
  build "$program"
  "$work/$program"
done

build vendor
. test/vendor/helpers.sh
for cases in tickets ranges settling cut_scans setup; do
  # A subshell keeps one file's names from reaching the next.
  (. "test/vendor/$cases.sh")
done
