const coupon = Format { digits: 5, last_series: 55 }

test "leading zeros count as digits" {
  expect coupon.read_number("00742") == 742
  expect coupon.read_number("00000") == 0
  expect coupon.read_number(each("", "742", "0742", "000742")) fails :wrong_length(5)
}

test "a number has nothing but digits" {
  expect coupon.read_number(
    each("+0742", "-0742", " 0742", "0742\n", "0O742", "0.742")
  ) fails :not_digits
  expect coupon.read_number([0xff, '0', '7', '4', '2']) fails :not_digits
}

test "the longest number is read" {
  longest = Format { digits: 12, last_series: no_series }
  expect longest.read_number("999999999999") == 999_999_999_999
}

test "only a series that was issued exists" {
  expect coupon.read_ticket("00742", 1) == Ticket { number: 742, series: 1 }
  expect coupon.check_series(55) == 55
  expect coupon.check_series(each(-1, 0, 56, Int.max_value())) fails :no_such_series(55)
}

test "a lottery without series refuses any" {
  raffle = Format { digits: 3, last_series: no_series }
  expect raffle.check_series(no_series) == no_series
  expect raffle.check_series(1) fails :no_such_series(0)
}
