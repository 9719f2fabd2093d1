// What a lottery's tickets look like, and how to read one.

// These two limits make 18 digits in all, so that any count of tickets fits in 64 bits.
pub const max_digits = 12
pub const max_series = 999_999

// Series are numbered from 1. In a lottery that has none, every ticket has this one.
pub const no_series = 0

pub type Digits = Int where 0 <= it <= max_digits
pub type Number = Int where 0 <= it < 1_000_000_000_000
pub type Series = Int where no_series <= it <= max_series

// A ticket of one draw, whose number and series have been read and found to exist.
pub data Ticket { number: Number, series: Series }

// Every number is printed with exactly this many digits.
pub data Format { digits: Digits, last_series: Series } where digits >= 1

// Why no amount can be given.
pub type Refusal =
  | not_digits
  // It holds the count of digits that a number has to have.
  | wrong_length(Digits)
  // It holds the last series, or 0 if the lottery has none.
  | no_such_series(Series)
  // A range's numbers or series run from high to low.
  | backward_range
  // The amount is more cents than 64 bits can hold.
  | too_large

pub table ten_to(exponent: Digits) -> Int {
  0  => 1
  1  => 10
  2  => 100
  3  => 1_000
  4  => 10_000
  5  => 100_000
  6  => 1_000_000
  7  => 10_000_000
  8  => 100_000_000
  9  => 1_000_000_000
  10 => 10_000_000_000
  11 => 100_000_000_000
  12 => 1_000_000_000_000
}

claim every exponent: Digits { ten_to(exponent) == pow10(exponent) }

pub spec fn Format.has_number(self, text: [u8]) -> Bool {
  text.size == @digits and every byte in text { '0' <= byte <= '9' }
}

pub spec fn Format.has_series(self, series: Int) -> Bool {
  1 <= series <= @last_series or series == 0 and @last_series == 0
}

// Says whether a refusal names something that's really wrong with a scan.
pub spec fn Format.is_true_reason(self, why: Refusal, number: [u8], series: Int) -> Bool {
  match why {
    :not_digits => any byte in number { byte is not '0'..='9' }
    :wrong_length(digits) => digits == @digits and number.size != digits
    :no_such_series(last) => last == @last_series and not @has_series(series)
    :backward_range | :too_large => false
  }
}

// A short number is refused and not padded with zeros, since it may be a scan that lost a digit.
pub fn Format.read_number(self, text: [u8]) -> Number fails Refusal {
  claim if succeeds { text.size == @digits and text.parse_digits(10) == result }
  claim if succeeds { result < ten_to(@digits) }
  claim succeeds == @has_number(text)

  if not text.all(byte => byte.is_digit()) { fail :not_digits }
  if text.size != @digits { fail :wrong_length(@digits) }
  proof digits_limit_value(text)
  text.parse_digits(10) else never
}

proof fn digits_limit_value(text: [u8]) {
  require every byte in text { '0' <= byte <= '9' }
  claim value_of_digits(text, 10) < pow10(text.size)
}

pub fn Format.check_series(self, series: Int) -> Series fails Refusal {
  claim if succeeds { result == series }
  claim succeeds == @has_series(series)

  exists = if @last_series == no_series { series == no_series } else { 1 <= series <= @last_series }
  if not exists { fail :no_such_series(@last_series) }
  series
}

pub fn Format.read_ticket(self, number: [u8], series: Int) -> Ticket fails Refusal {
  claim if succeeds {
    result.number == value_of_digits(number, 10) and result.series == series
  }

  Ticket { number: @read_number(number), series: @check_series(series) }
}
