// Which ticket numbers win a prize, once its number has been drawn.

import ./tickets { Digits, Number, ten_to }

// How a ticket's number has to compare with the drawn one.
pub type Rule = full | first(Digits) | last(Digits) | neighbors | wrapping_neighbors

// A set of ticket numbers, in a form that can be counted without listing them.
pub type Numbers =
  // From the first number to the second, both included.
  | between(Number, Number)
  // Those whose last few digits have this value.
  | ending(Digits, Number)
  // Just these two.
  | either(Number, Number)

// What each rule means, in a lottery whose numbers have this many digits.
pub spec fn Rule.accepts(self, digits: Int, drawn: Int, number: Int) -> Bool {
  distance = max(number - drawn, drawn - number)
  match self {
    :full => number == drawn
    :first(count) => number / pow10(digits - count) == drawn / pow10(digits - count)
    :last(count) => number % pow10(count) == drawn % pow10(count)
    :neighbors => distance == 1
    :wrapping_neighbors => distance == 1 or distance == pow10(digits) - 1
  }
}

pub fn Rule.fits(self, digits: Digits) -> Bool {
  match self {
    :first(count) | :last(count) => 1 <= count <= digits
    :full | :neighbors | :wrapping_neighbors => 1 <= digits
  }
}

pub fn Rule.winning_numbers(self, digits: Digits, drawn: Number) -> Numbers {
  require @fits(digits), drawn < ten_to(digits)
  claim every number: Number {
    if number < ten_to(digits) { result.has(number) == @accepts(digits, drawn, number) }
  }

  highest = ten_to(digits) - 1
  match self {
    :full => :between(drawn, drawn)
    :first(count) => {
      size = ten_to(digits - count)
      low = drawn - drawn % size
      :between(low, low + size - 1)
    }
    :last(count) => :ending(count, drawn % ten_to(count))
    :neighbors if drawn == 0 => :between(1, 1)
    :neighbors if drawn == highest => :between(highest - 1, highest - 1)
    :wrapping_neighbors if drawn == 0 => :either(highest, 1)
    :wrapping_neighbors if drawn == highest => :either(highest - 1, 0)
    :neighbors | :wrapping_neighbors => :either(drawn - 1, drawn + 1)
  }
}

pub fn Numbers.has(self, number: Int) -> Bool {
  match self {
    :between(low, high) => low <= number <= high
    :ending(count, value) => number % ten_to(count) == value
    :either(before, after) => number == before or number == after
  }
}
