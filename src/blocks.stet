// A block is a set of tickets that can be counted, and split, without listing them.

part proofs/blocks

import ./payout { Offer }
import ./tickets { Digits, Number, Series, max_digits, ten_to }

// The numbers from `first` up to `last` that end in the same few digits as `first`, in each of a
// run of series. A block is never empty.
pub data Block {
  first: Number,
  last: Number,
  shared_digits: Digits,
  first_series: Series,
  last_series: Series,
} where first <= last and first_series <= last_series

// The distance from each of the block's numbers to the next.
pub fn Block.step(self) -> Int { ten_to(@shared_digits) }

pub spec fn Block.has(self, number: Int, series: Int) -> Bool {
  @first <= number <= @last
    and number % @step() == @first % @step()
    and @first_series <= series <= @last_series
}

// Adds up a value for each ticket in a range, from its number and series.
pub spec fn sum_over(
  first: Int,
  last: Int,
  first_series: Int,
  last_series: Int,
  value: fn(Int, Int) -> Int,
) -> Int {
  range_list(first, last + 1).sum(number => {
    range_list(first_series, last_series + 1).sum(series => value(number, series))
  })
}

// Does the same for the block's tickets.
pub spec fn Block.sum(self, value: fn(Int, Int) -> Int) -> Int { sum_from(self, @first, value) }

spec fn sum_from(block: Block, number: Int, value: fn(Int, Int) -> Int) -> Int {
  decreases max(block.last + 1 - number, 0)

  if number > block.last { return 0 }
  sum_series(number, block.first_series, block.last_series, value)
    + sum_from(block, number + block.step(), value)
}

spec fn sum_series(number: Int, first: Int, last: Int, value: fn(Int, Int) -> Int) -> Int {
  decreases max(last + 1 - first, 0)

  if first > last {
    0
  } else {
    value(number, first) + sum_series(number, first + 1, last, value)
  }
}

pub fn Block.tickets(self) -> Int {
  claim result >= 1

  ((@last - @first) / @step() + 1) * (@last_series - @first_series + 1)
}

// Returns false only if none of the block's tickets matches the offer.
pub fn Block.may_match(self, offer: Offer) -> Bool {
  claim every number: Number, series: Series {
    if @has(number, series) and offer.matches(number, series) { result }
  }

  if offer.series is some(series) and not @first_series <= series <= @last_series { return false }
  match offer.numbers {
    :between(low, high) => @has_number_between(low, high)
    :either(a, b) => @has_number_between(a, a) or @has_number_between(b, b)
    :ending(digits, value) if digits <= @shared_digits => @first % ten_to(digits) == value
    :ending(_, value) => @first % @step() == value % @step()
  }
}

// Splits the block where the offers tell its tickets apart. Returns no parts if they don't, and
// then each offer matches all of the block's tickets or none of them.
//
// Endings come first, because a full match or a neighbor then falls in just one of the parts. Each
// cut is the middle one of those that are left, which keeps the splitting shallow.
pub fn Block.split(self, offers: [Offer]) -> List<Block> {
  claim if result.is_empty() {
    every offer in offers { @is_alike_for(offer) }
  }

  claim result.size <= 10
  claim every part in result { part.room_to_split() < @room_to_split() }

  if @has_longer_ending(offers) { return @split_by_next_digit() }
  if @number_cut(offers) is some(cut) { return @split_at_number(cut) }
  if @series_cut(offers) is some(cut) { return @split_at_series(cut) }
  []
}

// Every split uses some of this up, so splitting comes to an end.
pub spec fn Block.room_to_split(self) -> Int {
  (max_digits - @shared_digits) + (@last - @first) + (@last_series - @first_series)
}

pub spec fn Block.is_alike_for(self, offer: Offer) -> Bool {
  every number: Number, series: Series {
    if @has(number, series) {
      offer.matches(number, series) == offer.matches(@first, @first_series)
    }
  }
}

fn Block.split_by_next_digit(self) -> List<Block> {
  require @shared_digits < max_digits
  claim result.size == 10 or result.size < 10 and @first + result.size * @step() > @last
  claim every i, part in result {
    part.first == @first + i * @step()
      and part.first <= @last
      and part == Block { ..self, first: part.first, shared_digits: @shared_digits + 1 }
  }

  var parts = List<Block>()
  for steps in 0..10 {
    first = @first + steps * @step()
    if first > @last { break }
    parts.push(Block { ..self, first, shared_digits: @shared_digits + 1 })
  }

  parts
}

fn Block.split_at_number(self, cut: Number) -> List<Block> {
  require @first < cut <= @last

  below = Block { ..self, last: cut - 1 }
  first = @next_from(cut)
  if first <= @last { [below, Block { ..self, first }] } else { [below] }
}

fn Block.split_at_series(self, cut: Series) -> List<Block> {
  require @first_series < cut <= @last_series

  [Block { ..self, last_series: cut - 1 }, Block { ..self, first_series: cut }]
}

fn Block.has_longer_ending(self, offers: [Offer]) -> Bool {
  offers.any(offer => offer.numbers is :ending(digits, _) and digits > @shared_digits)
}

// A cut is a number that may not match as the one before it does.
fn Block.number_cut(self, offers: [Offer]) -> Int? {
  middle_cut(offers.flat_map(number_cuts), @first, @last)
}

fn Block.series_cut(self, offers: [Offer]) -> Int? {
  middle_cut(offers.flat_map(series_cuts), @first_series, @last_series)
}

fn number_cuts(offer: Offer) -> List<Int> {
  match offer.numbers {
    :between(low, high) => [low, high + 1]
    :either(a, b) => [a, a + 1, b, b + 1]
    :ending(_, _) => []
  }
}

fn series_cuts(offer: Offer) -> List<Int> {
  if offer.series is some(series) { [series, series + 1] } else { [] }
}

fn middle_cut(cuts: [Int], first: Int, last: Int) -> Int? {
  claim if result is some(cut) {
    first < cut <= last
  } else {
    every cut in cuts { not first < cut <= last }
  }

  inside = cuts.filter(cut => first < cut <= last).sorted()
  inside.get(inside.size / 2)
}

fn Block.has_number_between(self, low: Int, high: Int) -> Bool {
  low <= @last and @next_from(max(low, @first)) <= min(high, @last)
}

// Steps from `first` until it reaches or passes a number. That may be beyond `last`.
fn Block.next_from(self, number: Number) -> Int {
  require @first <= number
  claim number <= result < number + @step() and result % @step() == @first % @step()

  @first + (number - @first).ceil_div(@step()) * @step()
}
