// Lemmas about sums over a block's tickets.

part of blocks

// Splitting a block neither loses a ticket nor counts one twice.
pub proof fn split_keeps_sum(block: Block, offers: [Offer], value: fn(Int, Int) -> Int) {
  claim if block.split(offers) returns parts and not parts.is_empty() {
    parts.sum(part => part.sum(value)) == block.sum(value)
  }

  if block.has_longer_ending(offers) {
    digit_split_keeps_sum(block, value)
  } else if block.number_cut(offers) is some(cut) {
    number_split_keeps_sum(block, cut, value)
  } else if block.series_cut(offers) is some(cut) {
    series_split_keeps_sum(block, cut, value)
  }
}

proof fn digit_split_keeps_sum(block: Block, value: fn(Int, Int) -> Int) {
  require block.shared_digits < max_digits
  claim block.split_by_next_digit().sum(part => part.sum(value)) == block.sum(value)

  parts = block.split_by_next_digit()
  finer = Block { ..block, shared_digits: block.shared_digits + 1 }
  ten_runs_cover(block, finer, block.first, value)
  later_runs_are_empty(finer, block.first, block.step(), parts.size, 10, value)
}

// Adds up several runs of a finer block's numbers, each of which starts a step after the last.
spec fn sum_runs(finer: Block, from: Int, step: Int, runs: Int, value: fn(Int, Int) -> Int) -> Int {
  if runs <= 0 { return 0 }
  sum_runs(finer, from, step, runs - 1, value) + sum_from(finer, from + (runs - 1) * step, value)
}

// Starting the runs a step later drops the first of them, and adds one after the last.
proof fn runs_shift(finer: Block, from: Int, step: Int, runs: Int, value: fn(Int, Int) -> Int) {
  require runs >= 0
  claim sum_runs(finer, from, step, runs, value) + sum_from(finer, from + runs * step, value)
    == sum_from(finer, from, value) + sum_runs(finer, from + step, step, runs, value)

  if runs > 0 { runs_shift(finer, from, step, runs - 1, value) }
}

// Ten runs, each of every tenth number, have all of the block's numbers between them.
proof fn ten_runs_cover(block: Block, finer: Block, from: Int, value: fn(Int, Int) -> Int) {
  require block.shared_digits < max_digits
  require finer == Block { ..block, shared_digits: block.shared_digits + 1 }
  decreases max(block.last + 1 - from, 0)
  claim sum_runs(finer, from, block.step(), 10, value) == sum_from(block, from, value)

  prove finer.step() == 10 * block.step()

  if from <= block.last {
    ten_runs_cover(block, finer, from + block.step(), value)
    runs_shift(finer, from, block.step(), 10, value)
  }
}

proof fn later_runs_are_empty(
  finer: Block,
  from: Int,
  step: Int,
  runs: Int,
  more: Int,
  value: fn(Int, Int) -> Int,
) {
  require step >= 1, 0 <= runs <= more, runs == more or from + runs * step > finer.last
  claim sum_runs(finer, from, step, more, value) == sum_runs(finer, from, step, runs, value)

  if more > runs {
    later_runs_are_empty(finer, from, step, runs, more - 1, value)
  }
}

proof fn number_split_keeps_sum(block: Block, cut: Number, value: fn(Int, Int) -> Int) {
  require block.first < cut <= block.last
  claim block.split_at_number(cut).sum(part => part.sum(value)) == block.sum(value)

  next = block.next_from(cut)
  sum_resumes(block, cut, next, block.first, value)
}

// The numbers below a cut end just before `next`, where the rest begin.
proof fn sum_resumes(block: Block, cut: Number, next: Int, from: Int, value: fn(Int, Int) -> Int) {
  require block.first < cut <= block.last, cut <= next < cut + block.step()
  require 0 <= from <= next, from % block.step() == next % block.step()
  decreases next - from
  claim sum_from(block, from, value)
    == sum_from(Block { ..block, last: cut - 1 }, from, value) + sum_from(block, next, value)

  if from < next { sum_resumes(block, cut, next, from + block.step(), value) }
}

proof fn series_split_keeps_sum(block: Block, cut: Series, value: fn(Int, Int) -> Int) {
  require block.first_series < cut <= block.last_series
  claim block.split_at_series(cut).sum(part => part.sum(value)) == block.sum(value)

  series_add_up(block, cut, block.first, value)
}

proof fn series_add_up(block: Block, cut: Series, from: Int, value: fn(Int, Int) -> Int) {
  require block.first_series < cut <= block.last_series
  claim sum_from(block, from, value)
    == sum_from(Block { ..block, last_series: cut - 1 }, from, value)
      + sum_from(Block { ..block, first_series: cut }, from, value)
}

// If each ticket's value is at most its limit, the sum is at most the sum of the limits.
pub proof fn sum_is_limited(block: Block, value: fn(Int, Int) -> Int, limit: fn(Int, Int) -> Int) {
  require every number: Number, series: Series {
    if block.has(number, series) { value(number, series) <= limit(number, series) }
  }

  claim block.sum(value) <= block.sum(limit)

  rest_is_limited(block, block.first, value, limit)
}

pub proof fn sums_are_equal(block: Block, one: fn(Int, Int) -> Int, other: fn(Int, Int) -> Int) {
  require every number: Number, series: Series {
    if block.has(number, series) { one(number, series) == other(number, series) }
  }

  claim block.sum(one) == block.sum(other)

  sum_is_limited(block, one, other)
  sum_is_limited(block, other, one)
}

proof fn rest_is_limited(
  block: Block,
  from: Int,
  value: fn(Int, Int) -> Int,
  limit: fn(Int, Int) -> Int,
) {
  require from >= block.first, from % block.step() == block.first % block.step()
  require every number: Number, series: Series {
    if block.has(number, series) { value(number, series) <= limit(number, series) }
  }

  claim sum_from(block, from, value) <= sum_from(block, from, limit)
}

// If the tickets all have one value, their sum is a product.
pub proof fn sum_of_alike(block: Block, value: fn(Int, Int) -> Int, each: Int) {
  require every number: Number, series: Series {
    if block.has(number, series) { value(number, series) == each }
  }

  claim block.sum(value) == each * block.tickets()

  numbers = (block.last - block.first) / block.step() + 1
  rest_of_alike(block, block.first, numbers, value, each)
}

proof fn rest_of_alike(
  block: Block,
  from: Int,
  numbers: Int,
  value: fn(Int, Int) -> Int,
  each: Int,
) {
  require from >= block.first, from % block.step() == block.first % block.step()
  require numbers >= 0, block.last < from + numbers * block.step() <= block.last + block.step()
  require every number: Number, series: Series {
    if block.has(number, series) { value(number, series) == each }
  }

  decreases numbers
  claim sum_from(block, from, value)
    == numbers * (each * (block.last_series - block.first_series + 1))

  if numbers > 0 {
    series_of_alike(from, block.first_series, block.last_series, value, each)
    rest_of_alike(block, from + block.step(), numbers - 1, value, each)
  }
}

proof fn series_of_alike(
  number: Int,
  first: Int,
  last: Int,
  value: fn(Int, Int) -> Int,
  each: Int,
) {
  require first <= last + 1, every series in first..=last { value(number, series) == each }
  claim sum_series(number, first, last, value) == each * (last - first + 1)
}

// A block with no shared digits has every number from its first to its last.
pub proof fn sum_of_whole_range(block: Block, value: fn(Int, Int) -> Int) {
  require block.shared_digits == 0
  claim block.sum(value)
    == sum_over(block.first, block.last, block.first_series, block.last_series, value)

  rest_of_whole_range(block, block.first, value)
}

proof fn rest_of_whole_range(block: Block, from: Int, value: fn(Int, Int) -> Int) {
  require block.shared_digits == 0
  decreases max(block.last + 1 - from, 0)
  claim sum_from(block, from, value)
    == sum_over(from, block.last, block.first_series, block.last_series, value)

  if from <= block.last {
    series_as_list(from, block.first_series, block.last_series, value)
    rest_of_whole_range(block, from + 1, value)
  }
}

proof fn series_as_list(number: Int, first: Int, last: Int, value: fn(Int, Int) -> Int) {
  decreases max(last + 1 - first, 0)
  claim sum_series(number, first, last, value)
    == range_list(first, last + 1).sum(series => value(number, series))

  if first <= last { series_as_list(number, first + 1, last, value) }
}
