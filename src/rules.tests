// Lists the winners in a lottery of three digits.
fn winners(rule: Rule, drawn: Number) -> List<Int> {
  numbers = rule.winning_numbers(3, drawn)
  List.filled_by(1000, number => number).filter(number => numbers.has(number))
}

test "a full match is the drawn number alone" { expect winners(:full, 7) == [7] }

test "leading zeros are matched like any other digit" {
  expect winners(:first(2), 7) == [0, 1, 2, 3, 4, 5, 6, 7, 8, 9]
  expect winners(:last(2), 7) == [7, 107, 207, 307, 407, 507, 607, 707, 807, 907]
}

test "neighbors wrap around only if the rule says so" {
  expect winners(each(Rule.neighbors, Rule.wrapping_neighbors), 100) == [99, 101]
  expect winners(:neighbors, 0) == [1]
  expect winners(:neighbors, 999) == [998]
  expect winners(:wrapping_neighbors, 0) == [1, 999]
  expect winners(:wrapping_neighbors, 999) == [0, 998]
}

type ThreeDigits = Int where 0 <= it <= 999

test "digits match as they do on the printed ticket" (drawn: ThreeDigits) {
  printed = drawn.zero_pad(3)
  all = List.filled_by(1000, number => number)
  for count in 1..=3 {
    expect winners(:first(count), drawn)
      == all.filter(n => n.zero_pad(3).starts_with(printed[..count]))
    expect winners(:last(count), drawn)
      == all.filter(n => n.zero_pad(3).ends_with(printed[3 - count..]))
  }
}
