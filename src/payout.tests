const ticket = Ticket { number: 7, series: 3 }

// Makes offers that the ticket matches.
fn offers_of(amounts: [Cents]) -> List<Offer> {
  List.filled_by(amounts.size, prize => {
    Offer { prize, cents: amounts[prize], numbers: :between(7, 7), series: none }
  })
}

// Combines three prizes as one line with these sides would.
fn combine(left: [PrizeId], right: [PrizeId]) -> List<Combination> {
  var combinations =
    List.filled(3, Combination { with_all: false, left_in: Set(), right_in: Set() })
  for prize in left { combinations[prize].left_in.add(0) }
  for prize in right { combinations[prize].right_in.add(0) }
  combinations
}

fn paid_prizes(amounts: [Cents], combinations: [Combination]) -> List<PrizeId> {
  paid_offers(offers_of(amounts), combinations, ticket).map(offer => offer.prize)
}

test "of prizes that don't combine, only the most valuable is paid" {
  expect paid_prizes([900, 500, 100], []) == [0]
  expect paid_prizes([], []) == []
}

test "a combination holds in both directions" {
  expect paid_prizes([900, 500], combine([0], [1])) == [0, 1]
  expect paid_prizes([900, 500], combine([1], [0])) == [0, 1]
}

test "two prizes that each combine with a third needn't combine with each other" {
  expect paid_prizes([900, 500, 100], combine([0], [1, 2])) == [0, 1]
}

test "a prize that's lost doesn't displace another" {
  expect paid_prizes([900, 500, 100], combine([0], [2])) == [0, 2]
}

test "the most valuable prize is paid even if two others add up to more" {
  expect paid_prizes([1000, 600, 600], combine([1], [2])) == [0]
}

test "a series bonus needs both the number and the series" {
  bonus = Offer { prize: 0, cents: 100, numbers: :between(7, 7), series: 3 }
  expect bonus.matches(7, 3) and not bonus.matches(7, 4) and not bonus.matches(8, 3)
}

test "a sum is exact or refused" {
  expect total_cents(offers_of([Int.max_value() - 1, 1])) == Int.max_value()
  expect total_cents(offers_of([Int.max_value(), 1])) is none
}
