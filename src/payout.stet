// Which of the prizes that a ticket matches are paid, and what they add up to.

import ./rules { Numbers }
import ./tickets { Series, Ticket, max_digits, max_series }

pub type Cents = Int where 0 <= it

// A prize's position in its plan.
pub type PrizeId = Size

// A prize after the draw, when it's known which tickets match it.
pub data Offer {
  prize: PrizeId,
  cents: Cents,
  numbers: Numbers,
  // This is none if every series matches.
  series: Series?,
}

// How one prize combines with the others. This doesn't list them, since those lists together could
// be the square of the plan's size.
pub data Combination {
  with_all: Bool,
  // The positions of the `combine` lines that name the prize on each side. A group is both sides.
  left_in: Set<Size>,
  right_in: Set<Size>,
}

pub fn Offer.matches(self, number: Int, series: Int) -> Bool {
  @numbers.has(number) and (@series is none or @series is some(drawn) and drawn == series)
}

// The combinations are in the order of their prizes.
pub fn can_combine(combinations: [Combination], a: PrizeId, b: PrizeId) -> Bool {
  a != b
    and combinations.get(a) is some(one)
    and combinations.get(b) is some(other)
    and (one.is_put_with(other) or other.is_put_with(one))
}

fn Combination.is_put_with(self, other: Combination) -> Bool {
  @with_all or @left_in.has_any(other.right_in)
}

pub spec fn is_most_valuable_first(offers: [Offer]) -> Bool {
  every j in 0..offers.size {
    every i in 0..j { offers[i].cents >= offers[j].cents }
  }
}

// Goes down the offers from the most valuable, and pays each one that the ticket matches unless it
// can't be combined with one that's already paid.
pub fn paid_offers(offers: [Offer], combinations: [Combination], ticket: Ticket) -> List<Offer> {
  // A ticket is paid only for prizes that it matches.
  claim every paid in result {
    offers.has(paid) and paid.matches(ticket.number, ticket.series)
  }

  // Prizes are paid together only if they combine, which no prize does with itself.
  claim every j in 0..result.size {
    every i in 0..j { can_combine(combinations, result[i].prize, result[j].prize) }
  }

  // A prize is lost only to one that it can't be combined with, and that's worth at least as much.
  claim if is_most_valuable_first(offers) {
    every offer in offers {
      if offer.matches(ticket.number, ticket.series) and not result.has(offer) {
        any paid in result {
          paid.cents >= offer.cents and not can_combine(combinations, paid.prize, offer.prize)
        }
      }
    }
  }

  claim result == chosen(matched(offers, ticket.number, ticket.series), combinations)

  var kept = List<Offer>()
  for offer in offers {
    if offer.matches(ticket.number, ticket.series)
        and kept.all(paid => can_combine(combinations, paid.prize, offer.prize)) {
      kept.push(offer)
    }
  }

  kept
}

// What a ticket is paid in all. Claims can add this up over any number of tickets.
pub spec fn cents_won(
  offers: [Offer],
  combinations: [Combination],
  number: Int,
  series: Int,
) -> Int {
  claim result >= 0

  chosen(matched(offers, number, series), combinations).sum(offer => offer.cents)
}

pub spec fn matched(offers: [Offer], number: Int, series: Int) -> [Offer] {
  if not (0 <= number < pow10(max_digits) and 0 <= series <= max_series) { return [] }
  offers.filter(offer => offer.matches(number, series))
}

pub spec fn chosen(offers: [Offer], combinations: [Combination]) -> [Offer] {
  last = offers.last() else return []
  earlier = chosen(offers[..offers.size - 1], combinations)
  combines = every paid in earlier { can_combine(combinations, paid.prize, last.prize) }
  if combines { earlier + [last] } else { earlier }
}

// Returns none if the sum doesn't fit in an Int.
pub fn total_cents(offers: [Offer]) -> Cents? {
  spec exact = offers.sum(offer => offer.cents)
  claim if result is some(cents) { cents == exact } else { exact > Int.max_value() }

  var total: Cents = 0
  for offer in offers { total = try total.checked_add(offer.cents) }
  total
}
