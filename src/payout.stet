// Which of the prizes that a ticket matches are paid, and what they add up to.

import ./rules { Numbers }
import ./tickets { Series, Ticket }

pub type Cents = Int where 0 <= it

// A prize's position in its plan.
pub type PrizeId = Size

// A prize after the draw, when it's known which tickets match it.
pub data Offer {
  prize: PrizeId,
  cents: Cents,
  numbers: Numbers,
  // This is none if every series matches.
  series: Series?,
}

// Each prize on one side combines with each prize on the other.
pub data Combination { left: Set<PrizeId>, right: Set<PrizeId> }

pub fn Offer.matches(self, number: Int, series: Int) -> Bool {
  @numbers.has(number) and (@series is none or @series is some(drawn) and drawn == series)
}

pub fn can_combine(combinations: [Combination], a: PrizeId, b: PrizeId) -> Bool {
  a != b and combinations.any(sides => {
    sides.left.has(a) and sides.right.has(b) or sides.left.has(b) and sides.right.has(a)
  })
}

pub spec fn is_most_valuable_first(offers: [Offer]) -> Bool {
  every j in 0..offers.size {
    every i in 0..j { offers[i].cents >= offers[j].cents }
  }
}

// Goes down the offers from the most valuable, and pays each one that the ticket matches unless it
// can't be combined with one that's already paid.
pub fn paid_offers(offers: [Offer], combinations: [Combination], ticket: Ticket) -> List<Offer> {
  // A ticket is paid only for prizes that it matches.
  claim every paid in result {
    offers.has(paid) and paid.matches(ticket.number, ticket.series)
  }

  // Prizes are paid together only if they combine, which no prize does with itself.
  claim every j in 0..result.size {
    every i in 0..j { can_combine(combinations, result[i].prize, result[j].prize) }
  }

  // A prize is lost only to one that it can't be combined with, and that's worth at least as much.
  claim if is_most_valuable_first(offers) {
    every offer in offers {
      if offer.matches(ticket.number, ticket.series) and not result.has(offer) {
        any paid in result {
          paid.cents >= offer.cents and not can_combine(combinations, paid.prize, offer.prize)
        }
      }
    }
  }

  var kept = List<Offer>()
  for offer in offers {
    if offer.matches(ticket.number, ticket.series)
        and kept.all(paid => can_combine(combinations, paid.prize, offer.prize)) {
      kept.push(offer)
    }
  }

  kept
}

// Returns none if the sum doesn't fit in an Int.
pub fn total_cents(offers: [Offer]) -> Cents? {
  spec exact = offers.sum(offer => offer.cents)
  claim if result is some(cents) { cents == exact } else { exact > Int.max_value() }

  var total: Cents = 0
  for offer in offers { total = try total.checked_add(offer.cents) }
  total
}
