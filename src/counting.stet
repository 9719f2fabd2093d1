// Totals a range of tickets by counting. The range is split into blocks whose tickets all match the
// same prizes. One ticket of each block is checked, and its winnings are multiplied by the count.
// So the work depends on the plan, and not on how many tickets there are.

import ./blocks { Block }
import ./payout { Cents, Combination, Offer, paid_offers, total_cents }
import ./tickets { Ticket }

pub data Tally { cents: Cents, winners: Int }

// Returns none if the total doesn't fit in an Int.
pub fn tally(offers: [Offer], combinations: [Combination], block: Block) -> Tally? {
  candidates = offers.filter(offer => block.may_match(offer))
  parts = block.split(candidates)
  if parts.is_empty() { return tally_alike(candidates, combinations, block) }

  var sum = Tally { cents: 0, winners: 0 }
  for part in parts {
    more = try tally(candidates, combinations, part)
    sum = Tally {
      cents: try sum.cents.checked_add(more.cents),
      winners: sum.winners + more.winners,
    }
  }

  sum
}

fn tally_alike(offers: [Offer], combinations: [Combination], block: Block) -> Tally? {
  sample = Ticket { number: block.first, series: block.first_series }
  cents = try total_cents(paid_offers(offers, combinations, sample))
  Tally {
    cents: try cents.checked_mul(block.tickets()),
    winners: if cents > 0 { block.tickets() } else { 0 },
  }
}
