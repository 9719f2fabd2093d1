// Totals a range of tickets by counting. The range is split into blocks whose tickets all match the
// same prizes. One ticket of each block is checked, and its winnings are multiplied by the count.
// So the work depends on the plan, and not on how many tickets there are.

part proofs/counting

import ./blocks { Block }
import ./payout { Cents, Combination, Offer, cents_won, matched, paid_offers, total_cents }
import ./tickets { Number, Series, Ticket }

pub data Tally { cents: Cents, winners: Int } where 0 <= winners <= cents

// What a tally adds up for each ticket: its cents, or one if it wins any.
pub spec type Measure = cents | winners

pub spec fn Measure.of_ticket(
  self,
  offers: [Offer],
  combinations: [Combination],
  number: Int,
  series: Int,
) -> Int {
  cents = cents_won(offers, combinations, number, series)
  match self {
    :cents => cents
    :winners => if cents > 0 { 1 } else { 0 }
  }
}

spec fn Measure.of_block(self, offers: [Offer], combinations: [Combination], block: Block) -> Int {
  block.sum((number, series) => @of_ticket(offers, combinations, number, series))
}

pub spec fn is_exact(
  tally: Tally?,
  offers: [Offer],
  combinations: [Combination],
  block: Block,
) -> Bool {
  cents = Measure.cents.of_block(offers, combinations, block)
  found = tally else return cents > Int.max_value()
  found.cents == cents and found.winners == Measure.winners.of_block(offers, combinations, block)
}

// Returns none if the total doesn't fit in an Int.
pub fn tally(offers: [Offer], combinations: [Combination], block: Block) -> Tally? {
  decreases block.room_to_split()
  claim terminates
  claim is_exact(result, offers, combinations, block)

  candidates = offers.filter(offer => block.may_match(offer))
  proof candidates_are_enough(:cents, offers, candidates, combinations, block)
  proof candidates_are_enough(:winners, offers, candidates, combinations, block)
  parts = block.split(candidates)
  if parts.is_empty() { return tally_alike(candidates, combinations, block) }

  proof parts_add_up(:cents, candidates, combinations, block, parts)
  proof parts_add_up(:winners, candidates, combinations, block, parts)
  var sum = Tally { cents: 0, winners: 0 }
  for at, part in parts {
    invariant sum.cents
      == parts[..at].sum(done => Measure.cents.of_block(candidates, combinations, done))
    invariant sum.winners
      == parts[..at].sum(done => Measure.winners.of_block(candidates, combinations, done))

    more = try tally(candidates, combinations, part)
    sum = Tally {
      cents: try sum.cents.checked_add(more.cents),
      winners: sum.winners + more.winners,
    }
  }

  sum
}

fn tally_alike(offers: [Offer], combinations: [Combination], block: Block) -> Tally? {
  proved require every offer in offers { block.is_alike_for(offer) }
  claim is_exact(result, offers, combinations, block)

  // One ticket stands for the whole block, both in its cents and in whether it wins.
  proof alike_tickets_multiply(:cents, offers, combinations, block)
  proof alike_tickets_multiply(:winners, offers, combinations, block)
  sample = Ticket { number: block.first, series: block.first_series }
  cents = try total_cents(paid_offers(offers, combinations, sample))
  Tally {
    cents: try cents.checked_mul(block.tickets()),
    winners: if cents > 0 { block.tickets() } else { 0 },
  }
}
