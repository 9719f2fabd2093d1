// Totals a range of tickets by counting. The range is split into blocks whose tickets all match the
// same prizes. One ticket of each block is checked, and its winnings are multiplied by the count.
// So the work depends on the plan, and not on how many tickets there are.

part proofs/counting

import ./blocks { Block }
import ./payout { Cents, Combination, Offer, cents_won, matched, paid_offers, total_cents }
import ./tickets { Number, Series, Ticket }

pub data Tally { cents: Cents, winners: Int } where 0 <= winners <= cents

// A block that's still to be counted, with the offers that its tickets may match.
data Piece { block: Block, offers: List<Offer> }

// What a tally adds up for each ticket: its cents, or one if it wins any.
pub spec type Measure = cents | winners

pub spec fn Measure.of_ticket(
  self,
  offers: [Offer],
  combinations: [Combination],
  number: Int,
  series: Int,
) -> Int {
  cents = cents_won(offers, combinations, number, series)
  match self {
    :cents => cents
    :winners => if cents > 0 { 1 } else { 0 }
  }
}

spec fn Measure.of_block(self, offers: [Offer], combinations: [Combination], block: Block) -> Int {
  block.sum((number, series) => @of_ticket(offers, combinations, number, series))
}

spec fn Measure.of_pieces(self, combinations: [Combination], pieces: [Piece]) -> Int {
  pieces.sum(piece => @of_block(piece.offers, combinations, piece.block))
}

pub spec fn is_exact(
  tally: Tally?,
  offers: [Offer],
  combinations: [Combination],
  block: Block,
) -> Bool {
  cents = Measure.cents.of_block(offers, combinations, block)
  found = tally else return cents > Int.max_value()
  found.cents == cents and found.winners == Measure.winners.of_block(offers, combinations, block)
}

// Returns none if the total doesn't fit in an Int.
pub fn tally(offers: [Offer], combinations: [Combination], block: Block) -> Tally? {
  claim terminates
  claim is_exact(result, offers, combinations, block)

  var sum = Tally { cents: 0, winners: 0 }
  var pending = pieces_of([block], offers)
  while pending.pop() is some(piece) {
    decreases most_steps_for(pending)
    invariant sum.cents + Measure.cents.of_pieces(combinations, pending)
      == Measure.cents.of_block(offers, combinations, block)
    invariant sum.winners + Measure.winners.of_pieces(combinations, pending)
      == Measure.winners.of_block(offers, combinations, block)

    parts = piece.block.split(piece.offers)
    if parts.is_empty() {
      // What's left can't bring a total that's too large back down.
      proof pieces_are_not_negative(:cents, combinations, pending)
      more = try tally_alike(piece.offers, combinations, piece.block)
      sum = Tally {
        cents: try sum.cents.checked_add(more.cents),
        winners: sum.winners + more.winners,
      }
    } else {
      smaller = pieces_of(parts, piece.offers)
      proof parts_add_up(:cents, piece.offers, combinations, piece.block, parts)
      proof parts_add_up(:winners, piece.offers, combinations, piece.block, parts)
      proof pieces_keep_measure(:cents, piece.offers, combinations, parts, smaller)
      proof pieces_keep_measure(:winners, piece.offers, combinations, parts, smaller)
      proof splitting_saves_a_step(piece.block.room_to_split(), smaller)
      pending.append(smaller)
    }
  }

  sum
}

spec fn are_pieces_of(pieces: [Piece], parts: [Block], offers: [Offer]) -> Bool {
  pieces.size == parts.size and every at, piece in pieces {
    piece.block == parts[at]
      and piece.offers == offers.filter(offer => piece.block.may_match(offer))
  }
}

fn pieces_of(parts: [Block], offers: [Offer]) -> List<Piece> {
  claim are_pieces_of(result, parts, offers)

  parts.map(block => Piece { block, offers: offers.filter(offer => block.may_match(offer)) })
}

fn tally_alike(offers: [Offer], combinations: [Combination], block: Block) -> Tally? {
  proved require every offer in offers { block.is_alike_for(offer) }
  claim is_exact(result, offers, combinations, block)

  // One ticket stands for the whole block, both in its cents and in whether it wins.
  proof alike_tickets_multiply(:cents, offers, combinations, block)
  proof alike_tickets_multiply(:winners, offers, combinations, block)
  sample = Ticket { number: block.first, series: block.first_series }
  cents = try total_cents(paid_offers(offers, combinations, sample))
  Tally {
    cents: try cents.checked_mul(block.tickets()),
    winners: if cents > 0 { block.tickets() } else { 0 },
  }
}
