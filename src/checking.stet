// Checks one ticket against a draw, and finds the prizes that it's paid.

part proofs/checking

import ./draw { Draw }
import ./payout { Offer, chosen, matched, paid_offers }
import ./plan { Prize }
import ./tickets { Ticket, ten_to }
import ./winning

pub fn paid_to(draw: Draw, ticket: Ticket) -> List<Offer> {
  proved require ticket.number < ten_to(draw.plan.format.digits)
  claim winning.is_fair(draw, ticket, result.sum(offer => offer.cents))
  claim result.map(offer => Int(offer.prize)) == winning.ids_won(draw, ticket)

  proof offers_paid_are_prizes_won(draw, ticket, draw.offers.size)
  prove every id, offer in draw.offers {
    offer.matches(ticket.number, ticket.series) == winning.matches(draw, ticket, id)
  }

  paid_offers(draw.offers, draw.plan.combinations, ticket)
}

pub fn prizes_of(draw: Draw, offers: [Offer]) -> List<Prize> {
  proved require every offer in offers { draw.offers.has(offer) }
  claim result.sum(prize => prize.cents) == offers.sum(offer => offer.cents)

  offers.map(offer => draw.plan.prizes[offer.prize])
}
