// Why going down a draw's offers pays exactly the prizes that the plan says a ticket wins.

part of checking

// Each offer is worth what the plan says, and goes to exactly the tickets that match its prize.
pub proof fn offers_follow_the_plan(draw: Draw, ticket: Ticket, id: Size) {
  require id < draw.offers.size, ticket.number < ten_to(draw.plan.format.digits)
  claim draw.offers[id].prize == id and draw.offers[id].cents == draw.plan.prizes[id].cents
  claim draw.offers[id].matches(ticket.number, ticket.series) == winning.matches(draw, ticket, id)
}

proof fn offers_paid_are_prizes_won(draw: Draw, ticket: Ticket, count: Size) {
  require count <= draw.offers.size, ticket.number < ten_to(draw.plan.format.digits)
  decreases count

  spec paid =
    chosen(matched(draw.offers[..count], ticket.number, ticket.series), draw.plan.combinations)
  claim paid.map(offer => Int(offer.prize))
    == range_list(0, count).filter(id => winning.wins(draw, ticket, id))

  if count > 0 {
    id = count - 1
    offers_paid_are_prizes_won(draw, ticket, id)
    offers_follow_the_plan(draw, ticket, id)
    offer = draw.offers[id]
    before = matched(draw.offers[..id], ticket.number, ticket.series)
    earlier = chosen(before, draw.plan.combinations)
    won = range_list(0, id).filter(other => winning.wins(draw, ticket, other))
    prove draw.offers[..count] == draw.offers[..id] + [offer]
    prove matched(draw.offers[..count], ticket.number, ticket.series)
      == if winning.matches(draw, ticket, id) { before + [offer] } else { before }
    prove every better in earlier { won.has(better.prize) }
    prove every better in 0..id {
      if winning.wins(draw, ticket, better) { won.has(better) }
    }

    prove every better in won {
      any kept in earlier { kept.prize == better }
    }

    prove paid == if winning.wins(draw, ticket, id) { earlier + [offer] } else { earlier }
    prove range_list(0, count) == range_list(0, id) + [id]
  }
}
