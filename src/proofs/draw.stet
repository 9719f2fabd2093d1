// Why going down a draw's offers pays exactly the prizes that the plan says a ticket wins, and
// why a draw can't lose a line.

part of draw

proof fn offers_paid_are_prizes_won(draw: Draw, ticket: Ticket, count: Size) {
  require count <= draw.offers.size, ticket.number < ten_to(draw.plan.format.digits)
  decreases count

  spec paid =
    chosen(matched(draw.offers[..count], ticket.number, ticket.series), draw.plan.combinations)
  claim paid.map(offer => Int(offer.prize))
    == range_list(0, count).filter(id => draw.wins(ticket, id))

  if count > 0 {
    id = count - 1
    offers_paid_are_prizes_won(draw, ticket, id)
    offers_follow_the_plan(draw, ticket, id)
    offer = draw.offers[id]
    before = matched(draw.offers[..id], ticket.number, ticket.series)
    earlier = chosen(before, draw.plan.combinations)
    won = range_list(0, id).filter(other => draw.wins(ticket, other))
    prove draw.offers[..count] == draw.offers[..id] + [offer]
    prove matched(draw.offers[..count], ticket.number, ticket.series)
      == if draw.matches(ticket, id) { before + [offer] } else { before }
    prove every better in earlier { won.has(better.prize) }
    prove every better in 0..id {
      if draw.wins(ticket, better) { won.has(better) }
    }

    prove every better in won {
      any kept in earlier { kept.prize == better }
    }

    prove paid == if draw.wins(ticket, id) { earlier + [offer] } else { earlier }
    prove range_list(0, count) == range_list(0, id) + [id]
  }
}

// Only the date and the plan's name are optional, and a cut can't make `end` out of those lines.
pub proof fn every_line_is_needed(left: Draw, whole: Draw, kept: [Line], written: [Line]) {
  require kept.is_prefix_of(written), identical(left.plan, whole.plan)
  require are_written_in(left.results, left.plan, kept)
  require are_written_in(whole.results, whole.plan, written)
  require if kept.size < written.size { written[kept.size].keyword is not "date" | "plan" }
  claim kept == written

  if kept.size < written.size {
    lost = written[kept.size].keyword

    // What's kept gives that number too, so the whole would give it twice.
    prove written.count(line => line.keyword == lost) >= 2
  }
}
