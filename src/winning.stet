// Which prizes a ticket wins, which is the central rule of the lottery. Only claims use this. It's
// kept apart from the code that pays a ticket, so that one slip can't change both.

import ./draw { Draw }
import ./payout { can_combine, cents_won }
import ./plan { Prize }
import ./tickets { Ticket }

// A ticket wins each prize that it matches, unless it wins a better one that doesn't combine with
// it. The plan lists the better first: the more valuable, or of equal ones, the first written.
pub spec fn wins(draw: Draw, ticket: Ticket, id: Int) -> Bool {
  decreases max(id, 0)

  matches(draw, ticket, id) and every better in 0..id {
    if wins(draw, ticket, better) { can_combine(draw.plan.combinations, better, id) }
  }
}

// Says whether a ticket matches one of the plan's prizes, straight from the plan and the results.
pub spec fn matches(draw: Draw, ticket: Ticket, id: Int) -> Bool {
  prize = draw.plan.prizes.get(id) else return false
  drawn = draw.results.get(prize.extraction) else return false
  prize.rule.accepts(draw.plan.format.digits, drawn.number, ticket.number)
    and (not prize.needs_series or drawn.series == ticket.series)
}

// The position in the plan of each prize that a ticket wins, with the best first.
pub spec fn ids_won(draw: Draw, ticket: Ticket) -> [Int] {
  range_list(0, draw.plan.prizes.size).filter(id => wins(draw, ticket, id))
}

pub spec fn prizes_won(draw: Draw, ticket: Ticket) -> [Prize] {
  ids_won(draw, ticket).map(id => draw.plan.prizes[id])
}

// The amount is no less than any prize that the ticket matches, and is nothing if it matches none.
pub spec fn is_fair(draw: Draw, ticket: Ticket, cents: Int) -> Bool {
  (every id, prize in draw.plan.prizes {
    if matches(draw, ticket, id) { cents >= prize.cents }
  }) and (cents == 0 or any id in 0..draw.plan.prizes.size { matches(draw, ticket, id) })
}

// What a ticket wins in all, in a form that claims can add up over a range or a settlement. The
// claims of check_ticket say that this is the sum of prizes_won.
pub spec fn cents_for(draw: Draw, number: Int, series: Int) -> Int {
  cents_won(draw.offers, draw.plan.combinations, number, series)
}
