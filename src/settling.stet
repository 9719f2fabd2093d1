// What a settlement has to give, as README.md describes it. Only claims use this. It's kept apart
// from the code that judges scans, so that one slip can't change both.

import ./dates { Date, read_date, read_scan_date }
import ./draw { Draw }
import ./scans { BadScan, DatedTicket, Fault, Scan, SettlementRefusal, Verdict }
import ./winning

pub spec fn have_own_dates(draws: [Draw]) -> Bool {
  every j in 0..draws.size {
    draws[j].date is not none and every i in 0..j { draws[i].date != draws[j].date }
  }
}

// Only the day counts, and not how it's written.
pub spec fn ticket_of(scan: Scan) -> DatedTicket {
  DatedTicket { date: read_scan_date(scan.date), number: scan.number, series: scan.series }
}

pub spec fn tickets_of(scans: [Scan]) -> [DatedTicket] { scans.map(scan => ticket_of(scan)) }

pub spec fn is_for(ticket: DatedTicket, draw: Draw) -> Bool {
  draw.date is not none and ticket.date == draw.date
}

// This is the amount that checking the ticket gives.
pub spec fn cents_won(ticket: DatedTicket, draw: Draw) -> Int {
  winning.cents_for(draw, value_of_digits(ticket.number, 10), ticket.series)
}

pub spec fn is_good(ticket: DatedTicket, today: Date, draws: [Draw]) -> Bool {
  ticket.date is some(date) and date <= today and any draw in draws {
    is_for(ticket, draw)
      and draw.plan.format.has_number(ticket.number)
      and draw.plan.format.has_series(ticket.series)
      and cents_won(ticket, draw) <= Int.max_value()
  }
}

pub spec fn are_good(scans: [Scan], today: Date, draws: [Draw]) -> Bool {
  every scan in scans { is_good(ticket_of(scan), today, draws) }
}

// The fault is the first that fits the ticket.
pub spec fn has_fault(ticket: DatedTicket, fault: Fault, today: Date, draws: [Draw]) -> Bool {
  date = ticket.date else return fault is :bad_date
  if date > today { return fault is :after_today }
  if not draws.any(draw => is_for(ticket, draw)) {
    return if date == today { fault is :no_result_yet } else { fault is :no_draw }
  }

  :bad_ticket(why) = fault else return false
  every draw in draws {
    if is_for(ticket, draw) {
      if draw.plan.format.read_ticket(ticket.number, ticket.series) fails reason {
        why == reason
      } else {
        why is :too_large and cents_won(ticket, draw) > Int.max_value()
      }
    }
  }
}

pub spec fn is_earliest(bad: BadScan, today: Date, draws: [Draw], scans: [Scan]) -> Bool {
  1 <= bad.position <= scans.size
    and has_fault(ticket_of(scans[bad.position - 1]), bad.fault, today, draws)
    and every at in 0..bad.position - 1 { is_good(ticket_of(scans[at]), today, draws) }
}

pub spec fn is_first_reason(
  why: SettlementRefusal,
  today: [u8],
  draws: [Draw],
  scans: [Scan],
) -> Bool {
  date = read_date(today) else return why is :bad_today
  if not have_own_dates(draws) { return why is :bad_draws }
  if scans.size == 0 { return why is :no_scans }
  if are_good(scans, date, draws) { return why is :too_large }
  why is :bad_scan(bad) and is_earliest(bad, date, draws, scans)
}

pub spec fn has_expired(draw: Draw, today: Date) -> Bool {
  draw.date is some(date)
    and draw.plan.expires is some(days)
    and today.day_number() > date.day_number() + days
}

pub spec fn is_over_limit(ticket: DatedTicket, draw: Draw) -> Bool {
  draw.plan.limit is some(limit) and cents_won(ticket, draw) > limit
}

// The verdict has the first outcome that fits a ticket that isn't repeated.
pub spec fn fits(verdict: Verdict, ticket: DatedTicket, today: Date, draw: Draw) -> Bool {
  verdict.cents == cents_won(ticket, draw) and match verdict.outcome {
    :repeated => false
    :no_prize => verdict.cents == 0
    :expired => verdict.cents > 0 and has_expired(draw, today)
    :bank => verdict.cents > 0 and not has_expired(draw, today) and is_over_limit(ticket, draw)
    :pay => verdict.cents > 0 and not has_expired(draw, today) and not is_over_limit(ticket, draw)
  }
}

pub spec fn are_right(verdicts: [Verdict], today: Date, draws: [Draw], scans: [Scan]) -> Bool {
  verdicts.size == scans.size and every at, scan in scans {
    ticket = ticket_of(scan)
    if tickets_of(scans[..at]).has(ticket) {
      verdicts[at].outcome is :repeated and verdicts[at].cents == 0
    } else {
      every draw in draws {
        if is_for(ticket, draw) { fits(verdicts[at], ticket, today, draw) }
      }
    }
  }
}

// The winnings of the different tickets that are unexpired and within their limits.
pub spec fn cents_owed(today: Date, draws: [Draw], scans: [Scan]) -> Int {
  different(tickets_of(scans)).sum(ticket => owed_for(ticket, today, draws))
}

pub spec fn owed_for(ticket: DatedTicket, today: Date, draws: [Draw]) -> Int {
  draw = draws.first_where(one => is_for(ticket, one)) else return 0
  if has_expired(draw, today) or is_over_limit(ticket, draw) { 0 } else { cents_won(ticket, draw) }
}

pub spec fn different(tickets: [DatedTicket]) -> [DatedTicket] {
  claim every ticket: DatedTicket {
    result.count_of(ticket) == if tickets.has(ticket) { 1 } else { 0 }
  }

  last = tickets.last() else return []
  earlier = tickets[..tickets.size - 1]
  if earlier.has(last) { different(earlier) } else { different(earlier) + [last] }
}
