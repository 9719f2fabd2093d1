// What a settlement has to give, as README.md describes it. Only claims use this. It's kept apart
// from the code that judges scans, so that one slip can't change both.

import ./dates { Date, read_date }
import ./draw { Draw }
import ./scans { BadScan, Fault, Scan, SettlementRefusal, Verdict }

pub spec fn have_own_dates(draws: [Draw]) -> Bool {
  every j in 0..draws.size {
    draws[j].date is not none and every i in 0..j { draws[i].date != draws[j].date }
  }
}

pub spec fn is_for(scan: Scan, draw: Draw) -> Bool {
  draw.date is not none and read_date(scan.date) == draw.date
}

// This is the amount that checking the ticket gives.
pub spec fn cents_won(scan: Scan, draw: Draw) -> Int {
  draw.cents_for(value_of_digits(scan.number, 10), scan.series)
}

pub spec fn is_good(scan: Scan, today: Date, draws: [Draw]) -> Bool {
  read_date(scan.date) is some(date) and date <= today and any draw in draws {
    is_for(scan, draw)
      and draw.plan.format.has_number(scan.number)
      and draw.plan.format.has_series(scan.series)
      and cents_won(scan, draw) <= Int.max_value()
  }
}

// The fault is the first that fits the scan.
pub spec fn has_fault(scan: Scan, fault: Fault, today: Date, draws: [Draw]) -> Bool {
  date = read_date(scan.date) else return fault is :bad_date
  if date > today { return fault is :after_today }
  if not draws.any(draw => is_for(scan, draw)) { return fault is :no_draw }
  :bad_ticket(why) = fault else return false
  every draw in draws {
    if is_for(scan, draw) {
      if draw.plan.format.read_ticket(scan.number, scan.series) fails reason {
        why == reason
      } else {
        why is :too_large and cents_won(scan, draw) > Int.max_value()
      }
    }
  }
}

pub spec fn is_earliest(bad: BadScan, today: Date, draws: [Draw], scans: [Scan]) -> Bool {
  1 <= bad.position <= scans.size
    and has_fault(scans[bad.position - 1], bad.fault, today, draws)
    and every at in 0..bad.position - 1 { is_good(scans[at], today, draws) }
}

pub spec fn is_first_reason(
  why: SettlementRefusal,
  today: [u8],
  draws: [Draw],
  scans: [Scan],
) -> Bool {
  date = read_date(today) else return why is :bad_today
  if not have_own_dates(draws) { return why is :bad_draws }
  if scans.size == 0 { return why is :no_scans }
  if scans.all(scan => is_good(scan, date, draws)) { return why is :too_large }
  why is :bad_scan(bad) and is_earliest(bad, date, draws, scans)
}

pub spec fn has_expired(draw: Draw, today: Date) -> Bool {
  draw.date is some(date)
    and draw.plan.expires is some(days)
    and today.day_number() > date.day_number() + days
}

pub spec fn is_over_limit(scan: Scan, draw: Draw) -> Bool {
  draw.plan.limit is some(limit) and cents_won(scan, draw) > limit
}

// The verdict has the first outcome that fits a scan that isn't repeated.
pub spec fn fits(verdict: Verdict, scan: Scan, today: Date, draw: Draw) -> Bool {
  verdict.cents == cents_won(scan, draw) and match verdict.outcome {
    :repeated => false
    :no_prize => verdict.cents == 0
    :expired => verdict.cents > 0 and has_expired(draw, today)
    :bank => verdict.cents > 0 and not has_expired(draw, today) and is_over_limit(scan, draw)
    :pay => verdict.cents > 0 and not has_expired(draw, today) and not is_over_limit(scan, draw)
  }
}

pub spec fn are_right(verdicts: [Verdict], today: Date, draws: [Draw], scans: [Scan]) -> Bool {
  verdicts.size == scans.size and every at, scan in scans {
    if scans[..at].has(scan) {
      verdicts[at].outcome is :repeated and verdicts[at].cents == 0
    } else {
      every draw in draws {
        if is_for(scan, draw) { fits(verdicts[at], scan, today, draw) }
      }
    }
  }
}

// The winnings of the different tickets that are unexpired and within their limits.
pub spec fn cents_owed(today: Date, draws: [Draw], scans: [Scan]) -> Int {
  different(scans).sum(scan => owed_for(scan, today, draws))
}

pub spec fn owed_for(scan: Scan, today: Date, draws: [Draw]) -> Int {
  draw = draws.first_where(one => is_for(scan, one)) else return 0
  if has_expired(draw, today) or is_over_limit(scan, draw) { 0 } else { cents_won(scan, draw) }
}

pub spec fn different(scans: [Scan]) -> [Scan] {
  claim every scan: Scan {
    result.count_of(scan) == if scans.has(scan) { 1 } else { 0 }
  }

  last = scans.last() else return []
  earlier = scans[..scans.size - 1]
  if earlier.has(last) { different(earlier) } else { different(earlier) + [last] }
}
