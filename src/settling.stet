// What a settlement has to give, as README.md describes it. Only claims use this. It's kept apart
// from the code that judges scans, so that one slip can't change both.

import ./dates { Date, read_date, read_scan_date }
import ./draw { Draw }
import ./scans { BadScan, Coupon, Fault, Scan, SettlementRefusal, Verdict }
import ./winning

pub spec fn have_own_dates(draws: [Draw]) -> Bool {
  every j in 0..draws.size {
    draws[j].date is not none and every i in 0..j { draws[i].date != draws[j].date }
  }
}

// Only the day counts, and not how it's written.
pub spec fn coupon_of(scan: Scan) -> Coupon {
  Coupon { date: read_scan_date(scan.date), number: scan.number, series: scan.series }
}

pub spec fn coupons_of(scans: [Scan]) -> [Coupon] { scans.map(scan => coupon_of(scan)) }

pub spec fn is_for(coupon: Coupon, draw: Draw) -> Bool {
  draw.date is not none and coupon.date == draw.date
}

// This is the amount that checking the ticket gives.
pub spec fn cents_won(coupon: Coupon, draw: Draw) -> Int {
  winning.cents_for(draw, value_of_digits(coupon.number, 10), coupon.series)
}

pub spec fn is_good(coupon: Coupon, today: Date, draws: [Draw]) -> Bool {
  coupon.date is some(date) and date <= today and any draw in draws {
    is_for(coupon, draw)
      and draw.plan.format.has_number(coupon.number)
      and draw.plan.format.has_series(coupon.series)
      and cents_won(coupon, draw) <= Int.max_value()
  }
}

pub spec fn are_good(scans: [Scan], today: Date, draws: [Draw]) -> Bool {
  every scan in scans { is_good(coupon_of(scan), today, draws) }
}

// The fault is the first that fits the coupon.
pub spec fn has_fault(coupon: Coupon, fault: Fault, today: Date, draws: [Draw]) -> Bool {
  date = coupon.date else return fault is :bad_date
  if date > today { return fault is :after_today }
  if not draws.any(draw => is_for(coupon, draw)) {
    return if date == today { fault is :no_result_yet } else { fault is :no_draw }
  }

  :bad_ticket(why) = fault else return false
  every draw in draws {
    if is_for(coupon, draw) {
      if draw.plan.format.read_ticket(coupon.number, coupon.series) fails reason {
        why == reason
      } else {
        why is :too_large and cents_won(coupon, draw) > Int.max_value()
      }
    }
  }
}

pub spec fn is_earliest(bad: BadScan, today: Date, draws: [Draw], scans: [Scan]) -> Bool {
  1 <= bad.position <= scans.size
    and has_fault(coupon_of(scans[bad.position - 1]), bad.fault, today, draws)
    and every at in 0..bad.position - 1 { is_good(coupon_of(scans[at]), today, draws) }
}

pub spec fn is_first_reason(
  why: SettlementRefusal,
  today: [u8],
  draws: [Draw],
  scans: [Scan],
) -> Bool {
  date = read_date(today) else return why is :bad_today
  if not have_own_dates(draws) { return why is :bad_draws }
  if scans.size == 0 { return why is :no_scans }
  if are_good(scans, date, draws) { return why is :too_large }
  why is :bad_scan(bad) and is_earliest(bad, date, draws, scans)
}

pub spec fn has_expired(draw: Draw, today: Date) -> Bool {
  draw.date is some(date)
    and draw.plan.expires is some(days)
    and today.day_number() > date.day_number() + days
}

pub spec fn is_over_limit(coupon: Coupon, draw: Draw) -> Bool {
  draw.plan.limit is some(limit) and cents_won(coupon, draw) > limit
}

// The verdict has the first outcome that fits a coupon that isn't repeated.
pub spec fn fits(verdict: Verdict, coupon: Coupon, today: Date, draw: Draw) -> Bool {
  verdict.cents == cents_won(coupon, draw) and match verdict.outcome {
    :repeated => false
    :no_prize => verdict.cents == 0
    :expired => verdict.cents > 0 and has_expired(draw, today)
    :bank => verdict.cents > 0 and not has_expired(draw, today) and is_over_limit(coupon, draw)
    :pay => verdict.cents > 0 and not has_expired(draw, today) and not is_over_limit(coupon, draw)
  }
}

pub spec fn are_right(verdicts: [Verdict], today: Date, draws: [Draw], scans: [Scan]) -> Bool {
  verdicts.size == scans.size and every at, scan in scans {
    coupon = coupon_of(scan)
    if coupons_of(scans[..at]).has(coupon) {
      verdicts[at].outcome is :repeated and verdicts[at].cents == 0
    } else {
      every draw in draws {
        if is_for(coupon, draw) { fits(verdicts[at], coupon, today, draw) }
      }
    }
  }
}

// The winnings of the different tickets that are unexpired and within their limits.
pub spec fn cents_owed(today: Date, draws: [Draw], scans: [Scan]) -> Int {
  different(coupons_of(scans)).sum(coupon => owed_for(coupon, today, draws))
}

pub spec fn owed_for(coupon: Coupon, today: Date, draws: [Draw]) -> Int {
  draw = draws.first_where(one => is_for(coupon, one)) else return 0
  if has_expired(draw, today) or is_over_limit(coupon, draw) { 0 } else { cents_won(coupon, draw) }
}

pub spec fn different(coupons: [Coupon]) -> [Coupon] {
  claim every coupon: Coupon {
    result.count_of(coupon) == if coupons.has(coupon) { 1 } else { 0 }
  }

  last = coupons.last() else return []
  earlier = coupons[..coupons.size - 1]
  if earlier.has(last) { different(earlier) } else { different(earlier) + [last] }
}
