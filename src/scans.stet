// Judges the tickets that a customer brings, each by its own day's draw.

import time

import ./checking
import ./dates { Date, read_scan_date }
import ./draw { Draw }
import ./payout { Cents, total_cents }
import ./plan { Plan }
import ./settling
import ./tickets { Refusal }

// A ticket as it was scanned or keyed in. The date is written as 2027-01-04, or day first as
// 04/01/2027 or 4/1/2027, and the number as it's printed.
pub data Scan { date: [u8], number: [u8], series: Int }

// The ticket that a scan stands for, before its day's draw has been found. Unlike a Ticket, it has
// a date, which is none if it can't be read, and its number and series haven't been checked. A
// number has only one spelling, so two of these are equal just when they're the same ticket.
pub data DatedTicket { date: Date?, number: [u8], series: Int }

// A scan gets the first of these that fits.
pub type Outcome =
  // An earlier scan has the same date, number and series.
  | repeated
  | no_prize
  | expired
  // Its prizes together exceed the limit, so none of it is handed over.
  | bank
  | pay

pub data Verdict {
  outcome: Outcome,
  // What the ticket won, whether or not it's handed over. This is 0 if the scan is repeated.
  cents: Cents,
}

// Why a scan can't be judged. Its date is checked first, then that its day has a draw, and then its
// number and series. That isn't the order of these cases, since their positions are their numbers
// in C. A new case goes last, as no_result_yet did, so that the others keep theirs.
pub type Fault =
  | bad_date
  | after_today
  // Its day is past, and has no draw. Today's ticket gets no_result_yet instead.
  | no_draw
  // It holds the refusal that checking the ticket in its day's draw gives.
  | bad_ticket(Refusal)
  // Its day is today, and has no draw yet, so the ticket may still win.
  | no_result_yet

pub data BadScan {
  // Scans count from 1.
  position: Size,
  fault: Fault,
}

// Why a whole settlement is refused. It gets the first of these that fits.
pub type SettlementRefusal =
  | bad_today
  // A draw has no date, or two share one.
  | bad_draws
  | no_scans
  // It holds the earliest.
  | bad_scan(BadScan)
  // The amount to hand over is more cents than 64 bits can hold.
  | too_large

// Returns a verdict for each scan, in order.
pub fn judge_all(today: Date, draws: [Draw], scans: [Scan]) -> List<Verdict>
    fails SettlementRefusal {
  claim succeeds
    == (settling.have_own_dates(draws)
      and scans.size > 0
      and settling.are_good(scans, today, draws))
  claim if fails why {
    if not settling.have_own_dates(draws) {
      why is :bad_draws
    } else if scans.size == 0 {
      why is :no_scans
    } else {
      why is :bad_scan(bad) and settling.is_earliest(bad, today, draws, scans)
    }
  }

  claim if succeeds { settling.are_right(result, today, draws, scans) }
  claim if succeeds {
    sum_to_pay(result) == settling.cents_owed(today, draws, scans)
  }

  positions = positions_by_date(draws) else fail :bad_draws
  if scans.is_empty() { fail :no_scans }

  var seen = Set<DatedTicket>(), verdicts = List<Verdict>()
  for at, scan in scans {
    invariant every other: DatedTicket {
      seen.has(other) == settling.tickets_of(scans[..at]).has(other)
    }

    invariant settling.are_right(verdicts, today, draws, scans[..at])
    invariant sum_to_pay(verdicts) == settling.cents_owed(today, draws, scans[..at])

    dated = DatedTicket {
      date: read_scan_date(scan.date),
      number: scan.number,
      series: scan.series,
    }

    verdict = judge(today, draws, positions, dated) catch fault {
      fail :bad_scan(BadScan { position: at + 1, fault })
    }

    verdicts.push(if seen.add(dated) { verdict } else { Verdict { outcome: :repeated, cents: 0 } })
  }

  verdicts
}

// Returns none if a draw has no date, or two share one.
fn positions_by_date(draws: [Draw]) -> Map<Date, Size>? {
  claim (result is not none) == settling.have_own_dates(draws)
  claim if result is some(found) { are_positions_of(found, draws) }

  var positions = Map<Date, Size>()
  for at, draw in draws {
    date = try draw.date
    if positions.has(date) { return none }
    positions[date] = at
  }

  positions
}

spec fn are_positions_of(positions: Map<Date, Size>, draws: [Draw]) -> Bool {
  (every date, at in positions { at < draws.size and draws[at].date == date })
    and every at, draw in draws { draw.date is some(date) and positions.get(date) == at }
}

// Judges a ticket as if it were the only one.
fn judge(today: Date, draws: [Draw], positions: Map<Date, Size>, dated: DatedTicket) -> Verdict
    fails Fault {
  proved require are_positions_of(positions, draws)
  claim succeeds == settling.is_good(dated, today, draws)
  claim if fails fault { settling.has_fault(dated, fault, today, draws) }
  claim every draw in draws {
    if succeeds and settling.is_for(dated, draw) { settling.fits(result, dated, today, draw) }
  }

  claim if succeeds { result.to_pay() == settling.owed_for(dated, today, draws) }

  date = dated.date else fail :bad_date
  age = time.days_between(date, today)
  if age < 0 { fail :after_today }

  at = positions.get(date) else fail if age == 0 { :no_result_yet } else { :no_draw }
  draw = draws[at]
  ticket = draw.plan.format.read_ticket(dated.number, dated.series) catch why {
    fail :bad_ticket(why)
  }

  cents = total_cents(checking.paid_to(draw, ticket)) else fail :bad_ticket(:too_large)
  Verdict { outcome: outcome_of(draw.plan, age, cents), cents }
}

// The age is the count of days since the draw.
fn outcome_of(plan: Plan, age: Int, cents: Cents) -> Outcome {
  if cents == 0 { return :no_prize }
  if plan.expires is some(days) and age > days { return :expired }
  if plan.limit is some(limit) and cents > limit { return :bank }
  :pay
}

spec fn Verdict.to_pay(self) -> Int {
  if @outcome is :pay { @cents } else { 0 }
}

spec fn sum_to_pay(verdicts: [Verdict]) -> Int { verdicts.sum(verdict => verdict.to_pay()) }

// Returns none if the sum doesn't fit in an Int.
pub fn cents_to_pay(verdicts: [Verdict]) -> Cents? {
  claim if result is some(cents) {
    cents == sum_to_pay(verdicts)
  } else {
    sum_to_pay(verdicts) > Int.max_value()
  }

  var total: Cents = 0
  for verdict in verdicts {
    if verdict.outcome == :pay { total = try total.checked_add(verdict.cents) }
  }

  total
}
