// Checks lottery tickets against a prize plan and a draw, and words the answer to be read aloud.
//
// Text comes in as bytes, and numbers as plain integers, so that a garbled scan is an ordinary
// failure. A stricter type would stop the caller's process.
//
// A call's claims are at its top. Those about several calls are in src/proofs/lottery.stet.

must not panic

part src/proofs/lottery

import ./src/blocks { Block, sum_over }
import ./src/checking
import ./src/counting
import ./src/dates { Date, read_date, read_scan_date }
import ./src/draw { Draw, Drawn, are_complete, every_line_is_needed }
import ./src/grammar
import ./src/lines { Mistake, read_lines }
import ./src/payout { Cents, total_cents }
import ./src/plan { Plan }
import ./src/scans { DatedTicket, Scan, SettlementRefusal, Verdict, cents_to_pay, judge_all }
import ./src/settling
import ./src/speech
import ./src/tickets { Refusal }
import ./src/winning

// Pass this as the series when the plan has none.
export const no_series = tickets.no_series

// A prize that's paid, by its name in the plan.
pub data Award { name: Text, cents: Cents }

pub data Winnings {
  cents: Cents,
  // The most valuable is first.
  awards: List<Award>,
  // What to read aloud, in Spanish and UTF-8.
  speech: Text,
}

// Every number from the first to the last, in every series from the first to the last. Both ends
// are included, and the numbers are as they're printed.
pub data TicketRange { first_number: [u8], last_number: [u8], first_series: Int, last_series: Int }

pub data Total {
  cents: Cents,
  tickets: Int,
  // How many of the tickets won something.
  winners: Int,
  // What to read aloud, in Spanish and UTF-8.
  speech: Text,
}

pub data Settlement {
  // What to hand over.
  cents: Cents,
  // There's one for each scan, in the same order.
  verdicts: List<Verdict>,
  // What to read aloud, in Spanish and UTF-8.
  speech: Text,
}

// Compiles a prize plan from its text. The plan doesn't refer to the text afterward.
export fn compile_plan(text: [u8]) -> Plan fails Mistake {
  // The plan is just what the text says.
  claim if succeeds {
    read_lines(text) returns written and grammar.gives_plan(written, result)
  }

  // A text that says what some plan holds is never refused.
  claim every plan: Plan {
    if read_lines(text) returns written and grammar.gives_plan(written, plan) { succeeds }
  }

  claim terminates

  Plan.compile(text)
}

// Reads a draw's results from their text. The draw doesn't refer to the plan or the text afterward.
export fn read_draw(plan: Plan, text: [u8]) -> Draw fails Mistake {
  // The draw has the plan's prizes, and the date, numbers and series that the text gives. The text
  // gives the plan's name, or none if the plan has none.
  claim if succeeds {
    identical(result.plan, plan)
      and read_lines(text) returns written
      and grammar.gives_results(written, result.results, plan)
      and grammar.gives_date(written, result.date)
      and grammar.gives_name(written, plan.name)
  }

  // A text that gives all that the plan needs is never refused.
  claim every results: List<Drawn>, date: Date? {
    if read_lines(text) returns written
        and grammar.gives_results(written, results, plan)
        and are_complete(results, plan)
        and grammar.gives_date(written, date)
        and grammar.gives_name(written, plan.name) {
      succeeds
    }
  }

  claim terminates

  Draw.read(plan, text)
}

// Works out what a ticket won, whatever the limit or date. Pass its number as it's printed, with
// any leading zeros.
export fn check_ticket(draw: Draw, number: [u8], series: Int) -> Winnings fails Refusal {
  spec format = draw.plan.format
  spec owed = winning.cents_for(draw, value_of_digits(number, 10), series)

  // Every ticket that exists gets an answer, if its amount fits, and the awards add up to it.
  claim succeeds
    == (format.has_number(number) and format.has_series(series) and owed <= Int.max_value())
  claim if succeeds {
    result.cents == owed and result.awards.sum(award => award.cents) == owed
  }

  // The reason for a refusal is true.
  claim if fails why {
    format.is_true_reason(why, number, series) or why is :too_large and owed > Int.max_value()
  }

  // The awards are exactly the prizes that the ticket wins, and those are the ones that are spoken.
  claim if succeeds {
    won = winning.prizes_won(draw, format.read_ticket(number, series))
    result.awards.size == won.size
      and (every at, award in result.awards {
        award.name == won[at].name and award.cents == won[at].cents
      })
      and result.speech == speech.ticket(result.cents, won)
  }

  // A customer never gets less than a prize that they match, or anything if they match none.
  claim if succeeds {
    winning.is_fair(draw, format.read_ticket(number, series), result.cents)
  }

  // The amount is spoken first.
  claim if succeeds {
    speech.opens_with_amount(result.speech, speech.amount(result.cents))
  }

  claim terminates

  ticket = draw.plan.format.read_ticket(number, series)
  paid = checking.paid_to(draw, ticket)
  cents = total_cents(paid) else fail :too_large
  prizes = checking.prizes_of(draw, paid)
  prove prizes == winning.prizes_won(draw, ticket)
  Winnings {
    cents,
    awards: prizes.map(prize => Award { name: prize.name, cents: prize.cents }),
    speech: speech.ticket(cents, prizes),
  }
}

// Adds up what a range of tickets won, by counting them and not by checking each.
export fn total_range(draw: Draw, range: TicketRange) -> Total fails Refusal {
  spec format = draw.plan.format
  spec low = value_of_digits(range.first_number, 10)
  spec high = value_of_digits(range.last_number, 10)
  spec owed = sum_over(low, high, range.first_series, range.last_series, (number, series) => {
    winning.cents_for(draw, number, series)
  })

  // The total is the sum of what check_ticket gives for each ticket.
  claim if succeeds { result.cents == owed }

  // Each ticket is counted once, and as a winner if check_ticket gives it anything.
  claim if succeeds {
    result.tickets == (high - low + 1) * (range.last_series - range.first_series + 1)
  }

  claim if succeeds {
    result.winners
      == sum_over(low, high, range.first_series, range.last_series, (number, series) => {
        if winning.cents_for(draw, number, series) > 0 { 1 } else { 0 }
      })
  }

  // Those are the counts that are spoken.
  claim if succeeds {
    result.speech == speech.range(result.cents, result.winners, result.tickets)
  }

  // Every range of tickets that exist gets an answer, if its amount fits.
  claim succeeds
    == (format.has_number(range.first_number)
      and format.has_number(range.last_number)
      and format.has_series(range.first_series)
      and format.has_series(range.last_series)
      and low <= high
      and range.first_series <= range.last_series
      and owed <= Int.max_value())

  // The reason for a refusal is true.
  claim if fails why {
    format.is_true_reason(why, range.first_number, range.first_series)
      or format.is_true_reason(why, range.last_number, range.last_series)
      or why is :backward_range and (low > high or range.first_series > range.last_series)
      or why is :too_large and owed > Int.max_value()
  }

  // The amount is spoken first.
  claim if succeeds {
    speech.opens_with_amount(result.speech, speech.amount(result.cents))
  }

  claim terminates

  first = draw.plan.format.read_ticket(range.first_number, range.first_series)
  last = draw.plan.format.read_ticket(range.last_number, range.last_series)
  if first.number > last.number or first.series > last.series { fail :backward_range }

  block = Block {
    first: first.number,
    last: last.number,
    shared_digits: 0,
    first_series: first.series,
    last_series: last.series,
  }

  spec combinations = draw.plan.combinations
  proof counting.measure_of_whole_range(:cents, draw.offers, combinations, block, (n, s) => {
    winning.cents_for(draw, n, s)
  })

  proof counting.measure_of_whole_range(:winners, draw.offers, combinations, block, (n, s) => {
    if winning.cents_for(draw, n, s) > 0 { 1 } else { 0 }
  })

  tally = counting.tally(draw.offers, draw.plan.combinations, block) else fail :too_large
  Total {
    cents: tally.cents,
    tickets: block.tickets(),
    winners: tally.winners,
    speech: speech.range(tally.cents, tally.winners, block.tickets()),
  }
}

// Works out what to hand over for a customer's tickets. Each draw needs a date of its own, and they
// may have different plans. Write today's date as 2027-01-04.
export fn settle(today: [u8], draws: [Draw], scans: [Scan]) -> Settlement fails SettlementRefusal {
  // Each scan gets the first outcome that fits, by its own day's draw.
  claim if succeeds {
    read_date(today) is some(date) and settling.are_right(result.verdicts, date, draws, scans)
  }

  // The amount is the winnings of the different tickets that are unexpired and within their limits.
  claim if succeeds {
    read_date(today) is some(date) and result.cents == settling.cents_owed(date, draws, scans)
  }

  // Good scans are always settled, if the amount fits.
  claim succeeds
    == (read_date(today) is some(date)
      and settling.have_own_dates(draws)
      and scans.size > 0
      and settling.are_good(scans, date, draws)
      and settling.cents_owed(date, draws, scans) <= Int.max_value())

  // A refusal gives the first reason that fits.
  claim if fails why { settling.is_first_reason(why, today, draws, scans) }

  // A ticket is only told that there's no draw if its day is past, so never while it may still win.
  claim if fails why and why is :bad_scan(bad) and bad.fault is :no_draw {
    read_scan_date(scans[bad.position - 1].date) is some(day)
      and read_date(today) is some(date)
      and day < date
  }

  // The amount is spoken first, and the rest is worded from the same verdicts.
  claim if succeeds {
    result.speech.starts_with(speech.amount(result.cents) + " a pagar.")
      and result.speech == speech.settlement(result.cents, result.verdicts)
  }

  claim terminates

  date = read_date(today) else fail :bad_today
  verdicts = judge_all(date, draws, scans)
  cents = cents_to_pay(verdicts) else fail :too_large
  Settlement { cents, verdicts, speech: speech.settlement(cents, verdicts) }
}

// Returns what to read aloud for a refusal, in Spanish and UTF-8.
export fn refusal_speech(refusal: Refusal) -> Text { speech.refusal(refusal) }

// Returns what to read aloud for a refused settlement, in Spanish and UTF-8.
export fn settlement_refusal_speech(refusal: SettlementRefusal) -> Text {
  speech.settlement_refusal(refusal)
}
