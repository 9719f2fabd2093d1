// Rules that compare several of the library's calls. README.md relies on these as it does on the
// claims of each call.

part of lottery

// A draw is only accepted if its text has just the `plan` lines that its plan's text has.
pub proof fn plans_are_never_mixed_up(plan_text: [u8], draw_text: [u8], words: List<Text>) {
  claim if compile_plan(plan_text) returns plan and read_draw(plan, draw_text) succeeds {
    read_lines(plan_text) returns in_plan
      and read_lines(draw_text) returns in_draw
      and (any line in in_plan { line.keyword == "plan" and line.arguments == words })
        == (any line in in_draw { line.keyword == "plan" and line.arguments == words })
  }

  if compile_plan(plan_text) returns plan
      and read_draw(plan, draw_text) succeeds
      and read_lines(plan_text) returns in_plan
      and read_lines(draw_text) returns in_draw {
    grammar.plan_line_is_the_name(in_plan, plan.name, words)
    grammar.plan_line_is_the_name(in_draw, plan.name, words)
  }
}

// Wherever a plan is cut short, what's left is refused or is the same plan.
pub proof fn cutting_never_changes_a_plan(text: [u8], size: Size) {
  require size <= text.size

  claim if compile_plan(text) returns whole and compile_plan(text[..size]) returns left {
    identical(left, whole)
  }

  // No line of a plan begins with a word that could be cut down to `end`.
  lines.cutting_leaves_whole_lines(text, size)
  if compile_plan(text) succeeds
      and read_lines(text) returns written
      and read_lines(text[..size]) returns kept {
    prove kept.size == written.size
  }
}

// Wherever a draw is cut short, what's left is refused or is the same draw.
pub proof fn cutting_never_changes_a_draw(plan: Plan, text: [u8], size: Size) {
  require size <= text.size

  claim if read_draw(plan, text) returns whole and read_draw(plan, text[..size]) returns left {
    identical(left, whole)
  }

  // A drawn number's name could be cut down to `end`, but then that number is missing.
  lines.cutting_leaves_whole_lines(text, size)
  if read_draw(plan, text) returns whole
      and read_draw(plan, text[..size]) returns left
      and read_lines(text) returns written
      and read_lines(text[..size]) returns kept {
    every_line_is_needed(left, whole, kept, written)
  }
}

// No order of the scans, no way of writing their dates, and no scanning a ticket again, changes
// what's handed over or whether the settlement is refused.
pub proof fn order_never_changes_the_amount(
  today: [u8],
  draws: [Draw],
  one: [Scan],
  other: [Scan],
) {
  require every ticket: DatedTicket {
    settling.tickets_of(one).has(ticket) == settling.tickets_of(other).has(ticket)
  }

  claim if settle(today, draws, one) returns settled {
    settle(today, draws, other) returns again and again.cents == settled.cents
  }

  if read_date(today) is some(date) {
    prove settling.are_good(one, date, draws) == settling.are_good(other, date, draws)
    permutation_sum(
      settling.different(settling.tickets_of(one)),
      settling.different(settling.tickets_of(other)),
      ticket => settling.owed_for(ticket, date, draws),
    )
  }
}

// A scan that isn't repeated wins what checking it in its day's draw gives. It's said to have no
// prize only if that check succeeds and finds none, and it's refused just as that check is.
pub proof fn settling_agrees_with_checking(
  today: [u8],
  draws: [Draw],
  scans: [Scan],
  at: Size,
  day: Size,
) {
  require at < scans.size,
    day < draws.size,
    settling.is_for(settling.ticket_of(scans[at]), draws[day])

  spec scan = scans[at]
  spec draw = draws[day]
  claim if settle(today, draws, scans) returns settled {
    verdict = settled.verdicts[at]
    check_ticket(draw, scan.number, scan.series) returns won
      and (verdict.outcome is :repeated or verdict.cents == won.cents)
      and if verdict.outcome is :no_prize { won.awards.size == 0 }
  }

  claim if settle(today, draws, scans) fails why
      and why is :bad_scan(bad)
      and bad.position == at + 1
      and bad.fault is :bad_ticket(refusal) {
    check_ticket(draw, scan.number, scan.series) fails same and same == refusal
  }

  if settle(today, draws, scans) returns settled
      and read_date(today) is some(date)
      and check_ticket(draw, scan.number, scan.series) returns won {
    verdict = settled.verdicts[at]
    ticket = settling.ticket_of(scan)
    prove won.cents == settling.cents_won(ticket, draw)
    prove verdict.outcome is :repeated or settling.fits(verdict, ticket, date, draw)
    prove every award in won.awards { award.cents >= 1 }
    prove won.cents >= won.awards.size
  }
}

// No second way of writing a date gets a ticket paid twice.
pub proof fn no_ticket_is_paid_twice(
  today: [u8],
  draws: [Draw],
  scans: [Scan],
  first: Size,
  second: Size,
) {
  require first < second < scans.size
  require read_scan_date(scans[first].date) == read_scan_date(scans[second].date)
  require scans[first].number == scans[second].number, scans[first].series == scans[second].series

  claim if settle(today, draws, scans) returns settled {
    settled.verdicts[second].outcome is :repeated
  }
}
