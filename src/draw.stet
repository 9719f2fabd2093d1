// Reads a draw's results from their text. README.md describes the lines.

part proofs/draw

import ./dates { Date, read_date }
import ./grammar
import ./lines { Line, Mistake, missing_line, only_line, read_lines }
import ./payout { Offer, is_most_valuable_first }
import ./plan { Plan, reserved_names }
import ./tickets { Format, Number, Series, no_series, ten_to }

// One number that was drawn. Its series may be left out if no prize needs it.
pub data Drawn { number: Number, series: Series? }

// One draw's results, with its own copy of the plan.
pub type Draw {
  pub readonly plan: Plan,
  // Only a settlement needs this.
  pub readonly date: Date?,
  pub readonly results: List<Drawn>,
  // There's one for each of the plan's prizes.
  pub readonly offers: List<Offer>,
}
  claim are_complete(@results, @plan)
  claim @offers.size == @plan.prizes.size
  claim every id in 0..@offers.size { @offers[id] == offer_for(@plan, @results, id) }
  claim is_most_valuable_first(@offers)

pub spec fn are_complete(results: [Drawn], plan: Plan) -> Bool {
  results.size == plan.extractions.size
    and (every drawn in results { drawn.number < ten_to(plan.format.digits) })
    and every prize in plan.prizes {
      if prize.needs_series { results[prize.extraction].series is not none }
    }
}

pub fn Draw.read(plan: Plan, text: [u8]) -> Draw fails Mistake {
  Draw.from_lines(plan, read_lines(text))
}

fn Draw.from_lines(plan: Plan, all_lines: [Line]) -> Draw {
  proved require every line in all_lines { line.keyword != "end" }
  claim if succeeds { identical(result.plan, plan) }
  claim if succeeds { grammar.gives_results(all_lines, result.results, plan) }
  claim if succeeds { grammar.gives_date(all_lines, result.date) }
  claim if succeeds { grammar.gives_name(all_lines, plan.name) }
  claim every results: List<Drawn>, date: Date? {
    if grammar.gives_results(all_lines, results, plan)
        and are_complete(results, plan)
        and grammar.gives_date(all_lines, date)
        and grammar.gives_name(all_lines, plan.name) {
      succeeds
    }
  }

  // Under the wrong plan, any other mistake would only mislead.
  check_plan_name(all_lines, plan)
  for line in all_lines {
    if not reserved_names.has(line.keyword) and not plan.extractions.has(line.keyword) {
      fail line.mistake("'{line.keyword}' isn't a drawn number")
    }
  }

  date = read_date_line(all_lines)
  var results = List<Drawn>()
  for extraction, name in plan.extractions {
    invariant results.size == extraction

    line = only_line(all_lines, name) else fail missing_line(name)
    drawn = read_drawn(line, plan.format)
    if drawn.series is none
        and plan.prizes.any(prize => prize.extraction == extraction and prize.needs_series) {
      fail line.mistake("a prize needs the series of '{name}'")
    }

    results.push(drawn)
  }

  offers = List.filled_by(plan.prizes.size, id => offer_for(plan, results, id))
  Draw { plan, date, results, offers }
}

// Refuses a draw that's for another plan.
fn check_plan_name(all_lines: [Line], plan: Plan) {
  claim succeeds == grammar.gives_name(all_lines, plan.name)

  line = only_line(all_lines, "plan") else {
    wanted = plan.name else return
    fail Mistake { line: 0, message: "there's no 'plan' line, but the plan is named '{wanted}'" }
  }

  name = line.only_argument("NAME")
  wanted = plan.name else fail line.mistake("this draw is for '{name}', but the plan has no name")
  if name != wanted {
    fail line.mistake("this draw is for '{name}', but the plan is named '{wanted}'")
  }
}

fn read_date_line(all_lines: [Line]) -> Date? {
  claim if succeeds { grammar.gives_date(all_lines, result) }
  claim every date: Date? {
    if grammar.gives_date(all_lines, date) { succeeds }
  }

  line = try only_line(all_lines, "date")
  word = line.only_argument("YYYY-MM-DD")
  date = read_date(word)
    else fail line.mistake("expected a real day from 2000-01-01 to 9999-12-31, not '{word}'")
  date
}

fn read_drawn(line: Line, format: Format) -> Drawn {
  claim if succeeds { result.number < ten_to(format.digits) }
  claim if succeeds { grammar.spells_drawn(line.arguments, result, format) }
  claim every drawn: Drawn {
    if grammar.spells_drawn(line.arguments, drawn, format) { succeeds and result == drawn }
  }

  if line.arguments is not [_] | [_, "series", _] {
    fail line.mistake("expected '{line.keyword} NUMBER [series SERIES]'")
  }

  number = format.read_number(line.arguments[0]) catch _ {
    fail line.mistake("expected a number of {format.digits} digits, not '{line.arguments[0]}'")
  }

  word = line.arguments.get(2) else return Drawn { number, series: none }
  if format.last_series == no_series { fail line.mistake("the plan has no series") }
  Drawn { number, series: line.read_count(word, format.last_series) }
}

fn offer_for(plan: Plan, results: [Drawn], id: Size) -> Offer {
  proved require id < plan.prizes.size, are_complete(results, plan)

  prize = plan.prizes[id]
  drawn = results[prize.extraction]
  Offer {
    prize: id,
    cents: prize.cents,
    numbers: prize.rule.winning_numbers(plan.format.digits, drawn.number),
    series: if prize.needs_series { drawn.series } else { none },
  }
}
