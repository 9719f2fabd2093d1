// The sentences that a vendor hears. They have no digits, symbols or text from the plan.

import ./payout { Cents }
import ./plan { Prize }
import ./scans { Fault, SettlementRefusal, Verdict }
import ./spanish { Count, euros }
import ./tickets { Refusal, no_series }

// The first sentence is the amount, with no other number in it.
pub spec fn opens_with_amount(speech: [u8], amount_words: [u8]) -> Bool {
  speech.starts_with(amount_words + ". ") or speech.starts_with(amount_words + " en total. ")
}

pub fn amount(cents: Cents) -> Text { capitalized(euros(cents)) }

// Gives the amount, and then the prizes that make it up.
pub fn ticket(cents: Cents, paid: [Prize]) -> Text {
  claim opens_with_amount(result, amount(cents))

  match paid {
    [] => amount(cents) + ". Sin premio."
    [prize] => amount(cents) + ". Por {reason(prize)}."
    else => {
      parts = paid.map(prize => "{amount(prize.cents)} por {reason(prize)}.")
      amount(cents) + " en total. " + parts.join(" ")
    }
  }
}

// Gives a range's total, and then how many of its tickets won.
pub fn range(cents: Cents, winners: Count, tickets: Count) -> Text {
  claim opens_with_amount(result, amount(cents))

  won: Text = if winners == 0 { "ninguno" } else { spanish.number(winners) }
  amount(cents) + " en total. {count_of_tickets(tickets)}, {won} con premio."
}

// Gives the amount to hand over, and then the tickets. Those for the bank come first, so that no
// big winner walks away.
pub fn settlement(cents: Cents, verdicts: [Verdict]) -> Text {
  var for_bank = "", others = ""
  for at, verdict in verdicts {
    match verdict.outcome {
      :bank => for_bank.add(" {scan_name(at + 1)}: se cobra en el banco, {euros(verdict.cents)}.")
      :repeated => others.add(" {scan_name(at + 1)}: repetido.")
      :expired => others.add(" {scan_name(at + 1)}: premio caducado.")
      :pay => others.add(" {scan_name(at + 1)}: pagar {euros(verdict.cents)}.")
      :no_prize => {}
    }
  }

  losers = verdicts.count(verdict => verdict.outcome == :no_prize)
  if losers > 0 { others.add(" {count_of_tickets(losers)} sin premio.") }
  amount(cents) + " a pagar." + for_bank + others
}

// No refusal begins with an amount, so none can be mistaken for an answer.
pub fn refusal(why: Refusal) -> Text {
  match why {
    :not_digits => "Número no válido. Solo puede tener cifras."
    :wrong_length(1) => "Número no válido. Debe tener una cifra."
    :wrong_length(digits) => "Número no válido. Debe tener {spanish.number(digits)} cifras."
    :no_such_series(last) if last == no_series => "Serie no válida. Este sorteo no tiene series."
    :no_such_series(last) => "Serie no válida. Van de la uno a la {spanish.number(last)}."
    :backward_range => "Rango no válido. Debe ir de menor a mayor."
    :too_large => "El importe es demasiado grande para calcularlo."
  }
}

pub fn settlement_refusal(why: SettlementRefusal) -> Text {
  match why {
    :bad_today => "Fecha de hoy no válida."
    :bad_draws => "Sorteos no válidos. Cada uno debe tener su propia fecha."
    :no_scans => "No hay cupones."
    :bad_scan(bad) => "{scan_name(bad.position)}. {scan_fault(bad.fault)}"
    :too_large => refusal(:too_large)
  }
}

fn scan_fault(fault: Fault) -> Text {
  match fault {
    :bad_date => "Fecha no válida."
    :after_today => "Su fecha es posterior a hoy."
    :no_draw => "No hay sorteo de esa fecha."
    :bad_ticket(why) => refusal(why)
    :no_result_yet => "Aún no hay resultado de hoy. Guarde el cupón."
  }
}

fn scan_name(position: Count) -> Text { "Cupón {spanish.number(position)}" }

fn count_of_tickets(count: Count) -> Text {
  capitalized(spanish.counted(count, "cupón", "cupones"))
}

fn reason(prize: Prize) -> Text {
  matched: Text = match prize.rule {
    :full => "el número completo"
    :first(1) => "la primera cifra"
    :first(count) => "las {spanish.number(count)} primeras cifras"
    :last(1) => "la última cifra"
    :last(count) => "las {spanish.number(count)} últimas cifras"
    :neighbors | :wrapping_neighbors => "el número anterior o posterior"
  }

  series = if prize.needs_series { " y la serie" } else { "" }
  "{matched}{series}{which_extraction(prize.extraction)}"
}

const ordinals_from_second: [Str; 9] = [
  "segunda", "tercera", "cuarta", "quinta", "sexta", "séptima", "octava", "novena", "décima",
]

// The first drawn number is the main one, which goes without saying.
fn which_extraction(extraction: Size) -> Text {
  if extraction == 0 { return "" }
  if ordinals_from_second.get(extraction - 1) is some(ordinal) {
    return " de la {ordinal} extracción"
  }

  " de la extracción {spanish.number(extraction + 1)}"
}

// No number in Spanish begins with an accented letter.
fn capitalized(words: Str) -> Text {
  initial = words.first_bytes(1)
  "{initial.upper_ascii()}{words.trim_prefix(initial)}"
}
