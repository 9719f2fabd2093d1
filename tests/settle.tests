// Settles customers' tickets under the example plan, which has `limit 250` and `expires 30`.

import /lottery { Settlement, settle, settlement_refusal_speech }
import /src/draw { Draw }
import /src/scans { BadScan, Scan }
import ./helpers { draw_of, monday, scan_of, tuesday, week_plan }

const friday = "2027-01-08"
const keep_it = "Aún no hay resultado de hoy. Guarde el cupón."

fn both_draws() -> List<Draw> { [draw_of(week_plan, monday), draw_of(week_plan, tuesday)] }

fn mon(number: Str, series: Int) -> Scan { scan_of("2027-01-04", number, series) }

fn tue(number: Str, series: Int) -> Scan { scan_of("2027-01-05", number, series) }

fn won(settled: Settlement) -> List<Int> { settled.verdicts.map(verdict => verdict.cents) }

fn refusal_heard(today: Str, draws: [Draw], scans: [Scan]) -> Text {
  _ = settle(today, draws, scans) catch why { return settlement_refusal_speech(why) }
  "settled"
}

// ---- Several days and plans ----

test "tickets of different days are added up" {
  scans = [mon("55521", 3), mon("55555", 3), tue("55521", 3), tue("12345", 1)]
  settled = settle(friday, both_draws(), scans)
  expect settled.cents == 1350 and won(settled) == [600, 0, 600, 150]
  expect settled.speech
    == "Trece euros con cincuenta céntimos a pagar. Cupón uno: pagar seis euros. "
      + "Cupón tres: pagar seis euros. Cupón cuatro: pagar un euro con cincuenta céntimos. "
      + "Un cupón sin premio."
}

test "draws may have different plans, and come in any order" {
  other = draw_of("digits 3\ndrawn n\nprize p 900 full of n\nend", "date 2026-01-06\nn 007\nend")
  draws = [draw_of(week_plan, tuesday), other, draw_of(week_plan, monday)]
  scans = [scan_of("2026-01-06", "007", 0), mon("04720", 1)]
  settled = settle(friday, draws, scans)
  expect settled.cents == 90_000
  expect settled.speech
    == "Novecientos euros a pagar. Cupón dos: se cobra en el banco, quinientos euros. "
      + "Cupón uno: pagar novecientos euros."
}

test "one settlement may have plans of different names" {
  renamed = draw_of(week_plan.replace("daily", "friday"), tuesday.replace("daily", "friday"))
  scans = [scan_of("4/1/2027", "55521", 3), scan_of("5/1/2027", "12345", 1)]
  expect settle(friday, [draw_of(week_plan, monday), renamed], scans).cents == 750
}

// ---- Dates that are keyed in ----

test "a scan's date may be keyed in day first" {
  date = each("04/01/2027", "4/1/2027", "04/1/2027", "4/01/2027")
  settled = settle(friday, both_draws(), [scan_of(date, "55521", 3)])
  expect settled.cents == 600
  expect settled.speech == "Seis euros a pagar. Cupón uno: pagar seis euros."
}

test "one settlement may have dates in both forms" {
  scans = [
    scan_of("4/1/2027", "14721", 3),
    tue("12345", 1),
    scan_of("5/1/2027", "55555", 1),
    scan_of("04/01/2027", "55556", 3),
  ]

  settled = settle(friday, both_draws(), scans)
  expect settled.cents == 25_150 and won(settled) == [25_000, 150, 3_500_000, 0]
  expect settled.speech
    == "Doscientos cincuenta y un euros con cincuenta céntimos a pagar. "
      + "Cupón tres: se cobra en el banco, treinta y cinco mil euros. "
      + "Cupón uno: pagar doscientos cincuenta euros. "
      + "Cupón dos: pagar un euro con cincuenta céntimos. Un cupón sin premio."
}

test "the first of April isn't taken for the fourth of January" {
  draws = [
    draw_of(week_plan, monday),
    draw_of(week_plan, tuesday.replace("2027-01-05", "2027-04-01")),
  ]
  scans = [scan_of("1/4/2027", "12345", 1), scan_of("4/1/2027", "55521", 3)]
  settled = settle("2027-04-02", draws, scans)
  expect settled.cents == 150
  expect settled.speech
    == "Un euro con cincuenta céntimos a pagar. Cupón uno: pagar un euro con cincuenta céntimos. "
      + "Cupón dos: premio caducado."
}

// ---- Repeated tickets ----

test "a repeated ticket is paid once, and one for the bank is spoken first" {
  scans = [mon("14721", 3), mon("14721", 3), mon("04720", 1), mon("14721", 4), mon("04720", 1)]
  settled = settle(friday, both_draws(), scans)
  expect settled.cents == 50_000 and won(settled) == [25_000, 0, 50_000, 25_000, 0]
  expect settled.verdicts.map(verdict => verdict.outcome)
    == [:pay, :repeated, :bank, :pay, :repeated]
  expect settled.speech
    == "Quinientos euros a pagar. Cupón tres: se cobra en el banco, quinientos euros. "
      + "Cupón uno: pagar doscientos cincuenta euros. Cupón dos: repetido. "
      + "Cupón cuatro: pagar doscientos cincuenta euros. Cupón cinco: repetido."
}

test "a ticket is paid once, however its date is written each time" {
  dates = ["2027-01-04", "04/01/2027", "4/1/2027", "04/1/2027", "4/01/2027"]
  scans = [scan_of(dates[each(0..5)], "55521", 3), scan_of(dates[each(0..5)], "55521", 3)]
  settled = settle(friday, both_draws(), scans)
  expect settled.cents == 600 and won(settled) == [600, 0]
  expect settled.speech == "Seis euros a pagar. Cupón uno: pagar seis euros. Cupón dos: repetido."
}

// ---- The limit ----

test "none of a ticket that's over the limit is handed over" {
  top = [scan_of(each("2027-01-04", "4/1/2027"), "04721", 17)]
  settled = settle(friday, both_draws(), top)
  expect settled.cents == 0
  expect settled.speech
    == "Cero euros a pagar. Cupón uno: se cobra en el banco, quinientos treinta y cinco mil euros."
  expect settle(friday, [draw_of(week_plan.replace("limit 250", ""), monday)], top).cents
    == 53_500_000
}

test "the limit is on a ticket's prizes together" {
  draw = draw_of(week_plan.replace("limit 250", "limit 11,99"), monday)
  settled = settle(friday, [draw], [mon("04021", 1)])
  expect settled.cents == 0 and won(settled) == [1200] and settled.verdicts[0].outcome == :bank
}

// ---- Expiry ----

test "a ticket can be cashed through the thirtieth day after its draw" {
  scans = [mon("55521", 3), mon("04721", 17), tue("55521", 3), mon("55555", 3), mon("55556", 3)]
  expect settle("2027-02-03", both_draws(), scans).cents == 1200

  late = settle("2027-02-04", both_draws(), scans)
  expect late.cents == 600 and won(late) == [600, 53_500_000, 600, 0, 0]
  expect late.speech
    == "Seis euros a pagar. Cupón uno: premio caducado. Cupón dos: premio caducado. "
      + "Cupón tres: pagar seis euros. Dos cupones sin premio."
}

test "a ticket that's keyed in expires on the same day" {
  scans = [scan_of("4/1/2027", "55521", 3)]
  expect settle("2027-02-03", both_draws(), scans).cents == 600

  late = settle("2027-02-04", both_draws(), scans)
  expect late.cents == 0 and late.speech == "Cero euros a pagar. Cupón uno: premio caducado."
}

test "days are counted by the calendar, to its very end" {
  for (date, today, is_paid) in [
    ("2028-01-30", "2028-01-30", true),
    ("2028-01-30", "2028-02-29", true),
    ("2028-01-30", "2028-03-01", false),
    ("2100-01-30", "2100-03-01", true),
    ("9999-12-30", "9999-12-31", true),
    ("2000-01-01", "9999-12-31", false),
  ] {
    draw = draw_of(week_plan, monday.replace("2027-01-04", date))
    settled = settle(today, [draw], [scan_of(date, "55521", 3)])
    expect settled.verdicts[0].outcome == if is_paid { :pay } else { :expired }
  }
}

// ---- Refusals, in the order in which they're checked ----

test "today's date is checked first, then the draws, and then that there are scans" {
  expect refusal_heard(friday, both_draws(), []) == "No hay cupones."

  // The third draw shares its date with the first, or has none.
  undated = monday.replace("date 2027-01-04", "")
  draws = both_draws() + [draw_of(week_plan, each(monday, undated))]
  scans = [mon("55521", 3)][..each(0, 1)]
  expect refusal_heard(friday, draws, scans)
    == "Sorteos no válidos. Cada uno debe tener su propia fecha."
  expect refusal_heard("2100-02-29", draws, scans) == "Fecha de hoy no válida."
}

test "today's date can't be written day first" {
  expect refusal_heard("08/01/2027", both_draws(), [mon("55521", 3)]) == "Fecha de hoy no válida."
}

test "a bad scan has the whole settlement refused" {
  for (date, number, reason) in [
    ("2027-01-04", "4721", "Número no válido. Debe tener cinco cifras."),
    ("2027-02-29", "04721", "Fecha no válida."),
    ("2027-1-4", "04721", "Fecha no válida."),
    ("2027-01-09", "04721", "Su fecha es posterior a hoy."),
    ("2027-01-07", "04721", "No hay sorteo de esa fecha."),
  ] {
    scans = [mon("55521", 3), scan_of(date, number, 17)]
    expect settle(friday, both_draws(), scans) fails :bad_scan(BadScan { position: 2, .. })
    expect refusal_heard(friday, both_draws(), scans) == "Cupón dos. {reason}"
  }
}

test "a date in neither form is refused aloud" {
  for date in [
    "29/2/2027", "12/31/2026", "0/1/2027", "31/12/1999", "5/1/27", "5/1", "005/1/2027", "5/1/2027/",
    "+5/1/2027", "5-1-2027", "2027/01/05", "2027-1-5",
  ] {
    scans = [mon("55521", 3), scan_of(date, "12345", 1)]
    expect refusal_heard(friday, both_draws(), scans) == "Cupón dos. Fecha no válida."
  }
}

test "a ticket that's keyed in is refused for the same faults as one that's scanned" {
  for (scan, reason) in [
    (scan_of("9/1/2027", "55521", 3), "Su fecha es posterior a hoy."),
    (scan_of("29/2/2024", "55521", 3), "No hay sorteo de esa fecha."),
    (scan_of("4/1/2027", "4721", 17), "Número no válido. Debe tener cinco cifras."),
  ] {
    expect refusal_heard(friday, both_draws(), [scan]) == "Cupón uno. {reason}"
  }
}

test "a ticket for tonight's draw is to be kept" {
  for tonight in [
    scan_of("8/1/2027", "55555", 3),
    scan_of("2027-01-08", "55555", 3),
    scan_of("08/01/2027", "555", 3),
  ] {
    expect refusal_heard(friday, both_draws(), [scan_of("4/1/2027", "04721", 17), tonight])
      == "Cupón dos. {keep_it}"
    expect refusal_heard(friday, both_draws(), [scan_of("4/1/2027", "4721", 17), tonight])
      == "Cupón uno. Número no válido. Debe tener cinco cifras."
  }

  expect refusal_heard(friday, both_draws(), [scan_of("7/1/2027", "55555", 3)])
    == "Cupón uno. No hay sorteo de esa fecha."
  expect refusal_heard(friday, both_draws(), [scan_of("9/1/2027", "55555", 3)])
    == "Cupón uno. Su fecha es posterior a hoy."
}

test "tonight's ticket is named by its position, after twenty good ones" {
  var scans = List.filled_by(20, at => mon("55555", at + 1))
  scans.push(scan_of("8/1/2027", "55555", 3))
  expect refusal_heard(friday, both_draws(), scans) == "Cupón veintiuno. {keep_it}"
}

test "today's tickets are settled once today's draw is loaded" {
  scans = [scan_of("5/1/2027", "12345", 1)]
  expect settle("2027-01-05", both_draws(), scans).cents == 150
  expect refusal_heard("2027-01-05", [draw_of(week_plan, monday)], scans) == "Cupón uno. {keep_it}"
}

test "an amount that doesn't fit in 64 bits is refused, though a bad scan is named first" {
  rich = """
    digits 1
    series 2
    drawn n
    prize huge 92233720368547758.07 full of n
    prize cent 0.01 full of n with series
    prize near 0.01 neighbors of n
    combine all
    end
    """

  draws = [draw_of(rich, "date 2027-01-04\nn 7 series 2\nend")]
  too_large = "El importe es demasiado grande para calcularlo."
  expect settle(friday, draws, [mon("7", 1), mon("7", 1)]).cents == Int.max_value()
  expect refusal_heard(friday, draws, [mon("7", 1), mon("8", 1)]) == too_large
  expect refusal_heard(friday, draws, [mon("7", 1), mon("8", 1), mon("7", 2)])
    == "Cupón tres. {too_large}"
}

test "a ticket that wins too much to count is a bad scan, even if it's over the limit or expired" {
  rich = """
    digits 1
    drawn n
    prize huge 92233720368547758.07 full of n
    prize cent 0.01 full of n
    combine all
    limit 250
    expires 1
    end
    """

  draws = [draw_of(rich, "date 2027-01-04\nn 7\nend")]
  expect refusal_heard(each("2027-01-05", friday), draws, [scan_of("4/1/2027", "7", 0)])
    == "Cupón uno. El importe es demasiado grande para calcularlo."
}
