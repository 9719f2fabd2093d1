import /tests/helpers { draw_of, scan_of }
import ./dates { read_date }

fn plan_with(settings: Str) -> Text {
  "digits 1\nseries 2\ndrawn n\nprize p 6 full of n\n{settings}\nend"
}

const plain = plan_with("")

fn judged(draws: [Draw], scans: [Scan]) -> List<(Outcome, Int)> {
  today = read_date("2027-01-08") else panic("that's a date")
  judge_all(today, draws, scans).map(verdict => (verdict.outcome, Int(verdict.cents)))
}

fn outcome_under(settings: Str, age: Int, cents: Cents) -> Outcome {
  outcome_of(Plan.compile(plan_with(settings)), age, cents)
}

test outcome_under {
  "", 2_900_000, Int.max_value() => :pay
  "limit 6\nexpires 30", 30, 600 => :pay
  "limit 6\nexpires 30", 30, 601 => :bank
  "limit 6\nexpires 30", 31, 600 => :expired
  "limit 6\nexpires 30", 31, 601 => :expired
  "limit 6\nexpires 30", 31, 0   => :no_prize
}

test "each scan is judged by its own day's draw and plan" {
  draws = [
    draw_of(plan_with("limit 5"), "date 2027-01-05\nn 5\nend"),
    draw_of(plain, "date 2027-01-04\nn 4\nend"),
  ]
  scans = [
    scan_of("2027-01-04", "4", 1),
    scan_of("2027-01-04", "5", 1),
    scan_of("2027-01-05", "5", 1),
  ]
  expect judged(draws, scans) == [(:pay, 600), (:no_prize, 0), (:bank, 600)]
}

test "a scan is repeated only if its date, number and series all are, even if it lost" {
  draws = [draw_of(plain, "date 2027-01-04\nn 4\nend"), draw_of(plain, "date 2027-01-05\nn 4\nend")]
  different = [
    scan_of("2027-01-04", "4", 1),
    scan_of("2027-01-05", "4", 1),
    scan_of("2027-01-04", "5", 1),
    scan_of("2027-01-04", "4", 2),
  ]

  expect judged(draws, different[..] + different[..])
    == [(:pay, 600), (:pay, 600), (:no_prize, 0), (:pay, 600)]
      + List.filled(4, (Outcome.repeated, 0))
}

test "the earliest bad scan is named, with the first fault that fits" {
  draws = [draw_of(plain, "date 2027-01-04\nn 4\nend"), draw_of(plain, "date 2027-01-09\nn 4\nend")]
  for (date, fault) in [
    ("2027-02-29", Fault.bad_date),
    ("2027-01-09", Fault.after_today),
    ("2027-01-10", Fault.after_today),
    ("2027-01-08", Fault.no_result_yet),
    ("2027-01-07", Fault.no_draw),
    ("2027-01-04", Fault.bad_ticket(:not_digits)),
  ] {
    scans = [scan_of("2027-01-04", "4", 1), scan_of(date, "x", 3), scan_of("", "", 0)]
    expect judged(draws, scans) fails :bad_scan(bad) and bad == BadScan { position: 2, fault }
  }
}

test "bad draws are reported before the lack of scans" {
  dated = draw_of(plain, "date 2027-01-04\nn 4\nend")
  expect judged(
    [dated, draw_of(plain, each("n 4\nend", "date 2027-01-04\nn 5\nend"))],
    [],
  ) fails :bad_draws
  expect judged([dated], []) fails :no_scans
}

test "only what's paid is added up, if it fits" {
  most = Int.max_value()
  unpaid = [Verdict { outcome: :bank, cents: most }, Verdict { outcome: :expired, cents: most }]
  paid = unpaid[..] + [Verdict { outcome: :pay, cents: most }]
  expect cents_to_pay(unpaid) == 0
  expect cents_to_pay(paid) == most
  expect cents_to_pay(paid + [Verdict { outcome: :pay, cents: 1 }]) is none
}
