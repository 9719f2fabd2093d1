import /tests/helpers { coupon_plan, draw_of, line_and_message, monday, week_plan }

const with_series = """
  digits 5
  series 55
  drawn main extra
  prize bonus 9 full of main with series
  prize second 1 full of extra
  end
  """

fn draw_mistake(plan_text: Str, results: Str) -> Text {
  plan = Plan.compile(plan_text)
  _ = Draw.read(plan, results) catch mistake { return line_and_message(mistake) }
  "accepted"
}

test "results are found by name, in any order" {
  draw = draw_of(with_series, "extra 00009\nmain 04721 series 017\nend")
  expect draw.results == [Drawn { number: 4721, series: 17 }, Drawn { number: 9, series: none }]
}

test "a series that no prize needs is ignored" {
  draw = draw_of(with_series, "main 04721 series 17\nextra 00009 series 3\nend")
  expect draw.offers.map(offer => offer.series) == [17, none]
}

test "a bad draw is refused" {
  for (results, message) in [
    ("main 04721 series 17", "0: there's no 'extra' line"),
    ("other 04721", "1: 'other' isn't a drawn number"),
    ("main 04721 series 1\nmain 04721 series 1", "2: 'main' is given twice"),
    ("main 04721", "1: a prize needs the series of 'main'"),
    ("main 04721 17", "1: expected 'main NUMBER [series SERIES]'"),
    ("main 4721 series 17", "1: expected a number of 5 digits, not '4721'"),
    ("main 04721 series 56", "1: expected a number from 1 to 55, not '56'"),
  ] {
    expect draw_mistake(with_series, "{results}\nend") == message
  }

  expect draw_mistake("digits 1\ndrawn n\nprize p 1 full of n\nend", "n 1 series 1\nend")
    == "1: the plan has no series"
}

test "a draw may give its date, on any line" {
  plan = Plan.compile(with_series)
  expect Draw.read(plan, "main 04721 series 17\nextra 00009\nend").date is none

  dated = Draw.read(plan, "main 04721 series 17\ndate 2027-01-04\nextra 00009\nend")
  expect dated.date is some(date) and "{date}" == "2027-01-04"
}

test "a bad date is refused" {
  for (dates, message) in [
    ("date 2027-04-31", "1: expected a real day from 2000-01-01 to 9999-12-31, not '2027-04-31'"),
    ("date", "1: expected 'date YYYY-MM-DD'"),
    ("date 2027 01 04", "1: expected 'date YYYY-MM-DD'"),
    ("date 2027-01-04\ndate 2027-01-04", "2: 'date' is given twice"),
  ] {
    expect draw_mistake(with_series, "{dates}\nmain 04721 series 17\nextra 00009\nend") == message
  }
}

test "Monday's draw is refused if its date isn't real, is day first or is given twice" {
  bad_date = monday.replace("2027-01-04", each("2027-04-31", "04/01/2027"))
  expect draw_of(week_plan, bad_date) fails Mistake { line: 1, .. }
  expect draw_of(week_plan, "date 2027-01-04\n{monday}") fails Mistake { line: 2, .. }
}

test "a draw may name its plan, on any line" {
  plan = Plan.compile("plan daily\n{with_series}")
  var lines: List<Text> = ["date 2027-01-04", "main 04721 series 17", "extra 00009", "end"]
  lines.insert(each(0..4), "plan daily")
  expect Draw.read(plan, lines.join("\n")).plan.name == "daily"
}

test "a bad plan line is refused" {
  for (names, message) in [
    ("plan", "1: expected 'plan NAME'"),
    ("plan a b", "1: expected 'plan NAME'"),
    ("plan daily\nplan daily", "2: 'plan' is given twice"),
  ] {
    plan_text = each("plan daily\n", "") + with_series
    expect draw_mistake(plan_text, "{names}\nmain 04721 series 17\nextra 00009\nend") == message
  }
}

test "a draw for another plan is refused, before any mistake in its other lines" {
  for (plan_line, draw_line, message) in [
    ("plan daily", "plan friday", "2: this draw is for 'friday', but the plan is named 'daily'"),
    ("plan daily", "plan Daily", "2: this draw is for 'Daily', but the plan is named 'daily'"),
    ("plan daily", "", "0: there's no 'plan' line, but the plan is named 'daily'"),
    ("", "plan daily", "2: this draw is for 'daily', but the plan has no name"),
  ] {
    first = each("date 2027-01-04", "third 12345")
    results = "{first}\n{draw_line}\nmain 04721 series 17\nextra 88311\nend"
    expect draw_mistake("{plan_line}\n{with_series}", results) == message
  }
}

test "Monday's draw is refused under the plan that has no limit" {
  expect draw_of(coupon_plan, monday) fails Mistake { line: 2, .. }
}

test "a missing end is reported first, then a second plan line, and then the wrong name" {
  numbers = "main 04721 series 17\nextra 88311"
  expect draw_mistake(week_plan, "plan friday\nplan daily\n{numbers}\nend")
    == "2: 'plan' is given twice"
  expect draw_mistake(week_plan, "plan friday\n{numbers}")
    == "0: there's no 'end' line, so the file may have been cut short"
}
