import ./tests/helpers { coupon_plan, coupon_results, draw_of, monday, week_plan }

fn coupon_draw() -> Draw { draw_of(coupon_plan, coupon_results) }

fn won(draw: Draw, number: Str, series: Int) -> (Int, List<Text>) {
  winnings = check_ticket(draw, number, series)
  (winnings.cents, winnings.awards.map(award => award.name))
}

test "a coupon wins what its plan says" {
  draw = coupon_draw()
  expect won(draw, "04721", 17) == (53_500_000, ["bonus", "top"])
  expect won(draw, "04721", 18) == (3_500_000, ["top"])
  expect won(draw, each("04720", "04722"), 17) == (50_000, ["near"])
  expect won(draw, "14721", 1) == (25_000, ["last4"])
  expect won(draw, "09921", 1) == (750, ["last2", "first1"])
  expect won(draw, "88311", 1) == (100_150, ["second", "last1"])
  expect won(draw, "47210", 17) == (0, [])
}

test "neighbors wrap around only if the plan says so" {
  header = "digits 3\ndrawn n\n"
  plain = draw_of(header + "prize p 1 neighbors of n\nend", "n 000\nend")
  wrapping = draw_of(header + "prize p 1 wrapping neighbors of n\nend", "n 000\nend")
  expect won(plain, "999", no_series) == (0, [])
  expect won(wrapping, "999", no_series) == (100, ["p"])
}

test "of equal prizes that don't combine, the one that's written first is paid" {
  draw =
    draw_of("digits 2\ndrawn n\nprize z 1 last 1 of n\nprize a 1 first 1 of n\nend", "n 12\nend")
  expect won(draw, "12", no_series) == (100, ["z"])
}

test "which of two equal prizes is written first can change the amount" {
  (alone, shares) = ("prize alone 6 last 1 of n\n", "prize shares 6 first 1 of n\n")
  rest = "prize small 1 full of n\ndigits 2\ndrawn n\ncombine small shares\nend"
  alone_first = draw_of(alone + shares + rest, "n 12\nend")
  shares_first = draw_of(shares + alone + rest, "n 12\nend")
  expect won(alone_first, "12", no_series) == (600, ["alone"])
  expect won(shares_first, "12", no_series) == (700, ["shares", "small"])

  // Eighteen other tickets win 6 euros either way.
  expect total(alone_first, "00", "99", 0, 0).cents == 18 * 600 + 600
  expect total(shares_first, "00", "99", 0, 0).cents == 18 * 600 + 700
}

test "a drawn number may be named like a line that only a plan has" {
  draw = draw_of(
    """
      digits 1
      drawn digits limit
      prize a 2 full of digits
      prize b 1 full of limit
      combine a b
      end
      """,
    "limit 7\ndigits 7\nend",
  )

  winnings = check_ticket(draw, "7", no_series)
  expect winnings.cents == 300
  expect winnings.speech
    == "Tres euros en total. Dos euros por el número completo. "
      + "Un euro por el número completo de la segunda extracción."
}

test "a draw may begin with a byte order mark" {
  expect check_ticket(draw_of(week_plan, "\u{feff}{monday}"), "55521", 3).cents == 600
}

test "a bad scan isn't taken for a losing ticket" {
  draw = coupon_draw()
  expect check_ticket(draw, "4721", 17) fails :wrong_length(5)
  expect check_ticket(draw, "O4721", 17) fails :not_digits
  expect check_ticket(draw, "04721", each(no_series, 56)) fails :no_such_series(55)
}

test "whatever is scanned, a refusal can't be heard as an amount" (number: List<u8>, series: Int) {
  draw = coupon_draw()
  for scanned in [number, copy "04721".bytes] {
    _ = check_ticket(draw, scanned, series) catch why {
      spoken = refusal_speech(why)
      expect spoken.starts_with("Número no válido. ") or spoken.starts_with("Serie no válida. ")
      continue
    }
  }
}

test "winnings that don't fit in 64 bits are refused" {
  draw = draw_of(
    """
      digits 1
      drawn n
      prize huge 92233720368547758.07 full of n
      prize cent 0.01 full of n
      combine all
      end
      """,
    "n 7\nend",
  )
  expect check_ticket(draw, "7", no_series) fails :too_large
}

test "the amount is spoken first, even when it's nothing" {
  draw = coupon_draw()
  expect check_ticket(draw, "55555", 1).speech == "Cero euros. Sin premio."
  expect check_ticket(draw, "55521", 1).speech == "Seis euros. Por las dos últimas cifras."
  expect check_ticket(draw, "04521", 1).speech
    == "Doce euros en total. "
      + "Seis euros por las dos últimas cifras. Seis euros por las dos primeras cifras."
}

fn total(
  draw: Draw,
  first_number: Str,
  last_number: Str,
  first_series: Int,
  last_series: Int,
) -> Total {
  total_range(draw, TicketRange { first_number, last_number, first_series, last_series })
}

test "a range is totaled, with both of its ends" {
  draw = coupon_draw()

  // Each series has the top prize, two neighbors and seven of `first2`, and one has the bonus.
  both = total(draw, "04720", "04729", 17, 18)
  expect both.cents == 2 * (35_000_00 + 2 * 500_00 + 7 * 6_00) + 500_000_00
  expect (both.winners, both.tickets) == (20, 20)
  expect total(draw, "55520", "55529", 1, 1).speech
    == "Seis euros en total. Diez cupones, uno con premio."
}

test "checking a ticket or a range gives what was won, whatever the limit or date" {
  draw = draw_of(
    week_plan.replace("limit 250", each("limit 250", "")),
    monday.replace("date 2027-01-04", each("date 2027-01-04", "date 2000-01-01", "")),
  )

  expect check_ticket(draw, "04721", 17).cents == 53_500_000
  range = TicketRange {
    first_number: "00000",
    last_number: "99999",
    first_series: 1,
    last_series: 55,
  }

  expect total_range(draw, range).cents == 489_351_000
}

test "a bad range is refused" {
  draw = coupon_draw()
  expect total(draw, "99999", "00000", 1, 1) fails :backward_range
  expect total(draw, "00000", "99999", 2, 1) fails :backward_range
  expect total(draw, "0", "99999", 1, 1) fails :wrong_length(5)
  expect total(draw, "00000", "9999x", 1, 1) fails :not_digits
  expect total(draw, "00000", "99999", 1, 56) fails :no_such_series(55)
}

test "the largest lottery is totaled by counting, or refused if that doesn't fit in 64 bits" {
  header = "digits 12\nseries 999999\ndrawn n\nprize top 1000 full of n with series\n"
  results = "n 000000000007 series 999999\nend"
  winners = 100_000_000_000 * 999_999

  fits = total(
    draw_of(header + "prize p 0.92 last 1 of n\nend", results),
    "000000000000",
    "999999999999",
    1,
    999_999,
  )
  expect (fits.cents, fits.winners, fits.tickets)
    == (92 * (winners - 1) + 1000_00, winners, 10 * winners)

  too_rich = draw_of(header + "prize p 0.93 last 1 of n\nend", results)
  expect total(too_rich, "000000000000", "999999999999", 1, 999_999) fails :too_large
}
