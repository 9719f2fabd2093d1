test "a date is a real day in the years 2000 to 9999" {
  for (text, year, month, day) in [
    ("2027-01-04", 2027, 1, 4),
    ("2000-01-01", 2000, 1, 1),
    ("2000-02-29", 2000, 2, 29),
    ("2028-02-29", 2028, 2, 29),
    ("9999-12-31", 9999, 12, 31),
  ] {
    expect read_date(text) is some(date) and (date.year, date.month, date.day) == (year, month, day)
  }

  for text in ["1999-12-31", "2027-02-29", "2100-02-29", "2027-04-31", "2027-13-01", "2027-01-00"] {
    expect read_date(text) is none
  }
}

test "a date that isn't a scan's has exactly one form" {
  for text in [
    "", "2027-1-4", "27-01-04", "04-01-2027", "2027/01/04", "20270104", "10000-01-01", "2027-+1-04",
    "2027-01- 4", " 2027-01-04", "2027-01-04 ", "2027-01-04T00:00:00Z", "04/01/2027", "4/1/2027",
  ] {
    expect read_date(text) is none
  }
}

test "a scan's date may be written day first, with or without leading zeros" {
  text = each("2027-01-04", "04/01/2027", "4/1/2027", "04/1/2027", "4/01/2027")
  expect read_scan_date(text) is some(date) and "{date}" == "2027-01-04"
}

test "a day and a month are read in that order, and only if that's a real day" {
  for (year, february) in [(2000, 29), (2027, 28), (2028, 29), (2100, 28), (9999, 28)] {
    lengths = [31, february, 31, 30, 31, 30, 31, 31, 30, 31, 30, 31]
    for month in 0..100 {
      for day in 0..100 {
        is_real = 1 <= month <= 12 and 1 <= day <= lengths[month - 1]
        for text in ["{day}/{month}/{year}", "{day.zero_pad(2)}/{month.zero_pad(2)}/{year}"] {
          if read_scan_date(text) is some(date) {
            expect is_real and (date.year, date.month, date.day) == (year, month, day)
          } else {
            expect not is_real
          }
        }
      }
    }
  }
}

test "a scan's date that's incomplete, too early or in neither form isn't guessed at" {
  for text in [
    "", "//", "5/1", "5/1/", "5//2027", "/1/2027", "1/2027", "5/1/27", "5/1/202", "5/1/0027",
    "31/12/1999", "1/1/10000", "5/1/02027", "005/1/2027", "5/001/2027", "5/1/2027/", "/5/1/2027",
    "5//1/2027", "5-1-2027", "05-01-2027", "5/1-2027", "5.1.2027", "2027/01/05", "2027-1-5",
    "５/1/2027",
  ] {
    expect read_scan_date(text) is none
  }
}

test "nothing else may come before, after or between the parts of a day-first date" {
  text = "4/1/2027"
  for at in 0..=text.size {
    for code in 0..256 {
      stray = u8(code)
      if stray.is_digit() { continue }
      expect read_scan_date(concat([text[..at], [stray], text[at..]])) is none
    }
  }
}
