test "a date is a real day in the years 2000 to 9999" {
  for (text, year, month, day) in [
    ("2027-01-04", 2027, 1, 4),
    ("2000-01-01", 2000, 1, 1),
    ("2000-02-29", 2000, 2, 29),
    ("2028-02-29", 2028, 2, 29),
    ("9999-12-31", 9999, 12, 31),
  ] {
    expect read_date(text) is some(date) and (date.year, date.month, date.day) == (year, month, day)
  }

  for text in ["1999-12-31", "2027-02-29", "2100-02-29", "2027-04-31", "2027-13-01", "2027-01-00"] {
    expect read_date(text) is none
  }
}

test "a date has exactly one form" {
  for text in [
    "", "2027-1-4", "27-01-04", "04-01-2027", "2027/01/04", "20270104", "10000-01-01", "2027-+1-04",
    "2027-01- 4", " 2027-01-04", "2027-01-04 ", "2027-01-04T00:00:00Z",
  ] {
    expect read_date(text) is none
  }
}
