// Reads the day of a draw, a scan or a settlement.

import time

import ./lines { is_digits }

pub type Date = time.Date where it.year >= 2000

// Returns none unless the text is a real day in the years 2000 to 9999, written as 2027-01-04.
pub fn read_date(text: [u8]) -> Date? {
  claim every date: Date { (result == date) == spells_date(text, date) }

  Date.of(try time.Date.parse(text))
}

pub spec fn spells_date(text: [u8], date: Date) -> Bool {
  text.size == 10
    and spells(text[..4], date.year)
    and text[4] == '-'
    and spells(text[5..7], date.month)
    and text[7] == '-'
    and spells(text[8..], date.day)
}

// A scan's date may also be keyed in as it's printed, as 04/01/2027 or 4/1/2027.
pub fn read_scan_date(text: [u8]) -> Date? {
  claim every date: Date {
    (result == date) == (spells_date(text, date) or spells_day_first(text, date))
  }

  read_date(text) else read_day_first(text)
}

fn read_day_first(text: [u8]) -> Date? {
  claim every date: Date { (result == date) == spells_day_first(text, date) }

  (day, rest) = text.cut('/')
  (month, last) = (try rest).cut('/')
  year = try last
  if day.size > 2 or month.size > 2 or year.size != 4 { return none }

  date =
    time.Date.of(try year.parse_digits(10), try month.parse_digits(10), try day.parse_digits(10))
  Date.of(try date)
}

pub spec fn spells_day_first(text: [u8], date: Date) -> Bool {
  text.parts('/') is [day, month, year]
    and day.size <= 2
    and spells(day, date.day)
    and month.size <= 2
    and spells(month, date.month)
    and year.size == 4
    and spells(year, date.year)
}

spec fn spells(word: [u8], count: Int) -> Bool {
  is_digits(word) and count == value_of_digits(word, 10)
}
