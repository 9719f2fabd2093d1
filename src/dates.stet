// Reads the day of a draw, a scan or a settlement.

import time

import ./lines { is_digits }

pub type Date = time.Date where it.year >= 2000

// Returns none unless the text is a real day in the years 2000 to 9999, written as 2027-01-04.
pub fn read_date(text: [u8]) -> Date? {
  claim every date: Date { (result == date) == spells_date(text, date) }

  Date.of(try time.Date.parse(text))
}

pub spec fn spells_date(text: [u8], date: Date) -> Bool {
  text.size == 10
    and spells(text[..4], date.year)
    and text[4] == '-'
    and spells(text[5..7], date.month)
    and text[7] == '-'
    and spells(text[8..], date.day)
}

spec fn spells(word: [u8], count: Int) -> Bool {
  is_digits(word) and count == value_of_digits(word, 10)
}
