import /tests/helpers { line_and_message }

// Everything that Unicode counts as the end of a line, and the pairs that conversions leave.
const line_ends: [Str; 10] = [
  "\n",
  "\r\n",
  "\r\r\n",
  "\n\r",
  "\r",
  "\u{b}",
  "\u{c}",
  "\u{85}",
  "\u{2028}",
  "\u{2029}",
]

test "however a line ends, the next is read as its own line, or the text is refused there" {
  end = each(line_ends)
  text = "first\nsecond{each("", " ", "#", " # A comment.")}{end}third\nend"
  if end.has('\n') {
    expect read_lines(text).map(line => line.keyword) == ["first", "second", "third"]
  } else {
    expect read_lines(text) fails Mistake { line: 2, .. }
  }
}

fn outcome(text: Str) -> Text {
  lines = read_lines(text) catch mistake { return line_and_message(mistake) }
  lines.map(line => line.keyword).join(" ")
}

test "the end line may have spaces and a comment, and blank lines and comments may follow it" {
  closing = each("end", "end\n", "end\r", "end#", "  end  # checked\r\n\n# A comment.\n")
  expect outcome("first\nendless end\n{closing}") == "first endless"
}

test "a text where no line begins with the word end is taken to be cut short" {
  expect outcome(each("", "a", "a\n# end", "a end", "a\nen", "a\nended", "a\nEnd"))
    == "0: there's no 'end' line, so the file may have been cut short"
}

test "the first words after end are a mistake, on its line or a later one" {
  rest = each("", "\nlater", "\nend")
  expect outcome("a\nend now{rest}") == "2: expected 'end' and no more words"
  expect outcome("a\nend\n\n# A comment.\n{each("late", "end", "end now")}{rest}")
    == "5: only blank lines and comments may follow 'end'"
}
