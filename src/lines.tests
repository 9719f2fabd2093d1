// Everything that Unicode counts as the end of a line, and the pairs that conversions leave.
const line_ends: [Str; 10] = [
  "\n",
  "\r\n",
  "\r\r\n",
  "\n\r",
  "\r",
  "\u{b}",
  "\u{c}",
  "\u{85}",
  "\u{2028}",
  "\u{2029}",
]

test "however a line ends, the next is read as its own line, or the text is refused there" {
  end = each(line_ends)
  text = "first\nsecond{each("", " ", "#", " # A comment.")}{end}third\n"
  if end.has('\n') {
    expect read_lines(text).map(line => line.keyword) == ["first", "second", "third"]
  } else {
    expect read_lines(text) fails Mistake { line: 2, .. }
  }
}
