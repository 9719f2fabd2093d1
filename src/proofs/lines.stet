// Why the lines that are read from a text that's cut short are the first lines of the whole.

part of lines

// A cut can lose lines only by making `end` out of a longer word, such as `ending`.
pub proof fn cutting_leaves_whole_lines(text: [u8], size: Size) {
  require size <= text.size

  claim if read_lines(text) returns whole and read_lines(text[..size]) returns left {
    left.is_prefix_of(whole)
      and if left.size < whole.size { whole[left.size].keyword.starts_with("end") }
  }

  if split_lines(text) returns whole
      and split_lines(text[..size]) returns left
      and closes_with_end(whole)
      and closes_with_end(left) {
    at = left.size - 1
    (short, long) = (lines_of(text[..size]), lines_of(text))

    // What's left has the word `end`, so the cut isn't inside a byte order mark.
    prove numbered_words(short)[at].1[0] == "end"
    if text.strip_prefix([0xef, 0xbb, 0xbf]) is some(rest) {
      parts_of_cut(rest, size - 3)
    } else {
      parts_of_cut(text, size)
    }

    numbered_words_of_cut(short, long)
    prove every i in 0..at { left[i] == whole[i] } by { same_line(left[i], whole[i]) }
  }
}

// All but the last of the short lines are whole.
spec fn is_cut_from(short: [[u8]], long: [[u8]]) -> Bool {
  last = short.size - 1
  0 <= last < long.size and short[..last] == long[..last] and short[last].is_prefix_of(long[last])
}

proof fn parts_of_cut(text: [u8], size: Int) {
  require 0 <= size <= text.size
  decreases size
  claim is_cut_from(text[..size].parts('\n'), text.parts('\n'))

  at = text.find_or_end('\n')
  if at < size { parts_of_cut(text[at + 1..], size - at - 1) }
}

proof fn numbered_words_of_cut(short: [[u8]], long: [[u8]]) {
  require is_cut_from(short, long), numbered_words(short).size > 0

  spec left = numbered_words(short)
  spec whole = numbered_words(long)
  spec at = left.size - 1
  claim at < whole.size and left[..at] == whole[..at] and left[at].1[0].is_prefix_of(whole[at].1[0])

  last = short.size - 1
  first_lines_come_first(long, last)
  first_lines_come_first(long, last + 1)
  prove long[..last + 1][..last] == short[..last]
  prove short[last].cut('#').0.is_prefix_of(long[last].cut('#').0)
}

proof fn first_lines_come_first(lines: [[u8]], count: Int) {
  require 0 <= count <= lines.size
  decreases lines.size
  claim numbered_words(lines[..count]).is_prefix_of(numbered_words(lines))

  if count < lines.size { first_lines_come_first(lines[..lines.size - 1], count) }
}

proof fn same_line(one: Line, other: Line) {
  require one.numbered() == other.numbered()
  claim one == other
}
