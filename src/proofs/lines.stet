// Why the lines that are read from a text that's cut short are the first lines of the whole.

part of lines

// A cut can lose lines only by making `end` out of a longer word, such as `ending`.
pub proof fn cutting_leaves_whole_lines(text: [u8], size: Size) {
  require size <= text.size

  claim if read_lines(text) returns whole and read_lines(text[..size]) returns left {
    left.is_prefix_of(whole)
      and if left.size < whole.size { whole[left.size].keyword.starts_with("end") }
  }

  if split_lines(text) returns whole
      and split_lines(text[..size]) returns left
      and closes_with_end(whole)
      and closes_with_end(left) {
    at = left.size - 1
    (short, long) = (lines_of(text[..size]), lines_of(text))
    prove numbered_words(short)[at] == left[at].numbered()
    prove numbered_words(short)[at].1[0] == "end"
    if size < 3 {
      parts_of_cut(text[..size], size)
      words_fit(short, size)
    }

    prove size >= 3
    if text.strip_prefix([0xef, 0xbb, 0xbf]) is some(rest) {
      prove text[..size].strip_prefix([0xef, 0xbb, 0xbf]) == rest[..size - 3]
      parts_of_cut(rest, size - 3)
    } else {
      prove text[..size].strip_prefix([0xef, 0xbb, 0xbf]) is none
      parts_of_cut(text, size)
    }

    prove is_cut_from(short, long)
    numbered_words_of_cut(short, long)
    prove at < whole.size
    prove every i in 0..at { left[i].numbered() == whole[i].numbered() }
    prove every i in 0..at { left[i] == whole[i] } by { same_line(left[i], whole[i]) }
    prove numbered_words(long)[at] == whole[at].numbered()
    prove whole[at].keyword.starts_with("end")
    prove left[..at] == whole[..at]
  }
}

// All but the last of the short lines are whole.
spec fn is_cut_from(short: [[u8]], long: [[u8]]) -> Bool {
  last = short.size - 1
  0 <= last < long.size and short[..last] == long[..last] and short[last].is_prefix_of(long[last])
}

proof fn parts_of_cut(text: [u8], size: Int) {
  require 0 <= size <= text.size
  decreases size
  claim is_cut_from(text[..size].parts('\n'), text.parts('\n'))
  claim every line in text[..size].parts('\n') { line.size <= size }

  at = text.find_or_end('\n')
  prove text[..size].find_or_end('\n') == min(at, size)
  if at < size {
    parts_of_cut(text[at + 1..], size - at - 1)
    prove text[..size][at + 1..] == text[at + 1..][..size - at - 1]
    prove text[..size].parts('\n') == [text[..at]] + text[at + 1..][..size - at - 1].parts('\n')
    prove text.parts('\n') == [text[..at]] + text[at + 1..].parts('\n')
  } else {
    prove text[..size].parts('\n') == [text[..size]]
    prove text.parts('\n')[0] == text[..at]
  }
}

proof fn words_fit(lines: [[u8]], size: Int) {
  require every line in lines { line.size <= size }
  decreases lines.size
  claim every line in numbered_words(lines) { line.1[0].size <= size }

  if lines.size > 0 { words_fit(lines[..lines.size - 1], size) }
}

proof fn numbered_words_of_cut(short: [[u8]], long: [[u8]]) {
  require is_cut_from(short, long), numbered_words(short).size > 0

  spec left = numbered_words(short)
  spec whole = numbered_words(long)
  spec at = left.size - 1
  claim at < whole.size and left[..at] == whole[..at] and left[at].1[0].is_prefix_of(whole[at].1[0])

  last = short.size - 1
  first_lines_come_first(long, last)
  first_lines_come_first(long, last + 1)
  prove long[..last + 1][..last] == short[..last]
  prove short[last].cut('#').0.is_prefix_of(long[last].cut('#').0)
  first_word_of_cut(short[last].cut('#').0, long[last].cut('#').0)
}

proof fn first_lines_come_first(lines: [[u8]], count: Int) {
  require 0 <= count <= lines.size
  decreases lines.size
  claim numbered_words(lines[..count]).is_prefix_of(numbered_words(lines))

  if count < lines.size {
    first_lines_come_first(lines[..lines.size - 1], count)
    prove lines[..lines.size - 1][..count] == lines[..count]
  }
}

proof fn first_word_of_cut(short: [u8], long: [u8]) {
  require short.is_prefix_of(long)
  claim if short.word_list().size > 0 {
    long.word_list().size > 0 and short.word_list()[0].is_prefix_of(long.word_list()[0])
  }

  start = short.word_start(0)
  if start < short.size {
    prove long.word_start(0) == start
    prove short.word_end(start + 1) <= long.word_end(start + 1)
  }
}

proof fn same_line(one: Line, other: Line) {
  require one.numbered() == other.numbered()
  claim one == other

  prove one.words()[0] == other.words()[0]
  prove one.arguments.size == other.arguments.size
  prove every i in 0..one.arguments.size { one.arguments[i] == other.arguments[i] } by {
    prove one.words()[i + 1] == other.words()[i + 1]
  }
}
