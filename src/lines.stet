// Splits the text of a plan or a draw into lines of words, and checks that it's whole.

part proofs/lines

// Why a plan or a draw was refused, in English, for whoever wrote it.
pub data Mistake {
  // Lines count from 1. This is 0 if the mistake is that a line is missing.
  line: Size,
  message: Text,
}

pub data Line { number: Size, keyword: Text, arguments: List<Text> }

const byte_order_mark: [u8; 3] = [0xef, 0xbb, 0xbf]
const other_line_breaks: [Str; 6] = ["\r", "\u{b}", "\u{c}", "\u{85}", "\u{2028}", "\u{2029}"]

spec fn lines_of(text: [u8]) -> [[u8]] {
  (text.strip_prefix([0xef, 0xbb, 0xbf]) else text).parts('\n')
}

spec fn Line.words(self) -> [[u8]] { [@keyword.bytes] + @arguments.map(word => word.bytes) }

spec fn Line.numbered(self) -> (Int, [[u8]]) { (@number, @words()) }

// The number and the words of each line that has any outside its comment.
spec fn numbered_words(lines: [[u8]]) -> [(Int, [[u8]])] {
  claim every line in result { line.1.size > 0 }

  last = lines.last() else return []
  before = numbered_words(lines[..lines.size - 1])
  words = last.cut('#').0.word_list()
  if words.size > 0 { before + [(lines.size, words)] } else { before }
}

// Returns the lines before `end`. Without that line, a file that's cut short could still be well
// formed, and pay the wrong amounts.
pub fn read_lines(text: [u8]) -> List<Line> fails Mistake {
  claim succeeds == (split_lines(text) returns written and closes_with_end(written))
  claim if succeeds {
    split_lines(text) returns written and result == written[..written.size - 1]
  }

  var lines = split_lines(text)
  at = lines.find_where(line => line.keyword == "end") else fail Mistake {
    line: 0,
    message: "there's no 'end' line, so the file may have been cut short",
  }

  if not lines[at].arguments.is_empty() {
    fail lines[at].mistake("expected 'end' and no more words")
  }

  if lines.get(at + 1) is some(next) {
    fail next.mistake("only blank lines and comments may follow 'end'")
  }

  lines.truncate(at)
  lines
}

// The last line is the one word `end`, and no other line begins with that word.
spec fn closes_with_end(lines: [Line]) -> Bool {
  lines is [.., last]
    and last.keyword == "end"
    and last.arguments.size == 0
    and every line in lines[..lines.size - 1] { line.keyword != "end" }
}

// Leaves out blank lines, and comments, which begin with # and may be in any encoding.
fn split_lines(text: [u8]) -> List<Line> {
  claim succeeds == every line in lines_of(text) {
    line.cut('#').0.utf8() is not none and not has_other_line_break(line)
  }

  // No line is lost, added or moved, and each has just the words that were written on it.
  claim if succeeds {
    result.map(line => line.numbered()) == numbered_words(lines_of(text))
  }

  var lines = List<Line>()
  for index, bytes in (text.strip_prefix(byte_order_mark) else text).split('\n').list() {
    invariant lines.map(line => line.numbered()) == numbered_words(lines_of(text)[..index])

    if has_other_line_break(bytes) {
      fail Mistake { line: index + 1, message: "this line has a line break that isn't LF or CR LF" }
    }

    (code, _) = bytes.cut('#')
    statement = code.utf8() else fail Mistake { line: index + 1, message: "this line isn't UTF-8" }
    words = statement.words().map(word => copy word)
    prove words.map(word => word.bytes) == code.word_list()
    prove lines_of(text)[..index + 1][..index] == lines_of(text)[..index]
    if not words.is_empty() {
      lines.push(Line { number: index + 1, keyword: words[0], arguments: words[1..] })
    }
  }

  lines
}

// Some editors begin a new line at these, and some don't. So there's no telling whether what
// follows one in a comment was meant to count.
fn has_other_line_break(line: [u8]) -> Bool {
  claim if result {
    any byte in line.trim() { byte is not '\t' | ' '..='~' }
  }

  other_line_breaks.any(mark => line.trim().contains(mark))
}

pub fn Line.mistake(self, take message: Text) -> Mistake { Mistake { line: @number, message } }

pub spec fn is_digits(word: [u8]) -> Bool {
  word.size > 0 and every byte in word { '0' <= byte <= '9' }
}

pub fn Line.read_count(self, word: Str, most: Int) -> Int fails Mistake {
  claim if succeeds { 1 <= result <= most }
  claim succeeds == (is_digits(word) and 1 <= value_of_digits(word, 10) <= most)
  claim if succeeds { result == value_of_digits(word, 10) }

  if word.parse_digits(10) is some(count) and 1 <= count <= most { return count }
  fail @mistake("expected a number from 1 to {most}, not '{word}'")
}

// Returns the one word after the keyword. The placeholder stands for it in a mistake's message.
pub fn Line.only_argument(self, placeholder: Str) -> Str fails Mistake {
  [word] = @arguments else fail @mistake("expected '{@keyword} {placeholder}'")
  word
}

pub fn missing_line(keyword: Str) -> Mistake {
  Mistake { line: 0, message: "there's no '{keyword}' line" }
}

// Finds the line that begins with a keyword, and refuses a second one.
pub fn only_line(lines: [Line], keyword: Str) -> Line? fails Mistake {
  claim succeeds == (lines.count(line => line.keyword == keyword) <= 1)
  claim if succeeds and result is some(only) { lines.has(only) and only.keyword == keyword }
  claim every line in lines {
    if succeeds and line.keyword == keyword { result == line }
  }

  found = lines.filter(line => line.keyword == keyword)
  if found.size > 1 { fail found[1].mistake("'{keyword}' is given twice") }
  found.first()
}
