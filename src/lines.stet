// Splits the text of a plan or a draw into lines of words.

// Why a plan or a draw was refused, in English, for whoever wrote it.
pub data Mistake {
  // Lines count from 1. This is 0 if the mistake is that a line is missing.
  line: Size,
  message: Text,
}

pub data Line { number: Size, keyword: Text, arguments: List<Text> }

const byte_order_mark: [u8; 3] = [0xef, 0xbb, 0xbf]

// Leaves out blank lines, and comments, which begin with # and may be in any encoding.
pub fn read_lines(text: [u8]) -> List<Line> fails Mistake {
  var lines = List<Line>()
  for index, bytes in (text.strip_prefix(byte_order_mark) else text).split('\n').list() {
    (code, _) = bytes.cut('#')
    statement = code.utf8() else fail Mistake { line: index + 1, message: "this line isn't UTF-8" }
    words = statement.words().map(word => copy word)
    if not words.is_empty() {
      lines.push(Line { number: index + 1, keyword: words[0], arguments: words[1..] })
    }
  }

  lines
}

pub fn Line.mistake(self, take message: Text) -> Mistake { Mistake { line: @number, message } }

pub fn Line.read_count(self, word: Str, most: Int) -> Int fails Mistake {
  claim if succeeds { 1 <= result <= most }

  if word.parse_digits(10) is some(count) and 1 <= count <= most { return count }
  fail @mistake("expected a number from 1 to {most}, not '{word}'")
}

pub fn missing_line(keyword: Str) -> Mistake {
  Mistake { line: 0, message: "there's no '{keyword}' line" }
}

// Finds the line that begins with a keyword, and refuses a second one.
pub fn only_line(lines: [Line], keyword: Str) -> Line? fails Mistake {
  found = lines.filter(line => line.keyword == keyword)
  if found.size > 1 { fail found[1].mistake("'{keyword}' is given twice") }
  found.first()
}
