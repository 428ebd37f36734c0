// The syntax that recipes and the database's files share: lines of words, with comments after #.

pub data Line { number: Int, words: List<Str> }

spec fn words_of(line: [u8]) -> [[u8]] { line.cut('#').0.word_list() }

// What a text says: the words of each line that has any.
pub spec fn statements(text: Str) -> [[[u8]]] {
  text.lines().map(line => words_of(line)).filter(words => words.size > 0)
}

// Whether nothing inside a line is one of the characters that Unicode says must break a line. An
// editor may show two lines there, where this program would read one.
pub spec fn has_no_stray_break(text: Str) -> Bool {
  every line in text.lines() {
    every code in utf8_chars(line.trim()) { code is not 0x0A..=0x0D | 0x85 | 0x2028 | 0x2029 }
  }
}

pub data StrayBreak { line_number: Int }

pub fn StrayBreak.message(self) -> Text {
  "line {@line_number} has a line break that isn't LF or CR LF"
}

fn is_line_break(character: Char) -> Bool {
  character is '\n'..='\r' | '\u{85}' | '\u{2028}' | '\u{2029}'
}

pub fn find_stray_break(text: Str) -> StrayBreak? {
  claim (result is none) == has_no_stray_break(text)

  at = try text.lines().find_where(line => line.trim().char_list().any(is_line_break))
  StrayBreak { line_number: at + 1 }
}

// Returns the lines that have any words, numbered from 1.
pub fn split(text: Str) -> List<Line> {
  claim result.map(line => line.words) == statements(text)

  var lines = List<Line>()
  for index, line in text.lines() {
    words = line.cut('#').0.words().list()
    if not words.is_empty() { lines.push(Line { number: index + 1, words }) }
  }

  lines
}

test "comments, blank lines, CR LF and a byte-order mark are ignored" {
  expect split("\u{feff}a  b # c\r\n\r\n# d\n\te")
    == [Line { number: 1, words: ["a", "b"] }, Line { number: 4, words: ["e"] }]
}

test "a line break is stray unless it's LF or CR LF, or just space at a line's edge" {
  stray = each("\r", "\u{b}", "\u{c}", "\u{85}", "\u{2028}", "\u{2029}")
  expect find_stray_break("a\n# b{stray}c\n") == StrayBreak { line_number: 2 }
  expect find_stray_break("a\tb\r\n\u{c}\n\u{c}Å…\r") is none
}
