// Parses a file of edition 15 whose checksum is right.
fn parse(contents: [u8]) -> PropertyFile {
  parse_properties(contents, "15", sha256.sha256(contents))
}

test "a property file has ranges and single characters" {
  file = parse("# Letters\nedition 15\n0041..005a Letter # A to Z\n10FFFF Last\nend 2\n")
  expect file.entries == [
    Entry { range: Range { first: 0x41, last: 0x5A }, property: "Letter" },
    Entry { range: Range { first: 0x10_FFFF, last: 0x10_FFFF }, property: "Last" },
  ]
}

// The claims say that what's parsed is right, but not that a good file is accepted.
test "any ranges are accepted, however the lines end" (spans: List<Range>, has_returns: Bool) {
  end = if has_returns { "\r\n" } else { "\n" }
  records = spans.map(span => "{span.first.hex(4)}..{span.last.hex(1)}\tLetter # A{end}").join("")
  file = parse("edition 15{end}{records}end {spans.size}{end}")
  expect file.entries == spans.map(range => Entry { range, property: "Letter" })
}

test "surrogates are character numbers like any other" {
  expect parse("edition 15\nD800..DFFF Surrogate\nend 1\n").entries
    == [Entry { range: Range { first: 0xD800, last: 0xDFFF }, property: "Surrogate" }]
}

test "a file that's cut anywhere is truncated, even if its checksum was taken afterward" {
  whole = "edition 15\n{"0041..005A Letter\n".repeat(11)}end 11"
  expect parse(whole).entries.size == 11
  for size in 0..whole.size { expect parse(whole.bytes[..size]) fails :truncated }
}

test "a file that has lost a line from its middle is refused" {
  expect parse("edition 15\n41 Letter\nend 2\n") fails :truncated
}

test "a file has to declare the edition that was asked for" {
  expect parse("edition 15.1\nend 0\n") fails :other_edition("15.1")
  expect parse("41 Letter\nend 0\n") fails :no_edition
  expect parse("edition ../15\nend 0\n") fails :no_edition
}

test "two editions can't hide in one file" {
  expect parse("edition 15\nedition 16\n41 Letter\nend 2\n") fails :bad_entry(2)
}

test "a malformed entry is refused" {
  entry = each(
    "110000 A",
    "5A..41 A",
    "41.. A",
    "..41 A",
    "-1 A",
    "U+41 A",
    "41",
    "41 A B",
    "FFFFFFFFFFFFFFFFF A",
  )
  expect parse("edition 15\n{entry}\nend 1\n") fails :bad_entry(2)
}

test "a damaged file is refused" {
  checksum = sha256.sha256("edition 15\n41 Letter\nend 1\n")
  expect parse_properties("edition 15\n42 Letter\nend 1\n", "15", checksum) fails :wrong_checksum
  expect parse([0xFF]) fails :not_utf8
  expect parse_index([0xFF], "15") fails :not_utf8
}

test "an index lists files with their checksums" {
  index = "edition 15\n{"ab".repeat(32)}  letters.txt\nend 1"
  expect parse_index(index, "15")
    == [Listing { file: "letters.txt", checksum: List.filled(32, u8(0xAB)) }]
  expect parse_index(index, "16") fails :other_edition("15")
  for size in 0..index.size {
    expect parse_index(index.bytes[..size], "15") fails :truncated
  }
}

test "an index can't name a file outside its edition, or lack a whole checksum" {
  hex = "ab".repeat(32)
  for listing in ["{hex} ../14/a.txt", "{hex} ..", "{hex} a/b", "{hex[2..]} a.txt", "a.txt"] {
    expect parse_index("edition 15\n{listing}\nend 1\n", "15") fails :bad_listing(2)
  }
}
