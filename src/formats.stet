// Reads the character database's two kinds of file. README.md describes them.
import codec
import sha256
import ./lines { Line }
import ./ranges { Code, Range }

// The name of an edition or a file. It's safe to print, and to use as one part of a URL's path.
pub type Name = Text
  where is_name(it), "must be letters, digits, dots, dashes or underscores, with no dot first"

fn is_name(text: Str) -> Bool {
  not text.is_empty()
    and not text.starts_with(".")
    and text.bytes.all(byte => byte.is_letter() or byte.is_digit() or byte is '.' | '-' | '_')
}

// A line of an edition's index.
pub data Listing { file: Name, checksum: List<u8> }

// A line of a property file: these characters have this property.
pub data Entry { range: Range, property: Text }

// `edition` is the one that the file itself declares.
pub type PropertyFile { pub readonly edition: Name, pub readonly entries: List<Entry> }

pub type Problem =
  | not_utf8
  | truncated
  | no_edition
  | other_edition(Name)
  | bad_listing(line_number: Int)
  | bad_entry(line_number: Int)
  | wrong_checksum

pub fn Problem.message(self) -> Text {
  match self {
    :not_utf8 => "it isn't UTF-8"
    :truncated => "it's truncated, or its last line isn't `end` and the number of its records"
    :no_edition => "it doesn't begin with its edition"
    :other_edition(edition) => "it belongs to edition {edition}"
    :bad_listing(number) => "line {number} should be a SHA-256 checksum and a file's name"
    :bad_entry(number) => "line {number} should be a range within 0..10FFFF and a property"
    :wrong_checksum => "it doesn't match its checksum in the index"
  }
}

// Both kinds of file are an `edition` line, the records, and an `end` line that counts them.
type Frame { edition: Name, records: List<Line> }

fn read_frame(take all: List<Line>, wanted: Name) -> Frame {
  claim if succeeds {
    all.size >= 2
      and all[0].words is ["edition", declared]
      and declared == wanted
      and all[all.size - 1].words is ["end", count]
      and count.parse_digits(10) == all.size - 2
      and result.edition == wanted
      and result.records == all[1..all.size - 1]
  }

  if all.size < 2 { fail Problem.truncated }
  ["end", count] = all[all.size - 1].words else fail Problem.truncated
  if count.parse_digits(10) != all.size - 2 { fail Problem.truncated }

  ["edition", declared] = all[0].words else fail Problem.no_edition
  edition = Name.of(declared) else fail Problem.no_edition
  if edition != wanted { fail Problem.other_edition(edition) }

  Frame { edition, records: all[1..all.size - 1] }
}

fn parse_listing(words: [Str]) -> Listing? {
  [hex, file] = words else return none
  checksum = try codec.from_hex(hex)
  if checksum.size != 32 { return none }
  Listing { file: try Name.of(file), checksum }
}

pub fn parse_index(contents: [u8], edition: Name) -> List<Listing> {
  text = contents.utf8() else fail Problem.not_utf8
  frame = read_frame(lines.split(text), edition)
  frame.records.map(line => parse_listing(line.words) else fail Problem.bad_listing(line.number))
}

fn parse_code(hex: Str) -> Code? { Code.of(try hex.parse_digits(16)) }

fn parse_entry(words: [Str]) -> Entry? {
  [codes, property] = words else return none
  (start, end) = codes.cut_text("..")
  first = try parse_code(start)
  last = try parse_code(end else start)
  if first > last { return none }
  Entry { range: Range { first, last }, property }
}

pub fn parse_properties(contents: [u8], edition: Name, checksum: [u8]) -> PropertyFile {
  claim if succeeds {
    result.edition == edition and sha256.sha256(contents) == checksum
  }

  text = contents.utf8() else fail Problem.not_utf8
  frame = read_frame(lines.split(text), edition)

  // This comes after the frame's checks, which say more about what's wrong.
  if sha256.sha256(contents) != checksum { fail Problem.wrong_checksum }

  entries =
    frame.records.map(line => parse_entry(line.words) else fail Problem.bad_entry(line.number))
  PropertyFile { edition: frame.edition, entries }
}
