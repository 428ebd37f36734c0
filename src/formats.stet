// Reads the character database's two kinds of file. README.md describes them.
import codec
import sha256
import ./lines { Line }
import ./ranges { Code, Range }

// The name of an edition or a file. It's safe to print, and to use as one part of a URL's path.
pub type Name = Text
  where is_name(it), "must be letters, digits, dots, dashes or underscores, with no dot first"

fn is_name(text: Str) -> Bool {
  not text.is_empty()
    and not text.starts_with(".")
    and text.bytes.all(byte => byte.is_letter() or byte.is_digit() or byte is '.' | '-' | '_')
}

// A line of an edition's index.
pub data Listing { file: Name, checksum: List<u8> }

// A line of a property file: these characters have this property.
pub data Entry { range: Range, property: Text }

// `edition` is the one that the file itself declares, and `contents` is what it was parsed from.
pub type PropertyFile {
  pub readonly edition: Name,
  pub readonly entries: List<Entry>,
  pub readonly contents: ProofOnly<List<u8>>,
}
  claim is_property_file(@contents, @edition, @entries)

// ## What the files say

// The words of each record, or none unless the file is whole and declares this edition.
spec fn records_of(contents: [u8], edition: Str) -> [[[u8]]]? {
  if contents.size > Size.max_items() { return none }  // No real list is this long.
  all = lines.statements(try contents.utf8())
  if all.size < 2 { return none }
  ["edition", declared] = all[0] else return none
  ["end", count] = all[all.size - 1] else return none
  if declared != edition or count.parse_digits(10) != all.size - 2 { return none }
  all[1..all.size - 1]
}

spec fn Listing.is_written_as(self, words: [[u8]]) -> Bool {
  words is [hex, file] and codec.from_hex(hex) == @checksum and file == @file
}

spec fn is_range(codes: [u8], range: Range) -> Bool {
  (codes.parse_digits(16) == range.first and range.last == range.first)
    or any dots in 0..codes.size - 1 {
      codes[..dots].parse_digits(16) == range.first
        and codes[dots..dots + 2] == "..".bytes
        and codes[dots + 2..].parse_digits(16) == range.last
    }
}

spec fn Entry.is_written_as(self, words: [[u8]]) -> Bool {
  words is [codes, property] and is_range(codes, @range) and property == @property
}

// Each record is one listing, in order, and none is left out.
pub spec fn is_index(contents: [u8], edition: Str, listings: [Listing]) -> Bool {
  records_of(contents, edition) is some(records)
    and listings.size == records.size
    and every at, listing in listings { listing.is_written_as(records[at]) }
}

// Each record is one entry, in order, and none is left out.
pub spec fn is_property_file(contents: [u8], edition: Str, entries: [Entry]) -> Bool {
  records_of(contents, edition) is some(records)
    and entries.size == records.size
    and every at, entry in entries { entry.is_written_as(records[at]) }
}

// ## Parsing

pub type Problem =
  | not_utf8
  | truncated
  | no_edition
  | other_edition(Name)
  | bad_listing(line_number: Int)
  | bad_entry(line_number: Int)
  | wrong_checksum

pub fn Problem.message(self) -> Text {
  match self {
    :not_utf8 => "it isn't UTF-8"
    :truncated => "it's truncated, or its last line isn't `end` and the number of its records"
    :no_edition => "it doesn't begin with its edition"
    :other_edition(edition) => "it belongs to edition {edition}"
    :bad_listing(number) => "line {number} should be a SHA-256 checksum and a file's name"
    :bad_entry(number) => "line {number} should be a range within 0..10FFFF and a property"
    :wrong_checksum => "it doesn't match its checksum in the index"
  }
}

// Both kinds of file are an `edition` line, the records, and an `end` line that counts them.
type Frame { edition: Name, records: List<Line> }

fn read_frame(take all: List<Line>, wanted: Name) -> Frame {
  claim if succeeds {
    all.size >= 2
      and all[0].words is ["edition", declared]
      and declared == wanted
      and all[all.size - 1].words is ["end", count]
      and count.parse_digits(10) == all.size - 2
      and result.edition == wanted
      and result.records == all[1..all.size - 1]
  }

  if all.size < 2 { fail Problem.truncated }
  ["end", count] = all[all.size - 1].words else fail Problem.truncated
  if count.parse_digits(10) != all.size - 2 { fail Problem.truncated }

  ["edition", declared] = all[0].words else fail Problem.no_edition
  edition = Name.of(declared) else fail Problem.no_edition
  if edition != wanted { fail Problem.other_edition(edition) }

  Frame { edition, records: all[1..all.size - 1] }
}

fn parse_listing(words: [Str]) -> Listing? {
  claim if result is some(listing) { listing.is_written_as(words) }

  [hex, file] = words else return none
  checksum = try codec.from_hex(hex)
  if checksum.size != 32 { return none }
  Listing { file: try Name.of(file), checksum }
}

pub fn parse_index(contents: [u8], edition: Name) -> List<Listing> {
  claim if succeeds { is_index(contents, edition, result) }

  text = contents.utf8() else fail Problem.not_utf8
  frame = read_frame(lines.split(text), edition)
  frame.records.map(line => parse_listing(line.words) else fail Problem.bad_listing(line.number))
}

fn parse_code(hex: Str) -> Code? { Code.of(try hex.parse_digits(16)) }

fn parse_entry(words: [Str]) -> Entry? {
  claim if result is some(entry) { entry.is_written_as(words) }

  [codes, property] = words else return none
  (start, end) = codes.cut_text("..")
  first = try parse_code(start)
  last = try parse_code(end else start)
  if first > last { return none }
  Entry { range: Range { first, last }, property }
}

pub fn parse_properties(contents: [u8], edition: Name, checksum: [u8]) -> PropertyFile {
  claim if succeeds {
    result.edition == edition
      and result.contents == contents
      and sha256.sha256(contents) == checksum
  }

  text = contents.utf8() else fail Problem.not_utf8
  frame = read_frame(lines.split(text), edition)

  // This comes after the frame's checks, which say more about what's wrong.
  if sha256.sha256(contents) != checksum { fail Problem.wrong_checksum }

  entries =
    frame.records.map(line => parse_entry(line.words) else fail Problem.bad_entry(line.number))
  PropertyFile { edition: frame.edition, entries, contents: proof_only(contents) }
}
