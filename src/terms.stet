// The words that follow `include` or `exclude` in a recipe: properties, characters and ranges.
import ./database { Database }
import ./ranges { Code, Range, covers }

pub type Term = property(Text) | characters(Range)

// The number that a word such as U+0024 stands for, which may be too high for a character.
spec fn number_of(word: [u8]) -> Int? {
  if word is ['U', '+', ..] and 4 <= word.size - 2 <= 6 { word[2..].parse_digits(16) } else { none }
}

spec fn spells(word: [u8], range: Range) -> Bool {
  (number_of(word) == range.first and range.last == range.first) or any dots in 0..word.size - 1 {
    number_of(word[..dots]) == range.first
      and word[dots..dots + 2] == "..".bytes
      and number_of(word[dots + 2..]) == range.last
  }
}

pub spec fn Term.is_written_as(self, word: [u8]) -> Bool {
  match self {
    :property(name) => name == word and word is not ['U', '+', ..]
    :characters(range) => spells(word, range)
  }
}

pub spec fn is_well_formed(word: [u8]) -> Bool {
  word is not ['U', '+', ..] or any range: Range { spells(word, range) }
}

fn parse_code(word: Str) -> Code? {
  digits = try word.strip_prefix("U+")
  if digits.size is not 4..=6 { return none }
  Code.of(try digits.parse_digits(16))
}

pub fn parse(word: Str) -> Term? {
  claim if result is some(term) { term.is_written_as(word) }
  claim (result is not none) == is_well_formed(word)

  if not word.starts_with("U+") { return :property(word) }

  (start, end) = word.cut_text("..")
  first = try parse_code(start)
  last = try parse_code(end else start)
  if first > last { return none }
  :characters(Range { first, last })
}

// Whether the term stands for this character, in this edition.
pub spec fn Term.has(self, database: Database, code: Int) -> Bool {
  match self {
    :property(name) => database.has_any(code, [name])
    :characters(range) => range.first <= code <= range.last
  }
}

// Returns the characters that at least one of the terms stands for.
pub fn to_ranges(terms: [Term], database: Database) -> List<Range> {
  claim every code: Int {
    covers(result, code) == any term in terms { term.has(database, code) }
  }

  var properties = List<Text>(), named = List<Range>()
  for done, term in terms {
    invariant every name: Text { properties.has(name) == terms[..done].has(:property(name)) }
    invariant every range: Range { named.has(range) == terms[..done].has(:characters(range)) }

    match term {
      :property(name) => properties.push(name)
      :characters(range) => named.push(range)
    }
  }

  database.ranges_with(properties) + named
}
