// The hobbyist's rule for which characters a name may have.
import ./database { Database }
import ./lines { Line, StrayBreak }
import ./ranges { Range, character_count, covers }
import ./terms { Term }

pub type Verb = include | exclude

// One line of a recipe.
pub data Clause { verb: Verb, terms: List<Term> }

pub data Recipe { clauses: List<Clause> }

// ## What a recipe's text says

spec fn Clause.is_written_as(self, words: [[u8]]) -> Bool {
  words.size == 1 + @terms.size
    and words[0] == @verb.name
    and every at, term in @terms { term.is_written_as(words[1 + at]) }
}

// Each line is one clause, in order, and none is left out.
pub spec fn Recipe.is_written_as(self, text: Str) -> Bool {
  statements = lines.statements(text)
  @clauses.size == statements.size
    and every at, clause in @clauses { clause.is_written_as(statements[at]) }
}

spec fn is_clause(words: [[u8]]) -> Bool {
  words is ["include", _, ..] | ["exclude", _, ..]
    and every word in words[1..] { terms.is_well_formed(word) }
}

// A line that isn't understood is never skipped, since it may be a misspelled exclusion.
pub spec fn is_well_formed(text: Str) -> Bool {
  statements = lines.statements(text)
  lines.has_no_stray_break(text)
    and (every words in statements { is_clause(words) })
    and (any words in statements { words is ["include", ..] })
}

// ## Parsing

pub type Mistake =
  | bad_line(line_number: Int)
  | bad_characters(line_number: Int, word: Text)
  | stray_break(StrayBreak)
  | nothing_included

pub fn Mistake.message(self) -> Text {
  match self {
    :bad_line(number) =>
      "line {number} should be `include` or `exclude`, and then properties or characters"
    :bad_characters(number, word) =>
      "line {number} has {word}, which should be a character such as U+0024 (4 to 6 hex digits, "
        + "at most 10FFFF), or a range from low to high such as U+0030..U+0039"
    :stray_break(stray) => stray.message()
    :nothing_included => "it includes no property or character"
  }
}

fn parse_clause(line: Line) -> Clause {
  claim if succeeds { result.is_written_as(line.words) }
  claim succeeds == is_clause(line.words)

  verb: Verb = match line.words {
    ["include", _, ..] => :include
    ["exclude", _, ..] => :exclude
    else => fail Mistake.bad_line(line.number)
  }

  named = line.words[1..].map(word => {
    terms.parse(word) else fail Mistake.bad_characters(line.number, word)
  })

  Clause { verb, terms: named }
}

pub fn parse(text: Str) -> Recipe {
  claim if succeeds { result.is_written_as(text) }

  claim succeeds == is_well_formed(text)

  // A comment would run on over such a break, and swallow what looks like the next line.
  if lines.find_stray_break(text) is some(stray) { fail Mistake.stray_break(stray) }

  clauses = lines.split(text).map(line => parse_clause(line))
  if not clauses.any(clause => clause.verb == :include) { fail Mistake.nothing_included }
  Recipe { clauses }
}

// ## What a recipe means

// Whether a line with this verb has the character, by a property or by its number.
spec fn Recipe.says(self, verb: Verb, source: Database, code: Int) -> Bool {
  any clause in @clauses {
    clause.verb == verb and any term in clause.terms { term.has(source, code) }
  }
}

pub spec fn Recipe.allows(self, source: Database, code: Int) -> Bool {
  @says(:include, source, code) and not @says(:exclude, source, code)
}

pub spec fn Recipe.is_known_to(self, source: Database) -> Bool {
  every clause in @clauses {
    every term in clause.terms {
      if term is :property(property) { source.knows(property) }
    }
  }
}

// ## Evaluating

pub data UnknownProperty { edition: Text, property: Text }

fn Recipe.terms_to(self, verb: Verb) -> List<Term> {
  var found = List<Term>()
  for clause in @clauses {
    if clause.verb == verb { found.extend(clause.terms) }
  }

  found
}

pub fn Recipe.evaluate(self, source: Database) -> List<Range> {
  claim succeeds == @is_known_to(source)
  claim if succeeds {
    every code in 0..character_count { covers(result, code) == @allows(source, code) }
  }

  // No line of any file can give an allowed character an excluded property.
  claim if succeeds {
    every clause in @clauses {
      every file in source.files {
        every entry in file.entries {
          if clause.verb == :exclude and clause.terms.has(:property(entry.property)) {
            every code in entry.range.first..=entry.range.last { not covers(result, code) }
          }
        }
      }
    }
  }

  (included, excluded) = (@terms_to(:include), @terms_to(:exclude))
  for term in included + excluded {
    if term is :property(property) and not source.knows(property) {
      fail UnknownProperty { edition: source.edition, property }
    }
  }

  ranges.difference(terms.to_ranges(included, source), terms.to_ranges(excluded, source))
}
