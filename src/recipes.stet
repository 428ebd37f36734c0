// The hobbyist's rule for which characters a name may have, and how it's read from its text.
part evaluation

import ./database { Database }
import ./kept
import ./lines { Line, StrayBreak }
import ./places { Allowed, Place }
import ./ranges { Range, character_count, covers }
import ./terms { Term }

pub type Verb = include | exclude

// A line that includes or excludes. A plain line has no place.
pub data Clause { place: Place?, verb: Verb, terms: List<Term> }

pub data Recipe { clauses: List<Clause>, kept_names: List<Text> }

// ## What a recipe's text says

spec fn place_of(words: [[u8]]) -> Place? {
  match words {
    ["first", ..] => :first
    ["later", ..] => :later
    else => none
  }
}

spec fn verb_position(words: [[u8]]) -> Int {
  if place_of(words) is none { 0 } else { 1 }
}

spec fn Clause.is_written_as(self, words: [[u8]]) -> Bool {
  start = verb_position(words)
  words.size == start + 1 + @terms.size
    and @place == place_of(words)
    and words[start] == @verb.name
    and every at, term in @terms { term.is_written_as(words[start + 1 + at]) }
}

spec fn is_keep_line(words: [[u8]]) -> Bool { words is ["keep", _, ..] }

// Every word after `keep` is a name, and each other line is one clause. They're in order, and none
// is left out.
spec fn Recipe.has_lines(self, statements: [[[u8]]]) -> Bool {
  others = statements.filter(words => not is_keep_line(words))
  @kept_names == statements.filter(words => is_keep_line(words)).flat_map(words => words[1..])
    and @clauses.size == others.size
    and every at, clause in @clauses { clause.is_written_as(others[at]) }
}

pub spec fn Recipe.is_written_as(self, text: Str) -> Bool { @has_lines(lines.statements(text)) }

spec fn is_clause(words: [[u8]]) -> Bool {
  start = verb_position(words)
  words[start..] is ["include", _, ..] | ["exclude", _, ..]
    and every word in words[start + 1..] { terms.is_well_formed(word) }
}

spec fn is_statement(words: [[u8]]) -> Bool {
  is_clause(words) or (is_keep_line(words) and every name in words[1..] { kept.has_no_space(name) })
}

// A line that isn't understood is never skipped, since it may be a misspelled exclusion.
pub spec fn is_well_formed(text: Str) -> Bool {
  statements = lines.statements(text)
  lines.has_no_stray_break(text)
    and (every words in statements { is_statement(words) })
    and (any words in statements { words is ["include", ..] | ["first", "include", ..] })
    and (any words in statements { words is ["include", ..] | ["later", "include", ..] })
}

// ## Parsing

pub type Mistake =
  | bad_line(line_number: Int)
  | bad_characters(line_number: Int, word: Text)
  | space_in_name(line_number: Int, space: Char)
  | stray_break(StrayBreak)
  | nothing_included
  | nothing_included_for(Place)

pub fn Mistake.message(self) -> Text {
  match self {
    :bad_line(number) =>
      "line {number} should be `include` or `exclude`, and then properties or characters. "
        + "It may begin with `first` or `later`. Or it should be just `keep`, and then names"
    :bad_characters(number, word) =>
      "line {number} has {word}, which should be a character such as U+0024 (4 to 6 hex digits, "
        + "at most 10FFFF), or a range from low to high such as U+0030..U+0039"
    :space_in_name(number, space) =>
      "line {number} has {ranges.notation(Int(space))}, a space that a kept name can't hold. "
        + "Put ASCII spaces between names"
    :stray_break(stray) => stray.message()
    :nothing_included => "it includes no property or character for `first` or `later`"
    :nothing_included_for(place) => "it includes no property or character for `{place.name}`"
  }
}

fn parse_clause(line: Line) -> Clause {
  claim if succeeds { result.is_written_as(line.words) }
  claim succeeds == is_clause(line.words)

  place: Place? = match line.words {
    ["first", ..] => :first
    ["later", ..] => :later
    else => none
  }

  start = if place is none { 0 } else { 1 }
  verb: Verb = match line.words[start..] {
    ["include", _, ..] => :include
    ["exclude", _, ..] => :exclude
    else => fail Mistake.bad_line(line.number)
  }

  named = line.words[start + 1..].map(word => {
    terms.parse(word) else fail Mistake.bad_characters(line.number, word)
  })

  Clause { place, verb, terms: named }
}

fn parse_kept_name(word: Str, line_number: Int) -> Text {
  if kept.first_space(word) is some(space) { fail Mistake.space_in_name(line_number, space) }
  word
}

fn parse_lines(written: [Line]) -> Recipe {
  spec statements = written.map(line => line.words)
  claim if succeeds { result.has_lines(statements) }
  claim succeeds == every words in statements { is_statement(words) }

  var recipe = Recipe { clauses: [], kept_names: [] }
  for line in written {
    if line.words is ["keep", _, ..] {
      recipe.kept_names.append(line.words[1..].map(word => parse_kept_name(word, line.number)))
    } else {
      recipe.clauses.push(parse_clause(line))
    }
  }

  recipe
}

fn Clause.applies_to(self, place: Place) -> Bool { @place is none or @place == place }

fn has_include(clauses: [Clause], place: Place) -> Bool {
  clauses.any(clause => clause.verb == :include and clause.applies_to(place))
}

pub fn parse(text: Str) -> Recipe {
  claim if succeeds { result.is_written_as(text) }

  claim succeeds == is_well_formed(text)

  // A comment would run on over such a break, and swallow what looks like the next line.
  if lines.find_stray_break(text) is some(stray) { fail Mistake.stray_break(stray) }

  recipe = parse_lines(lines.split(text))
  match (has_include(recipe.clauses, :first), has_include(recipe.clauses, :later)) {
    (true, true) => recipe
    (true, false) => fail Mistake.nothing_included_for(:later)
    (false, true) => fail Mistake.nothing_included_for(:first)
    (false, false) => fail Mistake.nothing_included
  }
}
