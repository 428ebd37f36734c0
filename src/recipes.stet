// The hobbyist's rule for which characters a name may have.
import ./database { Database }
import ./kept
import ./lines { Line, StrayBreak }
import ./places { Allowed, Place }
import ./ranges { Range, character_count, covers }
import ./terms { Term }

pub type Verb = include | exclude

// A line that includes or excludes. A plain line has no place.
pub data Clause { place: Place?, verb: Verb, terms: List<Term> }

pub data Recipe { clauses: List<Clause>, kept_names: List<Text> }

// ## What a recipe's text says

spec fn place_of(words: [[u8]]) -> Place? {
  match words {
    ["first", ..] => :first
    ["later", ..] => :later
    else => none
  }
}

spec fn verb_position(words: [[u8]]) -> Int {
  if place_of(words) is none { 0 } else { 1 }
}

spec fn Clause.is_written_as(self, words: [[u8]]) -> Bool {
  start = verb_position(words)
  words.size == start + 1 + @terms.size
    and @place == place_of(words)
    and words[start] == @verb.name
    and every at, term in @terms { term.is_written_as(words[start + 1 + at]) }
}

spec fn is_keep_line(words: [[u8]]) -> Bool { words is ["keep", _, ..] }

// Every word after `keep` is a name, and each other line is one clause. They're in order, and none
// is left out.
spec fn Recipe.has_lines(self, statements: [[[u8]]]) -> Bool {
  others = statements.filter(words => not is_keep_line(words))
  @kept_names == statements.filter(words => is_keep_line(words)).flat_map(words => words[1..])
    and @clauses.size == others.size
    and every at, clause in @clauses { clause.is_written_as(others[at]) }
}

pub spec fn Recipe.is_written_as(self, text: Str) -> Bool { @has_lines(lines.statements(text)) }

spec fn is_clause(words: [[u8]]) -> Bool {
  start = verb_position(words)
  words[start..] is ["include", _, ..] | ["exclude", _, ..]
    and every word in words[start + 1..] { terms.is_well_formed(word) }
}

spec fn is_statement(words: [[u8]]) -> Bool {
  is_clause(words) or (is_keep_line(words) and every name in words[1..] { kept.has_no_space(name) })
}

// A line that isn't understood is never skipped, since it may be a misspelled exclusion.
pub spec fn is_well_formed(text: Str) -> Bool {
  statements = lines.statements(text)
  lines.has_no_stray_break(text)
    and (every words in statements { is_statement(words) })
    and (any words in statements { words is ["include", ..] | ["first", "include", ..] })
    and (any words in statements { words is ["include", ..] | ["later", "include", ..] })
}

// ## Parsing

pub type Mistake =
  | bad_line(line_number: Int)
  | bad_characters(line_number: Int, word: Text)
  | space_in_name(line_number: Int, space: Char)
  | stray_break(StrayBreak)
  | nothing_included
  | nothing_included_for(Place)

pub fn Mistake.message(self) -> Text {
  match self {
    :bad_line(number) =>
      "line {number} should be `include` or `exclude`, and then properties or characters. "
        + "It may begin with `first` or `later`. Or it should be just `keep`, and then names"
    :bad_characters(number, word) =>
      "line {number} has {word}, which should be a character such as U+0024 (4 to 6 hex digits, "
        + "at most 10FFFF), or a range from low to high such as U+0030..U+0039"
    :space_in_name(number, space) =>
      "line {number} has U+{Int(space).hex(4).upper_ascii()}, a space that a kept name can't hold. "
        + "Put ASCII spaces between names"
    :stray_break(stray) => stray.message()
    :nothing_included => "it includes no property or character for `first` or `later`"
    :nothing_included_for(place) => "it includes no property or character for `{place.name}`"
  }
}

fn parse_clause(line: Line) -> Clause {
  claim if succeeds { result.is_written_as(line.words) }
  claim succeeds == is_clause(line.words)

  place: Place? = match line.words {
    ["first", ..] => :first
    ["later", ..] => :later
    else => none
  }

  start = if place is none { 0 } else { 1 }
  verb: Verb = match line.words[start..] {
    ["include", _, ..] => :include
    ["exclude", _, ..] => :exclude
    else => fail Mistake.bad_line(line.number)
  }

  named = line.words[start + 1..].map(word => {
    terms.parse(word) else fail Mistake.bad_characters(line.number, word)
  })

  Clause { place, verb, terms: named }
}

fn parse_kept_name(word: Str, line_number: Int) -> Text {
  if kept.first_space(word) is some(space) { fail Mistake.space_in_name(line_number, space) }
  word
}

fn parse_lines(written: [Line]) -> Recipe {
  spec statements = written.map(line => line.words)
  claim if succeeds { result.has_lines(statements) }
  claim succeeds == every words in statements { is_statement(words) }

  var recipe = Recipe { clauses: [], kept_names: [] }
  for line in written {
    if line.words is ["keep", _, ..] {
      recipe.kept_names.append(line.words[1..].map(word => parse_kept_name(word, line.number)))
    } else {
      recipe.clauses.push(parse_clause(line))
    }
  }

  recipe
}

fn Clause.applies_to(self, place: Place) -> Bool { @place is none or @place == place }

fn has_include(clauses: [Clause], place: Place) -> Bool {
  clauses.any(clause => clause.verb == :include and clause.applies_to(place))
}

pub fn parse(text: Str) -> Recipe {
  claim if succeeds { result.is_written_as(text) }

  claim succeeds == is_well_formed(text)

  // A comment would run on over such a break, and swallow what looks like the next line.
  if lines.find_stray_break(text) is some(stray) { fail Mistake.stray_break(stray) }

  recipe = parse_lines(lines.split(text))
  match (has_include(recipe.clauses, :first), has_include(recipe.clauses, :later)) {
    (true, true) => recipe
    (true, false) => fail Mistake.nothing_included_for(:later)
    (false, true) => fail Mistake.nothing_included_for(:first)
    (false, false) => fail Mistake.nothing_included
  }
}

// ## What a recipe means

// Whether a line with this verb has the character for this place, by a property or by its number.
spec fn Recipe.says(self, verb: Verb, source: Database, place: Place, code: Int) -> Bool {
  any clause in @clauses {
    clause.verb == verb
      and (clause.place else place) == place
      and any term in clause.terms { term.has(source, code) }
  }
}

// In a recipe with no places, a kept character may be anywhere in a name.
spec fn Recipe.keeps(self, place: Place, code: Int) -> Bool {
  any name in @kept_names {
    kept.needs(name, if @has_places() { place } else { none }, code)
  }
}

pub spec fn Recipe.allows(self, source: Database, place: Place, code: Int) -> Bool {
  (@says(:include, source, place, code) or @keeps(place, code))
    and not @says(:exclude, source, place, code)
}

pub spec fn Recipe.has_places(self) -> Bool {
  any clause in @clauses { clause.place is not none }
}

spec fn Clause.is_known_to(self, source: Database) -> Bool {
  every term in @terms {
    if term is :property(property) { source.knows(property) }
  }
}

pub spec fn Recipe.is_known_to(self, source: Database) -> Bool {
  every clause in @clauses { clause.is_known_to(source) }
}

// Whether a kept name needs a character that's excluded from this place.
pub spec fn Recipe.clashes(self, source: Database, place: Place) -> Bool {
  any code in 0..character_count { @keeps(place, code) and @says(:exclude, source, place, code) }
}

// ## Evaluating

pub data UnknownProperty { edition: Text, property: Text }

// A kept name needs a character that's excluded. There's no place if the recipe has none.
pub data Clash { edition: Text, name: Text, place: Place?, code: Int }

pub fn Clash.message(self) -> Text {
  character = "U+{@code.hex(4).upper_ascii()}"
  from = if @place is some(place) { " from `{place.name}`" } else { "" }
  "can't keep {@name} in edition {@edition}, because the recipe excludes {character}{from}"
}

fn Recipe.terms_to(self, verb: Verb, place: Place) -> List<Term> {
  claim every term: Term {
    result.has(term) == any clause in @clauses {
      clause.verb == verb and clause.applies_to(place) and clause.terms.has(term)
    }
  }

  var found = List<Term>()
  for clause in @clauses {
    if clause.verb == verb and clause.applies_to(place) { found.extend(clause.terms) }
  }

  found
}

fn Recipe.is_plain(self) -> Bool { @clauses.all(clause => clause.place is none) }

fn Recipe.allowed_at(self, place: Place, source: Database) -> List<Range> {
  claim succeeds
    == (not @clashes(source, place) and every clause in @clauses {
      if clause.applies_to(place) { clause.is_known_to(source) }
    })

  claim if succeeds {
    every code in 0..character_count { covers(result, code) == @allows(source, place, code) }
  }

  (included, excluded) = (@terms_to(:include, place), @terms_to(:exclude, place))
  for term in included + excluded {
    if term is :property(property) and not source.knows(property) {
      fail UnknownProperty { edition: source.edition, property }
    }
  }

  kept_place: Place? = if @is_plain() { none } else { place }
  needed = kept.to_ranges(@kept_names, kept_place)
  (listed, barred) = (terms.to_ranges(included, source), terms.to_ranges(excluded, source))
  prove every code in 0..character_count { covers(needed, code) == @keeps(place, code) }
  prove every code in 0..character_count {
    covers(listed, code) == @says(:include, source, place, code)
  }

  prove every code in 0..character_count {
    covers(barred, code) == @says(:exclude, source, place, code)
  }

  allowed = ranges.difference(listed + needed, barred)
  prove every code in 0..character_count { covers(allowed, code) == @allows(source, place, code) }

  // Neither line may win, since the table would reject a kept name or allow an excluded character.
  if ranges.difference(needed, allowed).first() is some(lost) {
    name = kept.first_to_need(@kept_names, kept_place, lost.first)
    fail Clash { edition: source.edition, name, place: kept_place, code: lost.first }
  }

  allowed
}

// Whether no character of the range is allowed in the place, or in either if there's no place.
spec fn is_kept_out(range: Range, allowed: Allowed, place: Place?) -> Bool {
  every code in range.first..=range.last {
    (place == :later or not covers(allowed.at(:first), code))
      and (place == :first or not covers(allowed.at(:later), code))
  }
}

pub fn Recipe.evaluate(self, source: Database) -> Allowed {
  claim succeeds
    == (@is_known_to(source) and not @clashes(source, :first) and not @clashes(source, :later))

  claim if succeeds { (result is :by_place(_, _)) == @has_places() }
  claim if succeeds {
    every place: Place {
      every code in 0..character_count {
        covers(result.at(place), code) == @allows(source, place, code)
      }
    }
  }

  // No line of any file can give an allowed character a property that's excluded from its place.
  claim if succeeds {
    every clause in @clauses {
      every file in source.files {
        every entry in file.entries {
          if clause.verb == :exclude and clause.terms.has(:property(entry.property)) {
            is_kept_out(entry.range, result, clause.place)
          }
        }
      }
    }
  }

  // Nor does a character get in that's excluded by its number.
  claim if succeeds {
    every clause in @clauses {
      every term in clause.terms {
        if clause.verb == :exclude and term is :characters(range) {
          is_kept_out(range, result, clause.place)
        }
      }
    }
  }

  // No kept name is rejected.
  claim if succeeds {
    every name in @kept_names {
      every at, code in utf8_chars(name) {
        covers(result.at(if at == 0 { :first } else { :later }), code)
      }
    }
  }

  prove every name in @kept_names {
    every at, code in utf8_chars(name) {
      0 <= code < character_count and @keeps(if at == 0 { :first } else { :later }, code)
    }
  } by {
    kept.has_only_codes(name)
  }

  first = @allowed_at(:first, source)
  if @is_plain() { return :anywhere(first) }
  :by_place(first, @allowed_at(:later, source))
}
