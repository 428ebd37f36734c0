// The hobbyist's rule for which characters a name may have.
import ./database { Database }
import ./lines { StrayBreak }
import ./ranges { Range, character_count, covers }

pub data Recipe { included: List<Text>, excluded: List<Text> }

pub type Mistake = bad_line(line_number: Int) | stray_break(StrayBreak) | nothing_included

pub fn Mistake.message(self) -> Text {
  match self {
    :bad_line(number) => "line {number} should be `include` or `exclude`, and then properties"
    :stray_break(stray) => stray.message()
    :nothing_included => "it includes no property"
  }
}

// Whether a line of the text begins with `verb`, and goes on to name the property.
spec fn says(text: Str, verb: Str, property: Str) -> Bool {
  any words in lines.statements(text) {
    words.size > 0 and words[0] == verb and words[1..].has(property)
  }
}

pub spec fn Recipe.is_written_as(self, text: Str) -> Bool {
  every property: Text {
    @included.has(property) == says(text, "include", property)
      and @excluded.has(property) == says(text, "exclude", property)
  }
}

// A line that isn't understood is never skipped, since it may be a misspelled exclusion.
pub spec fn is_well_formed(text: Str) -> Bool {
  statements = lines.statements(text)
  lines.has_no_stray_break(text)
    and (every words in statements { words is ["include", _, ..] | ["exclude", _, ..] })
    and (any words in statements { words is ["include", _, ..] })
}

pub fn parse(text: Str) -> Recipe {
  claim if succeeds { result.is_written_as(text) }

  claim succeeds == is_well_formed(text)

  // A comment would run on over such a break, and swallow what looks like the next line.
  if lines.find_stray_break(text) is some(stray) { fail Mistake.stray_break(stray) }

  var recipe = Recipe { included: [], excluded: [] }
  for line in lines.split(text) {
    properties = line.words[1..]
    match line.words {
      ["include", _, ..] => for property in properties { recipe.included.push(property) }
      ["exclude", _, ..] => for property in properties { recipe.excluded.push(property) }
      else => fail Mistake.bad_line(line.number)
    }
  }

  if recipe.included.is_empty() { fail Mistake.nothing_included }
  recipe
}

// What a recipe means.
pub spec fn Recipe.allows(self, source: Database, code: Int) -> Bool {
  source.has_any(code, @included) and not source.has_any(code, @excluded)
}

pub spec fn Recipe.is_known_to(self, source: Database) -> Bool {
  (every property in @included { source.knows(property) })
    and (every property in @excluded { source.knows(property) })
}

pub data UnknownProperty { edition: Text, property: Text }

pub fn Recipe.evaluate(self, source: Database) -> List<Range> {
  claim succeeds == @is_known_to(source)
  claim if succeeds {
    every code in 0..character_count { covers(result, code) == @allows(source, code) }
  }

  // No line of any file can give an allowed character an excluded property.
  claim if succeeds {
    every file in source.files {
      every entry in file.entries {
        if @excluded.has(entry.property) {
          every code in entry.range.first..=entry.range.last { not covers(result, code) }
        }
      }
    }
  }

  for property in @included + @excluded {
    if not source.knows(property) { fail UnknownProperty { edition: source.edition, property } }
  }

  ranges.difference(source.ranges_with(@included), source.ranges_with(@excluded))
}
