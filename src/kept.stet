// The names on a recipe's `keep` lines, and the characters that they need.
import ./places { Place, place_at }
import ./ranges { Code, Range, character_count, covers }

// Whether the name has the character in this place, or anywhere if there's no place.
pub spec fn needs(name: [u8], place: Place?, code: Int) -> Bool {
  any at, found in utf8_chars(name) {
    found == code and (place is none or (place == :first) == (at == 0))
  }
}

// Whether the name has none of the spaces beyond ASCII, which look like the gap between two names.
pub spec fn has_no_space(name: [u8]) -> Bool {
  every code in utf8_chars(name) {
    code is not 0xA0 | 0x1680 | 0x2000..=0x200A | 0x202F | 0x205F | 0x3000
  }
}

// The claims about what's allowed only cover the numbers up to 10FFFF, and the prover doesn't see
// by itself that a name has no others. `Recipe.evaluate` needs that to show that kept names are
// accepted.
pub proof fn has_only_codes(name: Str) {
  claim every code in utf8_chars(name) { 0 <= code < character_count }

  prove name.char_list().map(character => Int(character)) == utf8_chars(name)
}

fn is_space(character: Char) -> Bool {
  character is '\u{a0}' | '\u{1680}' | '\u{2000}'..='\u{200a}' | '\u{202f}' | '\u{205f}'
    | '\u{3000}'
}

pub fn first_space(name: Str) -> Char? {
  claim (result is none) == has_no_space(name)

  name.char_list().first_where(is_space)
}

fn needed_by(name: Str, place: Place?) -> List<Code> {
  claim every code: Code { result.has(code) == needs(name, place, code) }

  var codes = List<Code>()
  for at, character in name.char_list() {
    if place is none or place == place_at(at) { codes.push(Int(character)) }
  }

  codes
}

// Returns the characters that the names have in this place, or anywhere if there's no place.
pub fn to_ranges(names: [Text], place: Place?) -> List<Range> {
  claim every code: Code {
    covers(result, code) == any name in names { needs(name, place, code) }
  }

  // Many names share few characters.
  var codes = Set<Code>()
  for name in names { codes.extend(needed_by(name, place)) }
  codes.map(code => Range { first: code, last: code })
}

// Returns the first name that has the character in this place, or anywhere if there's no place.
pub fn first_to_need(names: [Text], place: Place?, code: Code) -> Text {
  names.first_where(name => needed_by(name, place).has(code))
    else panic("the character came from one of these names")
}
