// The names on a recipe's `keep` lines, and the characters that they need.
import ./places { Place, place_at }
import ./ranges { Range, covers }

// Whether the name has the character in this place, or anywhere if there's no place.
pub spec fn needs(name: [u8], place: Place?, code: Int) -> Bool {
  any at, found in utf8_chars(name) {
    found == code and (place is none or (place == :first) == (at == 0))
  }
}

fn name_ranges(name: Str, place: Place?) -> List<Range> {
  claim every code: Int { covers(result, code) == needs(name, place, code) }

  var found = List<Range>()
  for at, character in name.char_list() {
    if place is none or place == place_at(at) {
      found.push(Range { first: Int(character), last: Int(character) })
    }
  }

  found
}

// Returns the characters that the names have in this place, or anywhere if there's no place.
pub fn to_ranges(names: [Text], place: Place?) -> List<Range> {
  claim every code: Int {
    covers(result, code) == any name in names { needs(name, place, code) }
  }

  names.flat_map(name => name_ranges(name, place))
}

// Returns the first name that has the character in this place, or anywhere if there's no place.
pub fn first_to_need(names: [Text], place: Place?, code: Int) -> Text {
  names.first_where(name => name_ranges(name, place).any(range => range.first == code))
    else panic("the character came from one of these names")
}
