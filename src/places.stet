// The two places that a character can have in a name.
import ./ranges { Range }

pub type Place = first | later

// The place of the character that has this many others before it.
pub fn place_at(position: Int) -> Place {
  claim (result is :first) == (position == 0)

  if position == 0 { :first } else { :later }
}

// The characters that a recipe allows. It's `by_place` if any line names a place, even if the two
// come out equal.
pub type Allowed = anywhere(List<Range>) | by_place(first: List<Range>, later: List<Range>)

pub spec fn Allowed.at(self, place: Place) -> [Range] {
  match self {
    :anywhere(ranges) => ranges
    :by_place(first, later) => if place is :first { first } else { later }
  }
}
