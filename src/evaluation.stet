// Works out which characters a recipe allows, in one edition.
part of recipes

// ## What a recipe means

// Whether a line with this verb has the character for this place, by a property or by its number.
spec fn Recipe.says(self, verb: Verb, database: Database, place: Place, code: Int) -> Bool {
  any clause in @clauses {
    clause.verb == verb
      and (clause.place else place) == place
      and any term in clause.terms { term.has(database, code) }
  }
}

// In a recipe with no places, a kept character may be anywhere in a name.
spec fn Recipe.keeps(self, place: Place, code: Int) -> Bool {
  any name in @kept_names {
    kept.needs(name, if @has_places() { place } else { none }, code)
  }
}

pub spec fn Recipe.allows(self, database: Database, place: Place, code: Int) -> Bool {
  (@says(:include, database, place, code) or @keeps(place, code))
    and not @says(:exclude, database, place, code)
}

pub spec fn Recipe.has_places(self) -> Bool {
  any clause in @clauses { clause.place is not none }
}

spec fn Clause.is_known_to(self, database: Database) -> Bool {
  every term in @terms {
    if term is :property(property) { database.knows(property) }
  }
}

pub spec fn Recipe.is_known_to(self, database: Database) -> Bool {
  every clause in @clauses { clause.is_known_to(database) }
}

// Whether a kept name needs a character that's excluded from this place.
pub spec fn Recipe.clashes(self, database: Database, place: Place) -> Bool {
  any code in 0..character_count {
    @keeps(place, code) and @says(:exclude, database, place, code)
  }
}

// ## Evaluating

pub data UnknownProperty { edition: Text, property: Text }

// A kept name needs a character that's excluded. There's no place if the recipe has none.
pub data Clash { edition: Text, name: Text, place: Place?, code: ranges.Code }

pub fn Clash.message(self) -> Text {
  character = ranges.notation(@code)
  from = if @place is some(place) { " from `{place.name}`" } else { "" }
  "can't keep {@name} in edition {@edition}, because the recipe excludes {character}{from}"
}

fn Recipe.terms_to(self, verb: Verb, place: Place) -> List<Term> {
  claim every term: Term {
    result.has(term) == any clause in @clauses {
      clause.verb == verb and clause.applies_to(place) and clause.terms.has(term)
    }
  }

  var found = List<Term>()
  for clause in @clauses {
    if clause.verb == verb and clause.applies_to(place) { found.extend(clause.terms) }
  }

  found
}

fn Recipe.is_plain(self) -> Bool { @clauses.all(clause => clause.place is none) }

fn Recipe.allowed_at(self, place: Place, database: Database) -> List<Range> {
  claim succeeds
    == (not @clashes(database, place) and every clause in @clauses {
      if clause.applies_to(place) { clause.is_known_to(database) }
    })

  claim if succeeds {
    every code in 0..character_count { covers(result, code) == @allows(database, place, code) }
  }

  (included, excluded) = (@terms_to(:include, place), @terms_to(:exclude, place))
  for term in included + excluded {
    if term is :property(property) and not database.knows(property) {
      fail UnknownProperty { edition: database.edition, property }
    }
  }

  kept_place: Place? = if @is_plain() { none } else { place }
  needed = kept.to_ranges(@kept_names, kept_place)
  (listed, barred) = (terms.to_ranges(included, database), terms.to_ranges(excluded, database))
  prove every code in 0..character_count { covers(needed, code) == @keeps(place, code) }
  prove every code in 0..character_count {
    covers(listed, code) == @says(:include, database, place, code)
  }

  prove every code in 0..character_count {
    covers(barred, code) == @says(:exclude, database, place, code)
  }

  allowed = ranges.difference(listed + needed, barred)
  prove every code in 0..character_count { covers(allowed, code) == @allows(database, place, code) }

  // Neither line may win, since the table would reject a kept name or allow an excluded character.
  if ranges.difference(needed, allowed).first() is some(lost) {
    name = kept.first_to_need(@kept_names, kept_place, lost.first)
    fail Clash { edition: database.edition, name, place: kept_place, code: lost.first }
  }

  allowed
}

// Whether no character of the range is allowed in the place, or in either if there's no place.
spec fn is_kept_out(range: Range, allowed: Allowed, place: Place?) -> Bool {
  every code in range.first..=range.last {
    (place == :later or not covers(allowed.at(:first), code))
      and (place == :first or not covers(allowed.at(:later), code))
  }
}

pub fn Recipe.evaluate(self, database: Database) -> Allowed {
  claim succeeds
    == (@is_known_to(database)
      and not @clashes(database, :first)
      and not @clashes(database, :later))

  claim if succeeds { (result is :by_place(_, _)) == @has_places() }
  claim if succeeds {
    every place: Place {
      every code in 0..character_count {
        covers(result.at(place), code) == @allows(database, place, code)
      }
    }
  }

  // No line of any file can give an allowed character a property that's excluded from its place.
  claim if succeeds {
    every clause in @clauses {
      every file in database.files {
        every entry in file.entries {
          if clause.verb == :exclude and clause.terms.has(:property(entry.property)) {
            is_kept_out(entry.range, result, clause.place)
          }
        }
      }
    }
  }

  // Nor does a character get in that's excluded by its number.
  claim if succeeds {
    every clause in @clauses {
      every term in clause.terms {
        if clause.verb == :exclude and term is :characters(range) {
          is_kept_out(range, result, clause.place)
        }
      }
    }
  }

  // No kept name is rejected.
  claim if succeeds {
    every name in @kept_names {
      every at, code in utf8_chars(name) {
        covers(result.at(if at == 0 { :first } else { :later }), code)
      }
    }
  }

  prove every name in @kept_names {
    every at, code in utf8_chars(name) {
      0 <= code < character_count and @keeps(if at == 0 { :first } else { :later }, code)
    }
  } by {
    kept.has_only_codes(name)
  }

  first = @allowed_at(:first, database)
  if @is_plain() { return :anywhere(first) }
  :by_place(first, @allowed_at(:later, database))
}
