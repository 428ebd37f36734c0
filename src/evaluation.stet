// Works out which characters a recipe allows, in one edition.
part of recipes

// ## What a recipe means

// Whether a line with this verb has the character for this place, by a property or by its number.
spec fn Recipe.says(self, verb: Verb, database: Database, place: Place, code: Int) -> Bool {
  any clause in @clauses {
    clause.verb == verb
      and (clause.place else place) == place
      and any term in clause.terms { term.has(database, code) }
  }
}

// In a recipe with no places, a kept character may be anywhere in a name.
spec fn Recipe.keeps(self, place: Place, code: Int) -> Bool {
  any name in @kept_names {
    kept.needs(name, if @has_places() { place } else { none }, code)
  }
}

pub spec fn Recipe.allows(self, database: Database, place: Place, code: Int) -> Bool {
  (@says(:include, database, place, code) or @keeps(place, code))
    and not @says(:exclude, database, place, code)
}

spec fn Recipe.keeps_exactly(self, place: Place, needed: [Range]) -> Bool {
  every code in 0..character_count { covers(needed, code) == @keeps(place, code) }
}

spec fn Recipe.allows_exactly(self, database: Database, place: Place, allowed: [Range]) -> Bool {
  every code in 0..character_count { covers(allowed, code) == @allows(database, place, code) }
}

pub spec fn Recipe.has_places(self) -> Bool {
  any clause in @clauses { clause.place is not none }
}

spec fn Clause.is_known_to(self, database: Database) -> Bool {
  every term in @terms {
    if term is :property(property) { database.knows(property) }
  }
}

spec fn Recipe.is_known_at(self, database: Database, place: Place) -> Bool {
  every clause in @clauses {
    if clause.applies_to(place) { clause.is_known_to(database) }
  }
}

pub spec fn Recipe.is_known_to(self, database: Database) -> Bool {
  every clause in @clauses { clause.is_known_to(database) }
}

// Whether a kept name needs a character that's excluded from this place.
pub spec fn Recipe.clashes(self, database: Database, place: Place) -> Bool {
  any code in 0..character_count {
    @keeps(place, code) and @says(:exclude, database, place, code)
  }
}

// ## Evaluating

pub data UnknownProperty { edition: Text, property: Text }

// A kept name needs a character that's excluded. There's no place if the recipe has none.
pub data Clash { edition: Text, name: Text, place: Place?, code: ranges.Code }

pub fn Clash.message(self) -> Text {
  character = ranges.notation(@code)
  from = if @place is some(place) { " from `{place.name}`" } else { "" }
  "can't keep {@name} in edition {@edition}, because the recipe excludes {character}{from}"
}

fn Recipe.terms_to(self, verb: Verb, place: Place) -> List<Term> {
  claim every term: Term {
    result.has(term) == any clause in @clauses {
      clause.verb == verb and clause.applies_to(place) and clause.terms.has(term)
    }
  }

  var found = List<Term>()
  for clause in @clauses {
    if clause.verb == verb and clause.applies_to(place) { found.extend(clause.terms) }
  }

  found
}

fn Recipe.is_plain(self) -> Bool { @clauses.all(clause => clause.place is none) }

// Returns the first property of these lines that the edition doesn't have.
fn Recipe.find_unknown(self, verb: Verb, place: Place, database: Database) -> Text? {
  claim (result is none) == every clause in @clauses {
    if clause.verb == verb and clause.applies_to(place) { clause.is_known_to(database) }
  }

  for clause in @clauses {
    if clause.verb != verb or not clause.applies_to(place) { continue }
    for term in clause.terms {
      if term is :property(property) and not database.knows(property) { return property }
    }
  }

  none
}

// A recipe with no places doesn't tell a kept name's first character from its others.
fn Recipe.kept_place(self, place: Place) -> Place? {
  if @is_plain() { none } else { place }
}

// Returns the characters that the kept names need in this place.
fn Recipe.needed_at(self, place: Place) -> List<Range> {
  claim @keeps_exactly(place, result)

  kept.to_ranges(@kept_names, @kept_place(place))
}

fn Recipe.allowed_at(self, place: Place, database: Database, needed: [Range]) -> List<Range> {
  proved require @keeps_exactly(place, needed)
  claim @allows_exactly(database, place, result)

  included = terms.to_ranges(@terms_to(:include, place), database)
  excluded = terms.to_ranges(@terms_to(:exclude, place), database)
  prove every code in 0..character_count {
    covers(included, code) == @says(:include, database, place, code)
  }

  prove every code in 0..character_count {
    covers(excluded, code) == @says(:exclude, database, place, code)
  }

  ranges.difference(included + needed, excluded)
}

// Returns the lowest character that's needed but not allowed, with the first name that needs it.
fn Recipe.find_clash(
  self,
  place: Place,
  edition: Str,
  needed: [Range],
  allowed: [Range],
) -> Clash? {
  claim (result is none) == every code in 0..character_count {
    if covers(needed, code) { covers(allowed, code) }
  }

  lost = try ranges.difference(needed, allowed).first()
  name = kept.first_to_need(@kept_names, @kept_place(place), lost.first)
  Clash { edition, name, place: @kept_place(place), code: lost.first }
}

fn Recipe.evaluate_at(self, place: Place, database: Database) -> List<Range> {
  claim succeeds == (@is_known_at(database, place) and not @clashes(database, place))
  claim if succeeds { @allows_exactly(database, place, result) }

  unknown = @find_unknown(:include, place, database) else @find_unknown(:exclude, place, database)
  if unknown is some(property) { fail UnknownProperty { edition: database.edition, property } }

  needed = @needed_at(place)
  allowed = @allowed_at(place, database, needed)

  // Neither line may win, since the table would reject a kept name or allow an excluded character.
  if @find_clash(place, database.edition, needed, allowed) is some(clash) { fail clash }

  allowed
}

// Whether no character of the range is allowed in the place, or in either if there's no place.
spec fn is_barred(range: Range, allowed: Allowed, place: Place?) -> Bool {
  every code in range.first..=range.last {
    (place == :later or not covers(allowed.at(:first), code))
      and (place == :first or not covers(allowed.at(:later), code))
  }
}

pub fn Recipe.evaluate(self, database: Database) -> Allowed {
  claim succeeds
    == (@is_known_to(database)
      and not @clashes(database, :first)
      and not @clashes(database, :later))

  claim if succeeds { (result is :by_place(_, _)) == @has_places() }
  claim if succeeds {
    every place: Place {
      every code in 0..character_count {
        covers(result.at(place), code) == @allows(database, place, code)
      }
    }
  }

  // No line of any file can give an allowed character a property that's excluded from its place.
  claim if succeeds {
    every clause in @clauses {
      every file in database.files {
        every entry in file.entries {
          if clause.verb == :exclude and clause.terms.has(:property(entry.property)) {
            is_barred(entry.range, result, clause.place)
          }
        }
      }
    }
  }

  // Nor does a character get in that's excluded by its number.
  claim if succeeds {
    every clause in @clauses {
      every term in clause.terms {
        if clause.verb == :exclude and term is :characters(range) {
          is_barred(range, result, clause.place)
        }
      }
    }
  }

  // No kept name is rejected.
  claim if succeeds {
    every name in @kept_names {
      every at, code in utf8_chars(name) {
        covers(result.at(if at == 0 { :first } else { :later }), code)
      }
    }
  }

  // The claim about excluded properties takes a long search without this step.
  prove every file in database.files {
    every entry in file.entries {
      every code in entry.range.first..=entry.range.last {
        Term.property(entry.property).has(database, code)
      }
    }
  }

  prove every name in @kept_names {
    every at, code in utf8_chars(name) {
      0 <= code < character_count and @keeps(if at == 0 { :first } else { :later }, code)
    }
  } by {
    kept.has_only_codes(name)
  }

  first = @evaluate_at(:first, database)
  if @is_plain() { return :anywhere(first) }
  :by_place(first, @evaluate_at(:later, database))
}
