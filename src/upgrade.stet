// Works out what a newer edition would do to the sample names.
import printf
import ./packed { Table, file_answer }
import ./places { Place, place_at }
import ./ranges { Code }

// Each list has its names in the order of the samples. A name that both editions accept is in none.
pub data Report { broken: List<Str>, still_rejected: List<Str>, newly_accepted: List<Str> }

// Each line that isn't blank is a name. There are no comments, as a recipe may allow #.
pub spec fn sample_names(text: Str) -> [[u8]] {
  text.lines().map(line => line.trim()).filter(name => name.size > 0)
}

pub fn parse_names(text: Str) -> List<Str> {
  claim result == sample_names(text)

  text.lines().map(line => line.trim()).filter(name => not name.is_empty())
}

spec fn is_accepted(allowed: Table, name: [u8]) -> Bool {
  every at, code in utf8_chars(name) {
    file_answer(allowed.bytes, if at == 0 { :first } else { :later }, code) == true
  }
}

fn accepts(allowed: Table, name: Str) -> Bool {
  claim result == is_accepted(allowed, name)

  for at, character in name.char_list() {
    if not allowed.allows(place_at(at), Int(character)) { return false }
  }

  true
}

// The names that the two tables accept or reject as `before` and `after` say.
spec fn with_verdicts(
  names: [Str],
  current: Table,
  newer: Table,
  before: Bool,
  after: Bool,
) -> [Str] {
  names.filter(name => is_accepted(current, name) == before and is_accepted(newer, name) == after)
}

pub fn compare(names: [Str], current: Table, newer: Table) -> Report {
  // Each list has just its own names, in order, and as often as the samples have them. So no name
  // breaks without a warning, and the upgrade is blamed for no other.
  claim result.broken == with_verdicts(names, current, newer, before: true, after: false)
  claim result.still_rejected == with_verdicts(names, current, newer, before: false, after: false)
  claim result.newly_accepted == with_verdicts(names, current, newer, before: false, after: true)

  // Between them, two of the lists have all that the newer edition rejects.
  claim result.broken.size + result.still_rejected.size
    == names.count(name => not is_accepted(newer, name))

  Report {
    broken: names.filter(name => accepts(current, name) and not accepts(newer, name)),
    still_rejected: names.filter(name => not accepts(current, name) and not accepts(newer, name)),
    newly_accepted: names.filter(name => not accepts(current, name) and accepts(newer, name)),
  }
}

// The characters in this place of the name that `rejecter` doesn't allow there.
fn culprits(name: Str, place: Place, rejecter: Table) -> List<Code> {
  claim every code: Code {
    result.has(code) == any at, found in utf8_chars(name) {
      found == code and place_at(at) == place and file_answer(rejecter.bytes, place, code) == false
    }
  }

  var codes = List<Code>()
  for at, character in name.char_list() {
    if place_at(at) == place and not rejecter.allows(place, Int(character)) {
      codes.push(Int(character))
    }
  }

  codes
}

// Writes each character once, in the order in which they first come.
fn numbers(codes: [Code]) -> Text { Set.of(codes).map(code => ranges.notation(code)).join(" ") }

// The name, with the characters that `rejecter` doesn't allow.
fn name_line(name: Str, rejecter: Table) -> Text {
  (first, later) = (culprits(name, :first, rejecter), culprits(name, :later, rejecter))
  faults = if not rejecter.has_places() {
    numbers(first + later)
  } else if later.is_empty() {
    "first {numbers(first)}"
  } else if first.is_empty() {
    "later {numbers(later)}"
  } else {
    "first {numbers(first)}, later {numbers(later)}"
  }

  "\n  {printf.replace_control_chars(name)} ({faults})"
}

fn section(title: Str, names: [Str], rejecter: Table) -> Text {
  claim result
    == if names.is_empty() {
      "".bytes
    } else {
      "\n{title}:".bytes + names.flat_map(name => name_line(name, rejecter).bytes)
    }

  if names.is_empty() { return "" }

  var text = "\n{title}:"
  for name in names { text.add(name_line(name, rejecter)) }
  text
}

fn headline(edition: Str, rejected: Int, total: Int) -> Text {
  spec noun = if total == 1 { " sample name." } else { " sample names." }
  claim result
    == "Edition {edition} would reject ".bytes
      + decimal_with_commas(rejected)
      + " of ".bytes
      + decimal_with_commas(total)
      + noun.bytes

  samples = total.with_noun("sample name", "sample names")
  "Edition {edition} would reject {rejected.with_commas()} of {samples}."
}

pub fn describe(names: [Str], current: Table, newer: Table, newer_edition: Str) -> Text {
  spec rejected_count = names.count(name => not is_accepted(newer, name))
  spec broken = with_verdicts(names, current, newer, before: true, after: false)
  spec never_accepted = with_verdicts(names, current, newer, before: false, after: false)
  spec gained = with_verdicts(names, current, newer, before: false, after: true)
  claim result
    == headline(newer_edition, rejected_count, names.size)
      + section("Broken by the upgrade", broken, newer)
      + section("Rejected by both editions", never_accepted, newer)
      + section("Accepted only after the upgrade", gained, current)

  report = compare(names, current, newer)
  headline(newer_edition, report.broken.size + report.still_rejected.size, names.size)
    + section("Broken by the upgrade", report.broken, newer)
    + section("Rejected by both editions", report.still_rejected, newer)
    + section("Accepted only after the upgrade", report.newly_accepted, current)
}
