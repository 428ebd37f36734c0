// Works out what a newer edition would do to the sample names.
import printf
import ./packed { Table, file_answer }

// Each list has its names in the order of the samples. A name that both editions accept is in none.
pub data Report { broken: List<Str>, still_rejected: List<Str>, newly_accepted: List<Str> }

// Reads a name from each line that isn't blank. There are no comments, as a recipe may allow #.
pub fn parse_names(text: Str) -> List<Str> {
  text.lines().map(line => line.trim()).filter(name => not name.is_empty())
}

fn accepts(allowed: Table, name: Str) -> Bool {
  claim result
    == every character in name.char_list() { file_answer(allowed.bytes, Int(character)) == true }

  name.char_list().all(character => allowed.allows(Int(character)))
}

pub fn compare(names: [Str], current: Table, newer: Table) -> Report {
  // No name breaks without a warning, and the upgrade is blamed for no other.
  claim every name in names {
    if accepts(current, name) and not accepts(newer, name) { result.broken.has(name) }
  }

  claim every name in result.broken {
    names.has(name) and accepts(current, name) and not accepts(newer, name)
  }

  Report {
    broken: names.filter(name => accepts(current, name) and not accepts(newer, name)),
    still_rejected: names.filter(name => not accepts(current, name) and not accepts(newer, name)),
    newly_accepted: names.filter(name => not accepts(current, name) and accepts(newer, name)),
  }
}

// Lists the names, each with the characters that `rejecter` doesn't allow.
fn section(title: Str, names: [Str], rejecter: Table) -> Text {
  if names.is_empty() { return "" }

  var text = "\n{title}:"
  for name in names {
    codes = name.char_list().map(character => Int(character))
    culprits = Set.of(codes.filter(code => not rejecter.allows(code)))
    numbers = culprits.map(code => "U+{code.hex(4).upper_ascii()}")
    text.add("\n  {printf.replace_control_chars(name)} ({numbers.join(" ")})")
  }

  text
}

pub fn describe(names: [Str], current: Table, newer: Table, newer_edition: Str) -> Text {
  report = compare(names, current, newer)
  rejected = report.broken.size + report.still_rejected.size
  samples = names.size.with_noun("sample name", "sample names")
  "Edition {newer_edition} would reject {rejected} of {samples}."
    + section("Broken by the upgrade", report.broken, newer)
    + section("Rejected by both editions", report.still_rejected, newer)
    + section("Accepted only after the upgrade", report.newly_accepted, current)
}
