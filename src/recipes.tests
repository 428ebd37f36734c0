import sha256
import ./formats

// Letter is spread over both files.
fn sample() -> Database {
  var source = Database("15")
  for contents in [
    "edition 15\n61..7A Letter\n30..39 Digit\nend 2\n",
    "edition 15\n41..5A Letter\n4F Confusable\n30 Confusable\nend 3\n",
  ] {
    source.add(formats.parse_properties(contents, "15", sha256.sha256(contents)))
  }

  source
}

fn allowed_by(text: Str) -> Text {
  parse(text).evaluate(sample()).map(range => "{range.first.hex(2)}-{range.last.hex(2)}").join(" ")
}

test "a property is gathered from every file" {
  expect allowed_by("include Letter") == "41-5a 61-7a"
}

test "an exclusion wins, wherever it's written" {
  expect allowed_by("include Letter Digit\nexclude Confusable") == "31-39 41-4e 50-5a 61-7a"
  expect allowed_by("exclude Confusable\ninclude Digit # 0 to 9\ninclude Letter")
    == "31-39 41-4e 50-5a 61-7a"
  expect allowed_by("include Digit\nexclude Digit") == ""
}

test "an unknown property is refused, whether it's included or excluded" {
  expect allowed_by("include letter") fails UnknownProperty { edition: "15", property: "letter" }
  expect allowed_by("include Letter\nexclude Old") fails UnknownProperty {
    edition: "15",
    property: "Old",
  }
}

test "a recipe's mistakes are reported" {
  expect parse("include Letter\n\nexlude Digit") fails :bad_line(3)
  expect parse("include Letter\nexclude # Digit") fails :bad_line(2)
  expect parse(each("", "exclude Digit")) fails :nothing_included
}

test "a comment can't swallow an exclusion that follows a lone CR" {
  expect parse("include Letter # all\rexclude Confusable\r") fails :stray_break(StrayBreak {
    line_number: 1,
  })

  expect allowed_by("include Digit # all\r\nexclude Confusable\r\n") == "31-39"
}
