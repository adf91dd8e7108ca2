import ./samples { sample_job }

expect Place.all.size == 38

test "a name is one line that isn't blank, and is measured in bytes" {
  expect Name.of("Olùkọ́ (Teacher)") is not none
  expect Name.of("é".repeat(40)) is not none
  expect Name.of(each("", " \u{a0}", "a\nb", "a\u{202e}b", "é".repeat(41))) is none
}

test "details may be empty or have several lines, but no other control characters" {
  expect Details.of(each("", "₦80,000 a month\nNo fees", "a".repeat(500))) is not none
  expect Details.of(each("a\u{1b}b", "a".repeat(501))) is none
}

test "a letter or a digit in any script is readable, unless it's invisible" {
  expect is_readable(each("Ọ̀", "سائق", "司机", "9", "٩", "\u{200b}-a"))
  expect not is_readable(each("---", "₦", "🚚", "\u{300}", "\u{2800}", "\u{200b} \u{2060}"))
  expect not is_readable("\u{115f}\u{1160}\u{3164}\u{ffa0}")
}

test "only a field that's changed has to be readable" {
  saved = Job { ..sample_job("-"), company: "-", apply: "-" }
  expect saved.unreadable_field(none) == "title"
  expect Job { ..saved, title: "Cook", details: "-" }.unreadable_field(saved) is none
  expect Job { ..saved, title: "--" }.unreadable_field(saved) == "title"
  expect Job { ..saved, company: "--" }.unreadable_field(saved) == "company"
  expect Job { ..saved, apply: "--" }.unreadable_field(saved) == "apply"
}
