expect Place.all.size == 38

test "a name is one line that isn't blank, and is measured in bytes" {
  expect Name.of("Olùkọ́ (Teacher)") is not none
  expect Name.of("é".repeat(40)) is not none
  expect Name.of(each("", " \u{a0}", "a\nb", "a\u{202e}b", "é".repeat(41))) is none
}

test "details may be empty or have several lines, but no other control characters" {
  expect Details.of(each("", "₦80,000 a month\nNo fees", "a".repeat(500))) is not none
  expect Details.of(each("a\u{1b}b", "a".repeat(501))) is none
}
