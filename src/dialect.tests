expect Dialect([]).kind_of("SPOILER") == :span
expect Dialect([]).kind_of("sic") is none

test "a caller's rules add tags and override the standard ones" {
  dialect =
    Dialect([TagRule { name: "Blur", kind: :span }, TagRule { name: "s", kind: :plain_text }])
  expect dialect.kind_of("BLUR") == :span
  expect dialect.kind_of("s") == :plain_text
}

test "a rule that could never match is refused" {
  expect Dialect([TagRule { name: "[blur]", kind: :span }]) fails InvalidTagName { name: "[blur]" }
}
