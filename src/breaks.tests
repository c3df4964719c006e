import ./dialect { Dialect }
import ./markup { parse }

// Puts a `¦` at each break that's at least as good as `least`.
fn marked(text: Str, least: Boundary = :character) -> Text {
  var output = "", start = 0
  for found in find_breaks(parse(text, Dialect([]))) {
    if Int(found.boundary) < Int(least) { continue }
    output.add("{text[start..found.at]}¦")
    start = found.at
  }

  output
}

expect marked("") == "¦"
expect marked(" ab  c ") == " a¦b  ¦c ¦"

test "a break keeps the next line's indentation" { expect marked("a \n\n  b") == "a \n\n¦  b¦" }

test "a break goes where the fewest tags are open" {
  expect marked("a [b][i]bc[/i] [/b]d") == "a ¦[b][i]b¦c[/i] [/b]¦d¦"
  expect marked("[spoiler]\na\n[/spoiler]\n[quote]\nb[/quote]")
    == "[spoiler]\na\n[/spoiler]\n¦[quote]\nb[/quote]¦"
}

test "accents, flags and joined emoji stay whole" {
  expect marked("e\u{301}🇳🇿🇯🇵👩\u{200d}🚀") == "e\u{301}¦🇳🇿¦🇯🇵¦👩\u{200d}🚀¦"
}

test "nothing unbreakable is broken" {
  expect marked("a[img]bc[/img][blur]d [b]e[/b][/blur]f")
    == "a¦[img]bc[/img]¦[blur]d [b]e[/b][/blur]¦f¦"
}

test "boundaries are seen through tags" {
  expect marked("[i]No.[/i] [b]Mr.[/b] Ito left.", :sentence) == "[i]No.[/i] ¦[b]Mr.[/b] Ito left.¦"
  expect marked("She wrote[quote]hi[/quote]and left", :paragraph)
    == "She wrote¦[quote]hi[/quote]¦and left¦"
  expect marked("A.\n\nB.[center][b]* * *[/b][/center]C.", :scene)
    == "A.\n\nB.¦[center][b]* * *[/b][/center]¦C.¦"
}

test "a tag doesn't part a letter from its accent, or divide an emoji" {
  expect marked("a[b]e[/b]\u{301}z") == "a¦[b]e[/b]\u{301}¦z¦"
  expect marked("[i]👩[/i]\u{200d}🚀z") == "[i]👩[/i]\u{200d}🚀¦z¦"
  expect marked("[i]🇳[/i]🇿🇯🇵") == "[i]🇳[/i]🇿¦🇯🇵¦"
}
