import ./dialect { Dialect }
import ./markup { parse }

test "open tags are reopened from the outside in, and closed from the inside out" {
  markup = parse("[Spoiler=End]a[b]b[/b][i]c[/i][/spoiler]", Dialect([]))
  var nesting = Nesting(markup.tags, :bytes)

  nesting.advance_to(0)
  expect nesting.opening_tags() == ""

  nesting.advance_to(25)
  expect nesting.opening_tags() == "[Spoiler=End][i]"
  expect nesting.closing_tags() == "[/i][/Spoiler]"
  expect nesting.closing_length == 14

  nesting.advance_to(markup.text.size)
  expect nesting.closing_tags() == "" and nesting.closing_length == 0
}
