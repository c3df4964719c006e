expect read_bracket("[b]x") == Bracket { name: "b", shape: :tag(:bare, 3) }
expect read_bracket("[/URL]") == Bracket { name: "URL", shape: :tag(:closing, 6) }
expect read_bracket("[спойлер]").name == "спойлер"

test "a tag with values ends at its own bracket" {
  tag = each(
    "[url=https://example.org/?a=1&b=2]",
    "[spoiler=Mara's fate]",
    `[spoiler="'Tis the season"]`,
    `[spoiler="No," she said]`,
    `[spoiler="Chapter [3]"]`,
  )
  text = tag + `the twins' day[/spoiler] [url="x"]`
  expect read_bracket(text).shape == :tag(:with_value, tag.size)
}

test "a tag with only attributes, or an empty value, is bare" {
  tag = each(`[quote name='[Mod] Ann' post="4]"]`, "[img width=40]", "[url=]", `[url=""]`)
  text = tag + `the twins' day[/spoiler] [url="x"]`
  expect read_bracket(text).shape == :tag(:bare, tag.size)
}

test "brackets in prose aren't tags" {
  text = each("[", "[]", "[/]", "[ b]", "[b", "[I can hear you]", "[I think x=1]")
  expect read_bracket(text).shape == :prose
}

test "a value has to end on its line, before another bracket" {
  text = each("[url=", "[url=a\n]", "[spoiler=Chapter [3]]", "[quote=\"a\nb\"]", "[quote by=a")
  expect read_bracket(text).shape == :unfinished
}

test "a quote that starts a value has to be closed" {
  text = each("[spoiler='Tis the season]\n[the twins']", "[spoiler='Tis]It's", `[i="]`)
  expect read_bracket(text).shape == :unfinished
}

test "a closing tag has nothing after its name" {
  expect read_bracket(each("[/b=1]", "[/spoiler ]", "[/i")).shape == :unfinished
}

expect is_name("h1") and not is_name("") and not is_name("[blur]")
