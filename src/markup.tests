import ./dialect { TagRule }
import ./markup_error { MarkupError }

fn tags_in(text: Str) -> Text {
  parse(text, Dialect([])).tags.map(tag => tag.source).join(" ")
}

fn unbreakable_in(text: Str) -> Text {
  parse(text, Dialect([])).unbreakable.map(span => text[span.start..span.end]).join(" ")
}

fn error_in(text: Str) -> Text {
  _ = parse(text, Dialect([])) catch MarkupError(error) { return "{error}" }
  "no error"
}

expect tags_in("a [Quote=Ann]b [i]c[/I][/quote]") == "[Quote=Ann] [i] [/I] [/quote]"
expect tags_in("[I can hear you] [sic] [[b]x[/b]] [/sarcasm]") == "[b] [/b]"

test "tags aren't read inside code or an address" {
  expect tags_in("[code][spoiler][/i][code][/CODE]") == "[code] [/CODE]"
  expect tags_in("[url]https://example.org/?a[i]=1[/url]") == "[url] [/url]"
  expect tags_in("[url=x][i]a[/i][/url]") == "[url=x] [i] [/i] [/url]"
}

test "addresses are unbreakable, but a link's words aren't" {
  expect unbreakable_in("[img]a[/img] [url]b[/url] [url=c]d[/url]") == "[img]a[/img] [url]b[/url]"
}

test "an unknown tag is unbreakable, up to its closing tag if it has one" {
  expect unbreakable_in("a [hr] b [/sarcasm] [你好。]") == "[hr] [/sarcasm] [/sarcasm"
  expect unbreakable_in("[blur The end]a[/BLUR] b") == "[blur The end]a[/BLUR] [/BLUR"
  expect unbreakable_in("[x]a[x]b[/x]c[/x]") == "[x] [x]a[x]b[/x] [x]a[x]b[/x]c[/x] [x]"
  expect unbreakable_in("[x]a [x marks it] b[/x]") == "[x] [x]a [x marks it] b[/x]"
  expect unbreakable_in("[hr]a[hr][/hr]") == "[hr] [hr] [hr][/hr] [/hr"
  expect unbreakable_in("[Спойлер]a[/спойлер]") == "[Спойлер]a[/спойлер] [/спойлер"
}

test "a pair that's clearly closed isn't joined to a later one" {
  expect unbreakable_in("[x=[y]a[/y]] [y]b[/y]") == "[y] [y]a[/y] [y] [y]b[/y]"
  expect unbreakable_in(`[y="a"]b[/y] "c" [y]d[/y]`) == `[y="a"] [y="a"]b[/y] [y] [y]d[/y]`
  expect unbreakable_in("[*]a[*]b[/*]") == "[*] [*] [*]b[/*]"
}

test "an unknown tag may have a bracket in a quoted value" {
  expect unbreakable_in(`[x a="[1 2"] [x=[y=1]` + "\n" + `[x="[ "]`)
    == `[x a="[1 2"] [y=1] [x="[ "]`
}

test "a word that starts like a closing tag is unbreakable" {
  expect unbreakable_in("[/irony is lost] [irony is lost]") == "[/irony"
}

test "a name that's declared as plain text is ignored" {
  markup = parse("[s]a[/s][/s][s=", Dialect([TagRule { name: "s", kind: :plain_text }]))
  expect markup.tags.is_empty() and markup.unbreakable.is_empty()
}

test "broken markup is refused with its place" {
  expect error_in("a\n [spoiler]b") == "line 2, column 2: [spoiler] is never closed"
  expect error_in("[code]a[/cod]") == "line 1, column 1: [code] is never closed"
  expect error_in("[spoiler ]a[/spoiler]") == "line 1, column 12: [/spoiler] has nothing to close"
  expect error_in("[b][i]a[/b][/i]") == "line 1, column 8: [/i] has to come before [/b]"
  expect error_in("[url=a[1]]b[/url]")
    == "line 1, column 1: this url tag doesn't end properly, so check its brackets and quotes"
  expect error_in("[spoiler ]a[/spoiler ]").starts_with("line 1, column 12: this spoiler tag")
}

fn marks_in(text: Str) -> Text {
  dialect = Dialect([
    TagRule { name: "split", kind: :break },
    TagRule { name: "keep", kind: :keep },
    TagRule { name: "email", kind: :keep },
  ])
  marks = find_marks(text, dialect) catch error { return "{error}" }
  marks.map(mark => mark.source).join(" ")
}

test "marks are found in any case, and nest like tags" {
  expect marks_in("[b][keep]a[SPLIT][Keep][i]b[/i][/keep][/KEEP][/b]")
    == "[keep] [SPLIT] [Keep] [/keep] [/KEEP]"
}

test "a mark is text wherever a tag would be" {
  expect marks_in("[code][split][/keep][/code] [img][keep=1][/img] [url][split][/url]") == ""
  expect marks_in(`[quote="[split]"][split up] [keep out][/quote]`) == ""
}

test "a mark that has a link's name holds no address" {
  expect marks_in("[email][split][/email]") == "[email] [split] [/email]"
}

test "a mark can't have a value" {
  value = each("=1", "=", `=""`, " a=b")
  expect marks_in("a[split{value}]")
    == "line 1, column 2: [split] is a mark, so it can't have a value"
  expect marks_in("a[keep{value}]b[/keep]").starts_with("line 1, column 2: [keep] is a mark, so")
}

test "a mark that doesn't nest is refused at a mark" {
  expect marks_in("[split]a[/split]") == "line 1, column 9: [/split] has nothing to close"
  expect marks_in("a[/keep]") == "line 1, column 2: [/keep] has nothing to close"
  expect marks_in("a\n[keep]b") == "line 2, column 1: [keep] is never closed"
  expect marks_in("[keep]a[/keep ]").starts_with("line 1, column 8: this keep tag doesn't end")
  expect marks_in("[keep][b]a[/keep][/b]") == "line 1, column 11: [/b] has to come before [/keep]"
  expect marks_in("[keep][email][/keep][/email]")
    == "line 1, column 14: [/email] has to come before [/keep]"
  expect marks_in("[b][keep]a[/b][b][/keep][/b]")
    == "line 1, column 4: this [keep] has to be closed before [/b]"
}

test "another tag's mistake has its place as typed" {
  expect marks_in("[split]\n[split][b]a") == "line 2, column 8: [b] is never closed"
  expect marks_in("[split][url=a [split] b").starts_with("line 1, column 8: this url tag")
}

test "unclosed code is blamed, and not the passage whose closing mark it hides" {
  expect marks_in("[keep][code]a[/keep]") == "line 1, column 7: [code] is never closed"
  expect marks_in("[b][keep]a") == "line 1, column 4: [keep] is never closed"
}

test "a mark is refused anywhere inside a tag" {
  (before, tag, after) = each(
    ("", "[spoiler]", "a[/spoiler]"),
    ("[spoiler]a", "[/spoiler]", ""),
    ("", "[quote  name=Ann]", "a[/quote]"),
    ("[keep]a", "[/keep]", ""),
    ("", "[split]", ""),
  )
  for at in 1..tag.size {
    expect marks_in("{before}{tag[..at]}[Split][split]{tag[at..]}{after}")
      == "line 1, column {before.size + at + 1}: taking out this Split mark would make or change a tag"
  }
}

test "a mark is refused after a quoted bracket, or if it hides or makes a broken tag" {
  expect marks_in(`[quote="[1]"[split]]a[/quote]`).starts_with("line 1, column 13: taking out")
  expect marks_in("[/[split]b and so on").starts_with("line 1, column 3: taking out")
  expect marks_in("[/i[split]rony is lost").starts_with("line 1, column 4: taking out")
}

expect marks_in("[si[split]c] [[keep]b [/keep]] [b\n[split]\n]") == "[split] [keep] [/keep] [split]"
