import ./dialect { TagRule }

fn tags_in(text: Str) -> Text {
  parse(text, Dialect([])).tags.map(tag => tag.source).join(" ")
}

fn unbreakable_in(text: Str) -> Text {
  parse(text, Dialect([])).unbreakable.map(span => text[span.start..span.end]).join(" ")
}

fn error_in(text: Str) -> Text {
  _ = parse(text, Dialect([])) catch MarkupError(error) { return "{error}" }
  "no error"
}

expect tags_in("a [Quote=Ann]b [i]c[/I][/quote]") == "[Quote=Ann] [i] [/I] [/quote]"
expect tags_in("[I can hear you] [sic] [[b]x[/b]] [/sarcasm]") == "[b] [/b]"

test "tags aren't read inside code or an address" {
  expect tags_in("[code][spoiler][/i][code][/CODE]") == "[code] [/CODE]"
  expect tags_in("[url]https://example.org/?a[i]=1[/url]") == "[url] [/url]"
  expect tags_in("[url=x][i]a[/i][/url]") == "[url=x] [i] [/i] [/url]"
}

test "addresses are unbreakable, but a link's words aren't" {
  expect unbreakable_in("[img]a[/img] [url]b[/url] [url=c]d[/url]") == "[img]a[/img] [url]b[/url]"
}

test "an unknown tag is unbreakable, up to its closing tag if it has one" {
  expect unbreakable_in("a [hr] b [/sarcasm] [你好。]") == "[hr] [/sarcasm] [/sarcasm"
  expect unbreakable_in("[blur The end]a[/BLUR] b") == "[blur The end]a[/BLUR] [/BLUR"
  expect unbreakable_in("[x]a[x]b[/x]c[/x]") == "[x] [x]a[x]b[/x] [x]a[x]b[/x]c[/x] [x]"
  expect unbreakable_in("[x]a [x marks it] b[/x]") == "[x] [x]a [x marks it] b[/x]"
  expect unbreakable_in("[hr]a[hr][/hr]") == "[hr] [hr] [hr][/hr] [/hr"
  expect unbreakable_in("[Спойлер]a[/спойлер]") == "[Спойлер]a[/спойлер] [/спойлер"
}

test "a pair that's clearly closed isn't joined to a later one" {
  expect unbreakable_in("[x=[y]a[/y]] [y]b[/y]") == "[y] [y]a[/y] [y] [y]b[/y]"
  expect unbreakable_in(`[y="a"]b[/y] "c" [y]d[/y]`) == `[y="a"] [y="a"]b[/y] [y] [y]d[/y]`
  expect unbreakable_in("[*]a[*]b[/*]") == "[*] [*] [*]b[/*]"
}

test "an unknown tag may have a bracket in a quoted value" {
  expect unbreakable_in(`[x a="[1 2"] [x=[y=1]` + "\n" + `[x="[ "]`)
    == `[x a="[1 2"] [y=1] [x="[ "]`
}

test "a word that starts like a closing tag is unbreakable" {
  expect unbreakable_in("[/irony is lost] [irony is lost]") == "[/irony"
}

test "a name that's declared as plain text is ignored" {
  markup = parse("[s]a[/s][/s][s=", Dialect([TagRule { name: "s", kind: :plain_text }]))
  expect markup.tags.is_empty() and markup.unbreakable.is_empty()
}

test "broken markup is refused with its place" {
  expect error_in("a\n [spoiler]b") == "line 2, column 2: [spoiler] is never closed"
  expect error_in("[code]a[/cod]") == "line 1, column 1: [code] is never closed"
  expect error_in("[spoiler ]a[/spoiler]") == "line 1, column 12: [/spoiler] has nothing to close"
  expect error_in("[b][i]a[/b][/i]") == "line 1, column 8: [/i] has to come before [/b]"
  expect error_in("[url=a[1]]b[/url]")
    == "line 1, column 1: this url tag doesn't end properly, so check its brackets and quotes"
  expect error_in("[spoiler ]a[/spoiler ]").starts_with("line 1, column 12: this spoiler tag")
}
