import ./dialect { Dialect }
import ./markup { parse }
import ./visible { strip_tags }

// Judges the point that has a `¦`, which comes before any whitespace there.
fn judge(example: Str) -> Boundary {
  (before, some(rest)) = example.cut_text("¦") else panic("there's no ¦")
  (gap, _) = unicode.split_prefix_where(rest, c => c.is_space())
  text = before + rest
  visible = strip_tags(parse(text, Dialect([])))
  boundary_between(visible.seen(), before.size, before.size + gap.size)
}

test "both sides of a divider are a scene change" {
  divider = each("***", "* * *", "---", "~*~", "#", "⁂", "◇ ◇", "oOo", "-x-x-", "[hr]", "[HR][/HR]")
  expect judge("End.¦\n{divider}\nNext") == :scene
  expect judge("End.\r\n\r\n{divider}¦\r\n\r\nNext") == :scene
}

test "a short line of speech isn't a divider" {
  line = each("...", "…", "\"—\"", "?!", "Ooo.", "xoxo", "* sighs *")
  expect judge("End.¦\n\n{line}\n\nNext") == :paragraph
}

expect judge("End.[hr]¦Next") == :scene
expect judge("End¦\n \u{a0}\nNext") == :paragraph
expect judge("End.¦\r\nNext") == :line
expect judge("a wrapped¦\nline") == :clause
expect judge("[*]one¦[*]two") == :line
expect judge("[*]¦ one") == :character

test "sentences end after their punctuation and quotes" {
  text = each(
    "End.¦ Next",
    "“Go!”¦ “No.”",
    "(So did I.)¦ Next",
    "I don't.¦ Next",
    "Well…¦ Élan",
    "«\u{a0}Oui.\u{a0}»¦ Non",
    "「行く。」¦彼は",
  )
  expect judge(text) == :sentence
}

test "a pause inside a sentence is a clause" {
  expect judge(each("one,¦ two", "one—¦two", "\"Why?\"¦ she asked", "雨、¦風")) == :clause
}

test "a period doesn't always end a sentence" {
  expect judge(each("one¦ two", "Mr.¦ Darcy", "J.¦ Smith", "e.g.¦ Ann", "so .¦ . .")) == :word
}

test "a word isn't divided at its punctuation" {
  text = each("o¦ne", "3.¦14", "x.org/?¦Q", "End.¦”", "行く。¦」", "10¦\u{a0}km")
  expect judge(text) == :character
}

test "a title in single quotes or in capitals doesn't end a sentence" {
  expect judge(each("She rose. 'Mr.¦ Darcy", "\"MR.¦ POTTER")) == :word
}

test "a letter after a number isn't an initial" { expect judge("the 90s.¦ Nobody") == :sentence }

test "the word before a period decides, whatever leads up to it" {
  lead =
    each("", "So ", "So\n", "'", "So '", "‘", "’", "\"", "“", "\"'", "(", "[", "*", "so—", "so…")
  title = each("Mr", "Mrs", "Dr", "St", "Prof", "J", "É")
  word = each("end", "I", "5", "90s", "1st", "221B", "don't", "Ann’s", "Mrx")
  is_shouted = each(false, true)
  for (typed, expected) in [(title, Boundary.word), (word, Boundary.sentence)] {
    expect judge("{lead}{if is_shouted { unicode.upper(typed) } else { copy typed }}.¦ Next")
      == expected
  }
}

test "a line of ornaments in their emoji forms is a divider" {
  expect judge("End.¦\n❄\u{fe0f} ❄\u{fe0f}\nNext") == :scene
}

test "what can't be seen neither makes a divider nor spoils one" {
  unseen = each("\u{fe0e}", "\u{fe0f}", "\u{200b}", "\u{200e}", "\u{2060}", "\u{feff}", "\u{ad}")
  line = each("* * *", "❤", "~o~", "oOo", "xXx", "...", "xoxo", "* sighs *")
  at = each(0..=line.char_count())
  before = line.char_list()[..at].map(c => "{c}").join("")
  disguised = "{before}{unseen}{line[before.size..]}"
  expect judge("End.¦\n\n{disguised}\n\nNext") == judge("End.¦\n\n{line}\n\nNext")
  expect judge("End.\n\n{disguised}¦\n\nNext") == judge("End.\n\n{line}¦\n\nNext")
}

test "a guillemet is only French if it's a word of its own" {
  expect judge(each("Halt.¦ »Geh", "Oui.¦ »,a", "Oui.¦ »..", "Oui.¦ »)")) == :sentence
  expect judge(each("»Geh«¦ und", "(«¦ Oui", "Oui. »)¦ Non", "Oui. \"¦ Non")) == :word
  expect judge("so — »¦Geh") == :character
}

test "a French quote isn't tied to another line" {
  expect judge("« Oui.¦\n» Non") == :line
  expect judge("«¦\nOui") == :clause
  expect judge("«¦\n\nOui") == :paragraph
  expect judge("« Oui.\n »¦ Non") == :word
}

test "a period in a French quotation doesn't always end a sentence" {
  expect judge("« J. »¦ Dupont") == :word
}

test "a German quote closes just as an English one does" {
  quote = each("“", "‘", "«", "‹", "‘“", ")“", "«*")
  text = each(
    "Geh.”¦ Sie",
    "Geh.”¦\nSie",
    "Geh!”¦ rief",
    "Geh,”¦ Sie",
    "Dr.”¦ Sie",
    "Geh—¦” Sie",
    "Geh—¦”",
    "Oui.\u{a0}»”¦ Sie",
  )
  expect judge(text.replace("”", quote)) == judge(text)
}

test "a German quote doesn't close without punctuation before it and whitespace after it" {
  quote = each("“", "‘", "«", "‹")
  expect judge("Geh{quote}¦ Sie") == :word
  expect judge("Fin.{each(" ", "\u{a0}", "\u{a0}*", " »\u{a0}")}{quote}¦\nOui") == :clause
  expect judge("了。¦{quote}你") == :sentence
  expect judge("了。{quote}¦你") == :character
  expect judge("mot—¦{quote}\u{a0}Oui") == :clause
  expect judge("mot—{quote}¦\u{a0}Oui") == :character
}
