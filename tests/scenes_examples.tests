// Examples of what's a scene change, and of what only looks like one.

import ../src/dialect { TagKind, TagRule }
import ../src/markup_error { MarkupError }
import ./forum { own_marks }
import ./helpers { parts }

test "a box in code keeps its border" {
  box = "[code]\n+-------+\n| HP 10 |\n| MP 20 |\n+-------+\n[/code]"
  expect parts("She opened her status window.\n\n{box}", 80)
    == [("She opened her status window.", :paragraph), (box, :chapter)]
}

test "a divider just before or after code still counts" {
  expect parts("She came home.\n* * *[code]\nOne.\n\nTwo and three.[/code]", 50)
    == [("She came home.\n* * *", :scene), ("[code]\nOne.\n\nTwo and three.[/code]", :chapter)]
  expect parts("[code]One.\n[/code]* * *\nShe left.\n\nNobody was there.", 50)
    == [("[code]One.\n[/code]* * *", :scene), ("She left.\n\nNobody was there.", :chapter)]
}

const first_scene = "Elle rentra très tard.\n\n* * *"

test "a silent line of dialogue doesn't beat a scene change" {
  line = each("— ...", "- ...", "[i]—...[/i]", "— X.")
  dialogue = "— Tu viens ?\n\n{line}\n\n— Réponds-moi, je t'en prie."
  expect parts("{first_scene}\n\n{dialogue}", 70)
    == [(copy first_scene, :scene), (dialogue, :chapter)]
}

test "any other line of ornaments is still a scene change" {
  line = each("—", "-.-.-", "— * —", "O_O")
  earlier = "{first_scene}\n\n— Tu viens ?\n\n{line}"
  expect parts("{earlier}\n\n— Réponds-moi, je t'en prie.", 70)
    == [(earlier, :scene), ("— Réponds-moi, je t'en prie.", :chapter)]
}

test "an [hr] that's only text isn't a scene change" {
  brackets = each("[icode][hr][/icode]", "[url]a.org/[hr][/url]")
  expect parts("She came home late.\n\nType {brackets} to draw a line across the page.", 70)[0]
    == ("She came home late.", :paragraph)

  tags = [TagRule { name: "hr", kind: :plain_text }]
  expect parts("She came home late.\n\nShe wrote to [HR] about the missing pay.", 55, tags)[0]
    == ("She came home late.", :paragraph)
}

test "a [*] that's only text doesn't start an item" {
  expect parts("She came home. Type [code][*][/code] for each new item.", 55)[0]
    == ("She came home.", :sentence)

  footnote = "She came home. The wizard[*] had eaten all the cheese."
  expect parts(footnote, 50, [TagRule { name: "*", kind: :plain_text }])[0]
    == ("She came home.", :sentence)
  expect parts(footnote, 50)[0] == ("She came home. The wizard", :line)
}

// `hr` is undeclared, or declared in each way that makes it a tag on the forum.
fn each_hr_declaration() -> List<TagRule> {
  kind: TagKind? = each(none, :block, :span, :embed)
  if kind is some(declared) {
    own_marks + [TagRule { name: "hr", kind: declared }]
  } else {
    own_marks
  }
}

test "an [hr] ends the earlier post if it fits" {
  chapter = "She came home late.\n\n[hr][/hr]\n\nMorning came.\n\nNobody was there at all."
  expect parts(chapter, 62, each_hr_declaration()) == [
    ("She came home late.\n\n[hr][/hr]", :scene),
    ("Morning came.\n\nNobody was there at all.", :chapter),
  ]
}

test "an [hr] starts the next post if it doesn't fit" {
  earlier = "She came home.\n\nIt was very late at night."
  later = "[hr][/hr]\n\nMorning came."
  expect parts("{earlier}\n\n{later}", 55, each_hr_declaration())
    == [(earlier, :scene), (later, :chapter)]
}

test "a declared [hr] still has to be closed" {
  tags = [TagRule { name: "hr", kind: each(:block, :span, :embed) }]
  expect parts("One.[hr]Two.", 55, tags) fails :broken_chapter(MarkupError {
    flaw: :never_closed,
    ..,
  })
}

test "a declared [hr] may have a value, and stays with any text inside it" {
  tags = [TagRule { name: "hr", kind: each(:block, :span, :embed) }]
  hr = each("[hr=50%][/hr]", "[hr] Day[/hr]")
  expect parts("She came home.{hr}Dawn.", 37, tags)
    == [("She came home.{hr}", :scene), ("Dawn.", :chapter)]
  expect parts("She came home.{hr}Dawn.", 36, tags)
    == [("She came home.", :scene), ("{hr}Dawn.", :chapter)]
}

test "the author's marks say which post an [hr] is in" {
  tags = each_hr_declaration()
  expect parts("One.[hr][/hr][split]Two.", 25, tags)[0] == ("One.[hr][/hr]", :author)
  expect parts("One.[split][hr][/hr]Two.", 25, tags)[0] == ("One.", :author)
  expect parts("One.[keep][hr][/hr]Two.[/keep]", 25, tags)[0] == ("One.", :scene)
}
