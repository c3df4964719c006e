// Compares each title with a slow model, which reads the whole chapter and not the post.

import ../postsplit { Options }
import ../src/dialect { TagRule }
import ../src/length { Unit }
import ./forum { Step, Style, Widget, chapter_of, own_tags, split_raising_limit }

// This stands for a hidden character. No generated chapter has one.
const blot = "█"

// What a piece of the chapter, which starts at this byte, is in plain text.
data Reading { at: Size, text: Text }

// `marks` is the style that's declared as a `Keep`, if any.
fn readings_of(chapter: Str, marks: Style?) -> List<Reading> {
  var readings = List<Reading>(), styles = List<Style>(), at = 0
  while at < chapter.size {
    rest = chapter[at..]
    reads_tags = not (styles.last()?.shows_tags else false)
    if styles.last() is some(innermost) and rest.starts_with(innermost.closing) {
      _ = styles.pop()
      readings.push(Reading { at, text: edge_of(innermost) })
      at += innermost.closing.size
    } else if reads_tags
        and Style.all.first_where(s => rest.starts_with(s.opening)) is some(style) {
      styles.push(style)
      readings.push(Reading { at, text: edge_of(style) })
      at += style.opening.size
    } else if reads_tags
        and Widget.all.first_where(w => rest.starts_with(w.source)) is some(widget) {
      readings.push(Reading { at, text: " " })
      at += widget.source.size
    } else {
      character = rest.first_chars(1)
      is_hidden = styles.any(style => may_hide(style) and style != marks)
      readings.push(Reading {
        at,
        text: if is_hidden and not character.is_blank() { blot } else { character },
      })

      at += character.size
    }
  }

  readings
}

table edge_of(style: Style) -> Text {
  :quote or :list or :own_block => " "
  :unknown_spoiler              => blot
  else                          => ""
}

fn may_hide(style: Style) -> Bool {
  style is :spoiler | :titled_spoiler | :unknown_spoiler | :own_spoiler | :own_block
    or style is :transparent | :quoted_clear
}

fn modeled_title(plain: Str) -> Text {
  var words = List<Text>()
  for word in plain.words() {
    longer = words + [copy word]
    if word.contains(blot) or longer.join(" ").char_count() > 40 { break }
    words = longer
  }

  words.join(" ")
}

test "titles are exactly the model's" (steps: List<Step>, limit: u8, unit: Unit) {
  // Most titles would stop early at a spoiler, so each chapter is also tried without those.
  has_spoilers = each(true, false)
  chapter =
    chapter_of(steps.filter(step => has_spoilers or not (step is :open(style) and may_hide(style))))

  var options = Options { limit, unit, note: "CW: grief", tags: own_tags }
  marks: Style? = each(none, :own_spoiler)
  if marks is not none { options.tags.push(TagRule { name: "secret", kind: :keep }) }

  readings = readings_of(chapter, marks)
  for post in split_raising_limit(chapter, edit options) {
    part = readings.filter(reading => post.start <= reading.at < post.end)
    expect post.title == modeled_title(part.map(reading => reading.text).join(""))
  }
}
