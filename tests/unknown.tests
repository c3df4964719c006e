// Splits chapters that have pairs of tags which the library hasn't been told of.

import ../postsplit { Options }
import ./forum { split_raising_limit }

// Some forum might take any of these for a spoiler.
table Pair     | opening: Str           | closing: Str {
  plain        | "[blur]"               | "[/blur]"
  titled       | "[BLUR The end]"       | "[/blur]"
  quoting      | `[blur="[/blur]"]`     | "[/blur]"
  spaced       | "[blur]"               | "[/blur ]"
  echoed       | "[blur=The end]"       | "[/blur=The end]"
  numbered     | "[blur:1a]"            | "[/blur:1a]"
  other_script | `[тайна="a [/тайна]"]` | "[/ТАЙНА]"
  item         | "[*]"                  | "[/*]"
}

// None of these ends a pair.
table Filler | words: Str {
  sentence   | "It rained. "
  paragraph  | "\n\n"
  aside      | "[blur of motion] "
  unfinished | "[x=1 "
  half_typed | "[/blur is [i]it[/i] "
  quoted     | `[x="[/blur]"]`
  code       | "[code][/blur][/*][/code]"
}

type Step = write(Filler) | open(Pair) | close

test "no post starts inside an unknown pair" (steps: List<Step>, limit: u8) {
  var chapter = "", open = List<(Pair, Size)>(), pairs = List<(Size, Size)>()
  for step in steps + List.filled(steps.size, Step.close) {
    match step {
      :write(filler) => chapter.add(filler.words)
      :open(pair) => {
        open.push((pair, chapter.size))
        chapter.add(pair.opening)
      }
      :close => if open.pop() is some((pair, start)) {
        chapter.add(pair.closing)
        pairs.push((start, chapter.size))
      }
    }
  }

  var options = Options { limit }
  for post in split_raising_limit(chapter, edit options) {
    expect not pairs.any(((start, end)) => start < post.start < end)
  }
}
