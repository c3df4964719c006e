# Reviews

## 2027-01-08, at 3fd3124
Five bugs, all in where a post ends. No post was over its limit, no text was lost, and no standard spoiler, declared `Span` or unknown pair was given away.

### What was tried
All of it went through a Rust caller of the released crate.
- 60,000 random chapters built from known answers, with nested spoilers, unknown pairs, marks and emoji, in all three units. The 49,764 that were accepted had the right lengths, text, hidden words, marked breaks and titles. The rest were refused for lack of room.
- 16,000 random repeated pieces of markup, for time that grows too fast. None did. An 11 MB chapter took under 1 s, and so did 400,000 nested tags and marks.
- 16 threads at once, limits of 0, 2^56 and `usize::MAX`, CR LF, NUL and a byte order mark.
- By hand, story text that resembles markup, several languages' punctuation, and gaps that README.md and NOTES.md name.

### Bugs, worst first
Options are the defaults unless given. Posts are shown without their labels, and `\n` stands for a line feed.

1. **An `[hr]` or `[*]` that's only text ends a post in mid-sentence, and `ends_at` gives no warning.**
   - Input: `She came home late.\n\nType [icode][hr][/icode] to draw a line across the page.` at 70.
   - Right: part 1 ends at `late.` (`Paragraph`), as it does with `[br]` there. README.md says that tags in code "are just text", and that `PlainText` is "divided like any text". See also rule 5 in NOTES.md.
   - Got: part 1 ends at `Type [icode][hr][/icode]` (`Scene`). In a long chapter at 10,000, such a sentence cut a post off at 3,934 characters.
   - Likewise, with `hr` declared as `PlainText`, `She came home late.\n\nShe wrote to [HR] about the missing pay.` at 55 ends part 1 at `[HR]` (`Scene`), and not at `late.`
   - Likewise, `She came home. Type [code][*][/code] for each new item.` at 55 ends part 1 at `Type` (`Line`), and not at `home.` And the footnote in `She came home. The wizard[*] had eaten all the cheese.` at 50 ends it at `wizard` (`Line`), even with `*` declared as `PlainText`.
2. **Declaring `hr` loses its scene changes.**
   - Input: `She came home late.\n\n[hr][/hr]\n\nMorning came.\n\nNobody was there at all.` at 62, with `hr` declared as a `Block`, a `Span` or an `Embed`.
   - Right: part 1 ends at `[hr][/hr]` (`Scene`), as it does undeclared. SPEC.md favors scene changes, and NOTES.md says that `[hr]` is one.
   - Got: part 1 runs on into the next scene, and ends at `Morning came.` (`Paragraph`).
3. **Some closing marks are sent to the next post, though they fit, and the break is called a sentence's end.**
   - Input: `“She said, ‘Go home.’ ” Nobody moved for a long while.` at 48. The space between the two marks may be ordinary, thin (U+2009) or a hair (U+200A).
   - Right: part 1 ends after `”`, as it does with U+202F or no space. README.md says that "a quoted sentence ends after its closing mark".
   - Got: `“She said, ‘Go home.’` (`Sentence`), and then `” Nobody moved for a long while.`
   - Likewise, `【任务完成。】他抬起头看着远处的群山和天空。` at 26 gives `【任务完成。` (`Sentence`), and part 2 starts with `】`. With `「」` it's right. And `他读了《你好！》这本书然后回家去了。` at 22 starts part 2 with `》`.
4. **A silent line of dialogue is taken for a scene change, and beats a real one.**
   - Input: `Elle rentra très tard.\n\n* * *\n\n— Tu viens ?\n\n— ...\n\n— Réponds-moi, je t'en prie.` at 70.
   - Right: part 1 ends at `* * *`, the only scene change, as it does when the line is typed `— …`.
   - Got: part 1 ends at `— ...` (`Scene`), in the middle of the conversation. A line of `O_O` or `xoxo ♥`, or the signature `— X.`, is a `Scene` too.
5. **A sentence's end is missed after some whole words, so a post ends in mid-sentence.**
   - Input: `Elle est arrivée. Personne ne lui a ouvert la porte.` at 45, with its `é` typed as `e` and U+0301.
   - Right: part 1 ends at `arrivée.` (`Sentence`), as it does with U+00E9. That word is neither an initial nor a title, so rule 5 applies.
   - Got: `Elle est arrivée. Personne ne lui` (`Word`).
   - Likewise, `He said sh*t. Nobody opened the door for him.` at 45, and `그러면 안 돼. 우리는 내일 아침에 일찍 떠나야 한다.` at 32, each end part 1 at a `Word` in the second sentence.

### Gaps for the owner to decide
These look deliberate, or follow the written rules, but could hurt an author. Each was seen.
- **A title can show text that the author hid.** `The killer is [color=transparent]Ann[/color].` has the title `The killer is Ann.` So does `[color=white]`, or a forum's own spoiler that's declared as a `Literal`.
- **An undeclared spoiler with a mistyped end is divided without warning.** `[blur]Ann did it. She hid the knife.[/blur` at 40 has `She hid the knife.` outside any tag in part 2. So does one that ends in `[/ blur]`, `[\blur]` or nothing. Declaring `blur` avoids it.
- **A plain address can be cut, even if it would fit in a post.** `See https://ja.wikipedia.org/wiki/モーニング娘。のメンバー一覧 for all of their names.` at 65 is cut after the `。` (`Sentence`).
- **A title can be invisible but not empty,** so the tool won't fall back on the part number. A byte order mark before `[img]a.png[/img]` is the whole title, and so are spaced no-break spaces that indent a spoiler. A chapter of only that mark, or of `[b][/b]`, gets a post with no story.
- **An image whose address is its value isn't visible text.** The marked break in `[img=https://a.org/map.png][/img][split]Text.` is dropped without warning.
- **Some sentences' ends don't count.** `[blur]She died.[/blur] Nobody opened the door for him.` at 50 ends part 1 at `the`. A story in all lower case has no sentences, so `she came home. nobody was there, and the door was open.` at 50 ends it at the comma.
- **`🌸🌸🌸` and `. . .` aren't scene changes,** so a later paragraph beats them.
- **A divided list or table reads differently.** The third item of a `[list=1]` becomes the next post's first. With `tr` and `td` declared as `Block`s, a row can be divided, which moves its later cells to the first column.
