# Reviews

## 2027-01-08, at 3fd3124
Five bugs, all in where a post ends. No post was over its limit, no text was lost, and no standard spoiler, declared `Span` or unknown pair was given away.

### What was tried
All of it went through a Rust caller of the released crate.
- 60,000 random chapters built from known answers, with nested spoilers, unknown pairs, marks and emoji, in all three units. The 49,764 that were accepted had the right lengths, text, hidden words, marked breaks and titles. The rest were refused for lack of room.
- 16,000 random repeated pieces of markup, for time that grows too fast. None did. An 11 MB chapter took under 1 s, and so did 400,000 nested tags and marks.
- 16 threads at once, limits of 0, 2^56 and `usize::MAX`, CR LF, NUL and a byte order mark.
- By hand, story text that resembles markup, several languages' punctuation, and gaps that README.md and NOTES.md name.

### Bugs, worst first
Options are the defaults unless given. Posts are shown without their labels, and `\n` stands for a line feed.

1. **An `[hr]` or `[*]` that's only text ends a post in mid-sentence, and `ends_at` gives no warning.**
   - Input: `She came home late.\n\nType [icode][hr][/icode] to draw a line across the page.` at 70.
   - Right: part 1 ends at `late.` (`Paragraph`), as it does with `[br]` there. README.md says that tags in code "are just text", and that `PlainText` is "divided like any text". See also rule 5 in NOTES.md.
   - Got: part 1 ends at `Type [icode][hr][/icode]` (`Scene`). In a long chapter at 10,000, such a sentence cut a post off at 3,934 characters.
   - Likewise, with `hr` declared as `PlainText`, `She came home late.\n\nShe wrote to [HR] about the missing pay.` at 55 ends part 1 at `[HR]` (`Scene`), and not at `late.`
   - Likewise, `She came home. Type [code][*][/code] for each new item.` at 55 ends part 1 at `Type` (`Line`), and not at `home.` And the footnote in `She came home. The wizard[*] had eaten all the cheese.` at 50 ends it at `wizard` (`Line`), even with `*` declared as `PlainText`.
2. **Declaring `hr` loses its scene changes.**
   - Input: `She came home late.\n\n[hr][/hr]\n\nMorning came.\n\nNobody was there at all.` at 62, with `hr` declared as a `Block`, a `Span` or an `Embed`.
   - Right: part 1 ends at `[hr][/hr]` (`Scene`), as it does undeclared. SPEC.md favors scene changes, and NOTES.md says that `[hr]` is one.
   - Got: part 1 runs on into the next scene, and ends at `Morning came.` (`Paragraph`).
3. **Some closing marks are sent to the next post, though they fit, and the break is called a sentence's end.**
   - Input: `“She said, ‘Go home.’ ” Nobody moved for a long while.` at 48. The space between the two marks may be ordinary, thin (U+2009) or a hair (U+200A).
   - Right: part 1 ends after `”`, as it does with U+202F or no space. README.md says that "a quoted sentence ends after its closing mark".
   - Got: `“She said, ‘Go home.’` (`Sentence`), and then `” Nobody moved for a long while.`
   - Likewise, `【任务完成。】他抬起头看着远处的群山和天空。` at 26 gives `【任务完成。` (`Sentence`), and part 2 starts with `】`. With `「」` it's right. And `他读了《你好！》这本书然后回家去了。` at 22 starts part 2 with `》`.
4. **A silent line of dialogue is taken for a scene change, and beats a real one.**
   - Input: `Elle rentra très tard.\n\n* * *\n\n— Tu viens ?\n\n— ...\n\n— Réponds-moi, je t'en prie.` at 70.
   - Right: part 1 ends at `* * *`, the only scene change, as it does when the line is typed `— …`.
   - Got: part 1 ends at `— ...` (`Scene`), in the middle of the conversation. A line of `O_O` or `xoxo ♥`, or the signature `— X.`, is a `Scene` too.
5. **A sentence's end is missed after some whole words, so a post ends in mid-sentence.**
   - Input: `Elle est arrivée. Personne ne lui a ouvert la porte.` at 45, with its `é` typed as `e` and U+0301.
   - Right: part 1 ends at `arrivée.` (`Sentence`), as it does with U+00E9. That word is neither an initial nor a title, so rule 5 applies.
   - Got: `Elle est arrivée. Personne ne lui` (`Word`).
   - Likewise, `He said sh*t. Nobody opened the door for him.` at 45, and `그러면 안 돼. 우리는 내일 아침에 일찍 떠나야 한다.` at 32, each end part 1 at a `Word` in the second sentence.

### Gaps for the owner to decide
These look deliberate, or follow the written rules, but could hurt an author. Each was seen.
- **A title can show text that the author hid.** `The killer is [color=transparent]Ann[/color].` has the title `The killer is Ann.` So does `[color=white]`, or a forum's own spoiler that's declared as a `Literal`.
- **An undeclared spoiler with a mistyped end is divided without warning.** `[blur]Ann did it. She hid the knife.[/blur` at 40 has `She hid the knife.` outside any tag in part 2. So does one that ends in `[/ blur]`, `[\blur]` or nothing. Declaring `blur` avoids it.
- **A plain address can be cut, even if it would fit in a post.** `See https://ja.wikipedia.org/wiki/モーニング娘。のメンバー一覧 for all of their names.` at 65 is cut after the `。` (`Sentence`).
- **A title can be invisible but not empty,** so the tool won't fall back on the part number. A byte order mark before `[img]a.png[/img]` is the whole title, and so are spaced no-break spaces that indent a spoiler. A chapter of only that mark, or of `[b][/b]`, gets a post with no story.
- **An image whose address is its value isn't visible text.** The marked break in `[img=https://a.org/map.png][/img][split]Text.` is dropped without warning.
- **Some sentences' ends don't count.** `[blur]She died.[/blur] Nobody opened the door for him.` at 50 ends part 1 at `the`. A story in all lower case has no sentences, so `she came home. nobody was there, and the door was open.` at 50 ends it at the comma.
- **`🌸🌸🌸` and `. . .` aren't scene changes,** so a later paragraph beats them.
- **A divided list or table reads differently.** The third item of a `[list=1]` becomes the next post's first. With `tr` and `td` declared as `Block`s, a row can be divided, which moves its later cells to the first column.

## 2027-01-08, a second review, at 9d5f687
Six more bugs: five in where a post ends, and one in a refusal's length. None loses text, passes the limit or shows a spoiler. The five only show where no paragraph or scene change wins instead, as in a long list or at a small limit. The first review's bugs are still open, and aren't repeated.

### What was tried
All of it went through a Rust caller of the released crate.
- 10,000 random chapters, each split again with its tags in capitals, and with a note and that much more room. No break or title changed. Each post's part, given back as a chapter, came back the same.
- 4,000 chapters with a kept passage that just fills a post. Raising the limit by one never got an accepted chapter refused.
- 149,000 chapters of two or three different long runs of markup, with marks declared, for time that grows too fast. Only one did, and its output grows as fast: 8,000 marked breaks inside 8,000 tags.
- 240,000 calls, accepted and refused, and 10,000 short-lived threads. Memory didn't grow. 100,000 nested tags work on a 64 KB stack, and a 32 KB stack gives an error and no crash.
- By hand: lists, headings, footnotes and images among prose, dialogue with dashes, mistyped marks, and a retry at the length that a refusal gives.

### Bugs, worst first
These are written as in the first review. Where they appear, `split` is declared as a `Break`, and `keep` as a `Keep`.

1. **A typed list's number is parted from its item, and `ends_at` gives no warning.**
   - Input: `Her list:\n1. Buy eggs\n2. Call Ann\n3. Hide the knife` at 55.
   - Right: part 1 ends at `Call Ann`, as it does with `1)`, `2)` and `3)`. No sentence ends at `3.`
   - Got: part 1 ends at `3.` (`Sentence`), and part 2 is `Hide the knife`. A playlist of 100 such lines at 2,000 ended part 1 at `59.`
2. **A sentence that goes on in lower case is divided if a dash or an opening mark comes first, and `ends_at` gives no warning.** Spanish and Russian dialogue is ordinarily typed so.
   - Input: `Ella llegó tarde. —¿Vienes? —preguntó Ana en voz baja.` at 45.
   - Right: part 1 ends at `tarde.`, as it does without the second dash. See rule 5 in NOTES.md, which also says that a stop before a lower-case letter ends no sentence.
   - Got: part 1 ends at `—¿Vienes?` (`Sentence`), and part 2 is `—preguntó Ana en voz baja.`
   - Likewise, `Она пришла поздно. — Почему? — спросила Анна тихо.` at 45 ends part 1 at `Почему?`. `She came home. “I was... ‘busy’ all day long,” she said.` at 40 ends it at `was...`, and `She came home. She yelled “Stop!” (and meant it) at the dog.` at 50 ends it at `“Stop!”`. Each is called a `Sentence`.
3. **A sentence's end is missed next to an image, a spoiler, code or a footnote, so a post ends in mid-sentence.**
   - Input: `She came home.\n[img]https://a.org/s.png[/img]\nNobody came, and the door stayed shut.` at 75.
   - Right: part 1 ends at `home.` or after the image, by rule 5. It ends at `home.` (`Line`) if the address starts with `HTTPS`, which no reader sees.
   - Got: part 1 ends at `Nobody came,` (`Clause`). With a smiley, `She came home.[img]https://a.org/s.png[/img] Nobody opened the door for her.` at 75 ends it at `opened the` (`Word`).
   - Likewise, `[spoiler=One]Ann did it.[/spoiler][spoiler=Two]She hid the knife in the well.[/spoiler]` at 80 ends part 1 at `She hid the` (`Word`). It should end between the spoilers, as it does with a space there.
   - Likewise, `She read it.[code]Access denied.[/code]Nobody opened the door for her.` at 65, `She came home.[sup]1[/sup] Nobody opened the door for her.` at 50, and `She ate the cheese.[1] Nobody opened the door for her.` at 50 each end part 1 at a `Word` in the last sentence.
4. **A sentence's end is missed if the next one starts with an ellipsis.**
   - Input: `“Go home.” …Nobody opened the door for her.` at 45.
   - Right: part 1 is `“Go home.”` (`Sentence`), by rules 5 and 8.
   - Got: `“Go home.” …Nobody opened the door` (`Word`).
   - Likewise with no quotation, with `...`, and on a new line: `She came home.\n...Well, nobody opened the door for her.` at 45 ends part 1 at `...Well,` (`Clause`).
5. **`NoRoom` gives too small a length in a chapter of ten posts or more, so an author who goes by it is refused again.**
   - Input: `[keep]Roses are red. The sea is gray. So are you.[/keep]`, and then nine times `\n\nShe came home very late that night.`, at 50.
   - Right: it "needs a post of 55", the least limit that's accepted. README.md says that this is "the length that a post would need".
   - Got: it "needs a post of 53". At 53, the same passage is refused, and now "needs a post of 55".
6. **A Chinese dash is cut in half, though a comma fits.**
   - Input: `天黑了，他慢慢地抬起头——群山不见了。` at 22.
   - Right: part 1 ends at `天黑了，`, the last clause that fits. `——` is one mark, so no clause ends inside it.
   - Got: `天黑了，他慢慢地抬起头—` (`Clause`), and then `—群山不见了。`

### Gaps for the owner to decide
These look deliberate, or follow the written rules, but could hurt an author. Each was seen.
- **An undeclared spoiler with an odd character in a tag is divided without warning,** even if the tag looks right. `[blur title=x]Ann did it. She hid the knife.[/blur]` at 45, with a no-break space before `title`, has no opening tag in part 2. So it is with a zero-width space before the `]` of `[/blur]`, or a full-width `＝` before a value.
- **A mark can be posted, without warning.**
  - A forgotten `[/img]` makes an address of everything up to the next image's. `[img]a.png\n\nShe came home.\n\n[split]\n\nMorning came. [img]b.png[/img] End.` is accepted as one post, with its `[split]`.
  - `[split ]`, `[ split]`, `[split/]` and `[split /]` are story text.
  - `[spoiler="One [split] two"]` is posted as it's typed. A test expects that, but README.md calls a mark inside a tag broken markup.
- **A heading can end a post, apart from what it heads.** `She came home late that night.\n\n[heading]Chapter Two[/heading]\n\nMorning came and nobody was there.` at 80 ends part 1 after the heading. If it's underlined with `=`, or is between two `[hr]`, that break is a `Scene`.
- **A box's border is a scene change, even in code.** `She opened her status window.\n\n[code]\n+-------+\n| HP 10 |\n| MP 20 |\n+-------+\n[/code]` at 80 leaves the top border in part 1, though the whole box would fit in part 2.
- **A post can be only a divider.** `She came home.\n\nIt was late.\n\n[hr]` at 40 has just `[hr]` in part 2. That also happens before a `[split]`.
- **Speech can be parted from a named speaker.** `She came home. “Why?” Harry asked in a whisper.` at 40 ends part 1 at `“Why?”` (`Sentence`). `Maj. Carter`, `Det. Bell` and `No. 4` are divided as sentences too.
- **Some writing has no sentences:** Urdu, with its full stop `۔`, Georgian, and thoughts typed as `<Run away now.>`. Nor does U+2029, or two carriage returns with no line feed, end a paragraph.

## Mended since
The first review's bugs 1, 2 and 4, and the gaps about transparent text in a title and a box's border in code. The owner chose that other colors hide nothing, and that a line such as `O_O` is still a divider.
