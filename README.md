# postsplit

Many forums cap the length of a post, so a long chapter has to be posted in parts. This library divides it for you. Your Rust program passes in a chapter that's written with bracketed tags such as `[i]` and `[spoiler]`, and gets back numbered posts that each fit the limit. Sending them is up to your program.

A post ends at a scene change if it can, or else at a paragraph, or else at a sentence. The author's content note is at the top of every post. Tags are closed at each break and reopened after it, so a spoiler stays hidden.

## Splitting a chapter
The library is written in Stet. Run this in its folder to build it as a Rust crate:

    stet release --lib rust postsplit.stet -o dist/rust

Add the crate to your Cargo.toml, with the path from there to dist/rust:

```toml
[dependencies]
stet_postsplit = { path = "../postsplit/dist/rust" }
```

This program splits a chapter into posts of at most 70 characters:

```rust
use stet_postsplit::{split, Options};

fn main() -> Result<(), Box<dyn std::error::Error>> {
    let chapter = "[spoiler=End]The key turned. [i]Nobody was home.[/i][/spoiler]";
    let options = Options { note: "CW: grief".into(), ..Options::with_defaults(70) };
    for post in split(chapter, &options)? {
        println!("{}\n-----", post.text);
    }
    Ok(())
}
```

It prints:

```text
CW: grief
Part 1/2

[spoiler=End]The key turned.[/spoiler]
-----
CW: grief
Part 2/2

[spoiler=End][i]Nobody was home.[/i][/spoiler]
-----
```

hosts/rust is a small caller that previews a chapter's posts, with each one's length and title in the line above it:

    cargo run --manifest-path hosts/rust/Cargo.toml -- 240 "CW: grief" < hosts/rust/sample.txt

Only `limit` has to be given. These are all of the options:

| Option | Default | What it is |
|-|-|-|
| `limit` | | The longest post that the forum accepts, tags included |
| `unit` | `Characters` | What the limit counts: code points, `Utf16Units` or `Bytes` |
| `note` | none | The content note, which may have tags |
| `label` | `Part {part}/{total}` | The line that numbers a post |
| `tags` | none | Your forum's own tags, and your marks, as in `TagRule { name: "blur".into(), kind: TagKind::Span }` |

`split` fails with a `Problem` if the markup is broken, or if something that can't be divided doesn't fit or has a marked break inside it. Each of those gives a line and a column. It also fails if the options can't work, as when the note fills the post.

If what can't be divided holds an [unknown pair](#tags) of tags, `Problem::NoRoom { place, length, pair, kept }` has `Some(UnknownPair { name, closes_at })` in `pair`. Those are its name, as typed in its opening bracket, and the line and column where its last closing bracket starts. Of several pairs, it's the one that opens first.

```text
what's at line 1, column 1 can't be divided, and needs a post of 88; it holds the undeclared tag [User], which closes at line 7, column 22
```

## Tags
A tag's kind says what happens to it at a break. The `tags` option adds a tag, or changes a standard one's kind.

| Kind | Standard tags | At a break |
|-|-|-|
| `Span` | spoiler, spoilers, ispoiler, hide, b, i, u, s, strike, sub, sup, color, size, font, highlight, url=, email= | Closed and reopened |
| `Block` | quote, list, table, heading, indent, center, left, right, justify, align | The same, and its edges count as paragraphs |
| `Literal` | code, icode, noparse, plain | Closed and reopened. Tags inside it are just text |
| `Embed` | img, and url or email with no value | Never divided |
| `PlainText` | | Not a tag, so it's divided like any text |
| `Break`, `Keep` | | The author's marks, which are taken out |

Other brackets, such as `[sic]` or `[I can hear you]`, are story text. An unknown pair such as `[blur]…[/blur]` might be a spoiler, so it's kept in one post until you declare it.

## Ending a post, and keeping a passage in one
An author can do both with two *marks*, which your tool declares under any names. The small caller has these:

```rust
tags: vec![
    TagRule { name: "split".into(), kind: TagKind::Break },
    TagRule { name: "keep".into(), kind: TagKind::Keep },
],
```

Type `[split]` where a post should end, and `[keep]…[/keep]` around what should stay in one:

```text
The door opened.

[split]

Nobody was there, but someone had left a card.

[keep]
Roses are red.

The sea is gray.
[/keep]
```

At a limit of 80, the first post stops at the door, and the whole poem moves to a third:

    cargo run --manifest-path hosts/rust/Cargo.toml -- 80 < hosts/rust/marked.txt

- **Marks are taken out,** so they take no room. A line of only marks and ASCII whitespace is taken out whole. In code or an address a mark is just text, and [Limits](#limits) has the other cases where one is posted. Lines, columns, and a post's `start` and `end` refer to the chapter as typed.
- **`[split]` works even in mid-sentence,** and that post's `ends_at` is `Author`. Several in a row count as one, and one at either end of the chapter does nothing. Inside a kept passage, an unknown pair or anything else that can't be divided, it's refused with `Problem::ImpossibleBreak { place }`.
- **`[keep]` nests like any tag.** If its passage doesn't fit in a post, `Problem::NoRoom` has the place of its opening mark in `kept`.
- **These are broken markup:** a mark with a value, `[/split]`, a `[keep]` that's crossed or unclosed, a mark in the note or the label, and one that's inside a tag and not in a quoted value, as in `[/spoi[split]ler]`.

## Titles
Each post has a `title` for its subject line, in plain text. It's as many whole words from the start of its part of the story as fit in 40 code points, whatever the limit's unit, with no ellipsis. It isn't in the post's `text`, and doesn't count toward the limit.

| The post's part | Its title |
|-|-|
| `[center][b]Chapter Nine[/b][/center]The rain had [i]not[/i] stopped since I left.` | `Chapter Nine The rain had not stopped` |
| `[list][*]Eggs[*]Milk[/list]Tea[hr]Type [code][b][/code] here.` | `Eggs Milk Tea Type [b] here.` |
| `The key turned. [spoiler]Nobody was home.[/spoiler] She left.` | `The key turned.` |

- **Tags and marks are left out.** Brackets that are story text, such as `[sic]` or those in code, stay.
- **Words are separated by ASCII whitespace,** and joined by one space. An `Embed` with its address, the edge of a `Block`, `[hr]`, `[*]`, `[/hr]` and `[/*]` each count as a space.
- **A title stops at a spoiler's text,** since the forum shows it in the open. It also stops at what may be your forum's own spoiler: an unknown pair, or the text in a `Span` or `Block` that you declare under a new name.
- **It stops at transparent text too,** whatever tags are inside that. This is `[color=transparent]`, in any case of letters and with or without quotes.
- **It's empty** if there are no words, or the first is too long or may be hidden. Use the part number then.

## Scene changes
A scene change is `[hr]`, or a line of ornaments such as `* * *`, `---` or `oOo`. The divider ends the earlier post if it fits, and otherwise starts the next.

- **`[hr]` still counts if you declare it** as a `Block`, a `Span` or an `Embed`. Then it has to be closed, as in `[hr][/hr]`. The marks take it for visible text.
- **A line that shows any code isn't a line of ornaments,** so a box's border is divided like any other text there.
- **Nor is a silent line of dialogue,** such as `— ...`.
- **An `[hr]` or `[*]` that's only text counts for no more than other brackets.** That's one in code or an address, or one that you declare as `PlainText`.

## Sentences
Sentences are found by their punctuation, and by English titles such as `Mr.` A quoted sentence ends after its closing quotation mark, as in `“Go.”`, `« Oui. »`, `„Geh.“` and `»Geh.«`. NOTES.md has the exact rules.

## Limits
**Forums and lengths**
- No real forum has been tried.
- A post is measured as it's sent. A forum that counts after escaping HTML, or after turning LF into CR LF, needs a lower limit.
- The length in `NoRoom` can be too small, if the part numbers then gain a digit. A second try at that length is refused with a larger one.

**Hidden text**
- An undeclared spoiler with a mistyped tag, such as `[blur]…[/blur`, can be divided. Declare your forum's spoiler as a `Span` or a `Block`, and that mistake is refused.
- A forum's own spoiler that's declared as a `Literal` can be in a title.
- So can text that's hidden by any color but `transparent`, as in `[color=white]` or `[color=#0000]`.

**The author's marks**
- A mark is posted as text inside a quoted value, as in `[spoiler="One [split] two"]`, or if it's mistyped, as in `[split ]`.
- It's also posted after a forgotten `[/img]`, which makes an address of everything up to the next `[/img]`.
- A `[split]` with only `[img=…][/img]` before it does nothing, since that image has no visible text.

**Where a post ends**
- A sentence's end can be misjudged at a typed list's number (`3.`), a dash before lower case (`¿Vienes? —preguntó`), a leading ellipsis (`…Nobody`), a spaced or Chinese closing mark (`’ ”` or `】`), or a separately typed accent. It can also be misjudged beside an image, an unknown pair or a footnote.
- There's no option for the language, so `Mme.` or `bzw.` can be taken for a sentence's end.
- An ordinary space before `?`, `!`, `:` or `;` is a break between words. So a French post with no better break can end at `« Tu viens`, and the next start with `? »`. A no-break space avoids that.
- A French quotation mark with other punctuation attached, as in `(« Oui »)`, `l'« ami` or `Oui »...`, can be parted from its words. A no-break space avoids that too.
- A heading can end a post, apart from the text that it heads.
- A face such as `O_O`, alone on a line, is taken for a divider.
- An address outside an `Embed` is divided like any text: if it's longer than a post, or at punctuation such as `。`.
- A divided numbered list starts counting again, and the rest of a divided item has no bullet.

## What's proved, and what's only tested
Stet proves the claims on `split`, in postsplit.stet, for every chapter and all options. They're about a model of a forum, which knows the standard tags and those that you declare, and takes any other brackets for text. A mark is only what that model reads as one.

### Proved
- **Every post fits.** None is over the limit, counting its note, part number and reopened tags.
- **The story is told once.** The posts' parts add up to the whole chapter, in order. Each part runs from its post's `start` up to its `end`, and only whitespace and marks are left out.
- **Spoilers stay hidden.** All visible text is inside just the tags that its author put around it, with the same values. No break divides a tag or the address in an `Embed`, or makes a tag out of stray brackets.
- **Every post stands alone.** Posts are numbered from 1. Each is valid markup, and is exactly the note, the label and its part, with that part's tags reopened and closed. The note and the label are outside the story's tags.
- **The marks are obeyed, and none is posted.** A post ends with `Author` at each `Break` between visible text, and nowhere else. None ends between the visible characters of a kept passage.
- **A post ends at the best break that was found.** Of those that fit and that the marks allow, it's the latest of the best kind, as NOTES.md ranks them. `ends_at` is that kind.
- **A title is its own part's first whole words,** as many as fit in 40 code points. It only stops sooner at text that may be hidden, or at a `[name` in a post that also has a `[/name`.
- **No title has hidden text.** That's text in `spoiler`, `spoilers`, `ispoiler`, `hide`, a transparent `color`, or a `Span` or `Block` that you declare under a new name other than `hr` or `*`.
- **A valid chapter is accepted if there's room.** With valid options, one that has no marks and fits in a post is never refused or divided. Any other is accepted if its marks are, and each piece fits, from one break that was found and allowed to the next.
- **Broken markup is refused.** That's a broken tag in the chapter or the note, a mark with a value, or a mark in the note. The refusal gives the name, line and column of a mark, or of a tag that's broken or left open.
- **A refusal says where the chapter can't be divided.** `ImpossibleBreak` gives the first `Break` between visible text that's in a kept passage, or where no break was found. `NoRoom` gives a place from which no break that was found and allowed fits. Its length is that of a post up to the nearest one, for the number of posts that was being tried. It names the first unknown pair and the first kept passage that were found in that piece, if any were.
- **Every call ends without a panic,** unless it runs out of memory.

### Only tested
- **Finding the breaks is only tested.** It's proved that each one found is safe, but not that none is missed, or that it's a real scene change, paragraph or sentence. A slow model, which knows every break in its generated chapters, has to give exactly the same posts and refusals. Other tests cover dividers and what only looks like one, quotations, accents, emoji, indentation, and that no post is blank.
- **So is finding unknown pairs,** and therefore that an undeclared spoiler stays in one post and out of titles. It's only proved that each pair found has an opening and a closing bracket of one name. Generated chapters have nested, crossed and mistyped pairs. Others are shown on a second model forum, and their titles are compared with a slow model's.
- **So is checking that marks nest,** which includes accepting sound marks, and refusing `[/split]` or a crossed or unclosed `[keep]`.
- **So is leaving no more room than the label needs.** Each post leaves room for the longest label, which depends on the number of posts. The claims about the best break, acceptance and refusals would let that number be overestimated, by up to about one post for each byte of the chapter.
- **So is the rest of a refusal:** its words, finding the mark or the kept passage that it names, and the place of a mistake in the label.
- **So are the Rust caller and the speed.** Tests check that time grows in proportion to the chapter. An 11 MB chapter took 0.6 s and 165 MB of memory, or 205 MB with marks.

## Working on the library
In the code, the *chapter* is what the author typed, and the *story* is that without its marks. A *mark* is a `Break` or a `Keep`, a *rule* is a `TagRule`, and a *separator* is `[hr]` or `[*]`. A post's *heading* is its note and its label.

`split` is in postsplit.stet, and its steps are in src/:
1. story.stet takes out the marks.
2. markup.stet finds the tags, and pairs.stet the unknown pairs.
3. breaks.stet lists the possible breaks, which prose.stet judges by the text from visible.stet.
4. plan.stet changes those as the marks ask.
5. fitting.stet leaves room for the headings, and layout.stet chooses the breaks and cuts there.
6. headings.stet and title.stet make each post's heading and title.

src/spec/ defines the words that the claims use, and each file there says which code it checks. Like the slow models in tests/, it repeats that code's rules on purpose, so don't merge them. src/proofs/ has the lemmas. These two commands check a change:

    stet prove --thorough
    stet test --thorough --scripts
