# postsplit

A library for Rust programs that divides a chapter in bracket-tag forum markup into numbered posts under a size limit. It breaks at a scene change if it can, then at a paragraph, then at a sentence. Tags are closed and reopened at each break, and the author's content note tops every post.

## Using it
Build the crate, and add `stet_postsplit = { path = "dist/rust" }` to your dependencies.

    stet release --lib rust postsplit.stet -o dist/rust

```rust
use stet_postsplit::{split, Options};

fn main() -> Result<(), Box<dyn std::error::Error>> {
    let chapter = "[spoiler=End]The key turned. [i]Nobody was home.[/i][/spoiler]";
    let options = Options { note: "CW: grief".into(), ..Options::with_defaults(70) };
    for post in split(chapter, &options)? {
        println!("{}\n-----", post.text);
    }
    Ok(())
}
```
```text
CW: grief
Part 1/2

[spoiler=End]The key turned.[/spoiler]
-----
CW: grief
Part 2/2

[spoiler=End][i]Nobody was home.[/i][/spoiler]
-----
```

hosts/rust is a small caller that previews a chapter's posts, with each one's length and title in the line above it:

    cargo run --manifest-path hosts/rust/Cargo.toml -- 240 "CW: grief" < hosts/rust/sample.txt

| Option | Default | What it is |
|-|-|-|
| `limit` | | The longest post that the forum accepts, tags included |
| `unit` | `Characters` | What the limit counts: code points, `Utf16Units` or `Bytes` |
| `note` | none | The content note, which may have tags |
| `label` | `Part {part}/{total}` | The line that numbers a post |
| `tags` | none | Your forum's own tags, and your marks, as in `TagRule { name: "blur".into(), kind: TagKind::Span }` |

`split` fails with a `Problem` if the markup is broken, or if something that can't be divided doesn't fit or has a marked break inside it. Each gives a line and a column. It also fails if the options can't work, as when the note fills the post.

If what can't be divided holds an unknown pair of tags, `Problem::NoRoom { place, length, pair, kept }` has `Some(UnknownPair { name, closes_at })` in `pair`. Those are its name, as typed in its opening bracket, and the line and column where its last closing bracket starts. Of several pairs, it's the one that opens first.

```text
what's at line 1, column 1 can't be divided, and needs a post of 88; it holds the undeclared tag [User], which closes at line 7, column 22
```

## Ending a post, and keeping a passage in one
An author can do both with two *marks*, which your tool declares under any names. The small caller has these:

```rust
tags: vec![
    TagRule { name: "split".into(), kind: TagKind::Break },
    TagRule { name: "keep".into(), kind: TagKind::Keep },
],
```

Type `[split]` where a post should end, and `[keep]…[/keep]` around what should stay in one:

```text
The door opened.

[split]

Nobody was there, but someone had left a card.

[keep]
Roses are red.

The sea is gray.
[/keep]
```

At a limit of 80, the first post stops at the door, and the whole poem moves to a third:

    cargo run --manifest-path hosts/rust/Cargo.toml -- 80 < hosts/rust/marked.txt

- **Marks are never posted,** and take no room. A line of only marks and ASCII whitespace goes whole. In code or an address they're just text. Lines, columns, and a post's `start` and `end` refer to the chapter as typed.
- **`[split]` works even in mid-sentence,** and that post's `ends_at` is `Author`. Several in a row count as one, and one at either end of the chapter does nothing. Inside a kept passage, an unknown pair or anything else that can't be divided, it's refused with `Problem::ImpossibleBreak { place }`.
- **`[keep]` nests like any tag.** If its passage doesn't fit in a post, `Problem::NoRoom` has the place of its opening mark in `kept`.
- **These are broken markup:** a mark with a value, `[/split]`, a `[keep]` that's crossed or unclosed, a mark in the note or the label, and one inside a tag, as in `[/spoi[split]ler]`.

## Titles
Each post has a `title` for its subject line, in plain text. It's as many whole words from the start of its part of the story as fit in 40 code points, whatever the limit's unit, with no ellipsis. It isn't in the post's `text`, and doesn't count toward the limit.

| The post's part | Its title |
|-|-|
| `[center][b]Chapter Nine[/b][/center]The rain had [i]not[/i] stopped since I left.` | `Chapter Nine The rain had not stopped` |
| `[list][*]Eggs[*]Milk[/list]Tea[hr]Type [code][b][/code] here.` | `Eggs Milk Tea Type [b] here.` |
| `The key turned. [spoiler]Nobody was home.[/spoiler] She left.` | `The key turned.` |

- **Tags and marks are left out.** Brackets that are story text, such as `[sic]` or those in code, stay.
- **Words are separated by ASCII whitespace,** and joined by one space. An `Embed` with its address, the edge of a `Block`, `[hr]`, `[*]`, `[/hr]` and `[/*]` each count as a space.
- **A title stops at a spoiler's text,** since the forum shows it in the open. It also stops at what may be your forum's own spoiler: an unknown pair, or the text in a `Span` or `Block` that you declare under a new name.
- **It stops at transparent text too,** whatever tags are inside that. This is `[color=transparent]`, in any case of letters and with or without quotes. Other colors hide nothing, since that depends on the forum's background, so `[color=white]` text can be in a title.
- **It's empty** if there are no words, or the first is too long or may be hidden. Use the part number then.

## Scene changes
A scene change is `[hr]`, or a line of ornaments such as `* * *`, `---` or `oOo`. The divider ends the earlier post if it fits, and otherwise starts the next.

- **`[hr]` still counts if you declare it** as a `Block`, a `Span` or an `Embed`. Then it has to be closed, as in `[hr][/hr]`. The marks take it for visible text.
- **A line that shows any code isn't a line of ornaments,** so a box's border is divided like any other text there.
- **Nor is a silent line of dialogue,** such as `— ...`.
- **An `[hr]` or `[*]` that's only text counts for no more than other brackets.** That's one in code or an address, or one that you declare as `PlainText`.
- **A face such as `O_O`, alone on a line, is taken for a divider.**

## Sentences
Sentences are found by punctuation and English titles alone, so `Mme.` or `bzw.` can mislead the library. There's no option for the language. A quoted sentence ends after its closing mark, as in `“Go.”`, `« Oui. »`, `„Geh.“` and `»Geh.«`. NOTES.md has the exact rules.

French has two limits. A no-break space avoids either.
- An ordinary space before `?`, `!`, `:` or `;` is a break between words. So a post with no better break can end at `« Tu viens`, and the next start with `? »`.
- A quotation mark with other punctuation attached, as in `(« Oui »)`, `l'« ami` or `Oui »...`, isn't a word of its own, so it can be parted from its words.

## Tags
| Kind | Standard tags | At a break |
|-|-|-|
| `Span` | spoiler, spoilers, ispoiler, hide, b, i, u, s, strike, sub, sup, color, size, font, highlight, url=, email= | Closed and reopened |
| `Block` | quote, list, table, heading, indent, center, left, right, justify, align | The same, and its edges count as paragraphs |
| `Literal` | code, icode, noparse, plain | Closed and reopened. Tags inside it are just text |
| `Embed` | img, and url or email with no value | Never divided |
| `PlainText` | | Not a tag, so it's divided like any text |
| `Break`, `Keep` | | The author's marks, which are never posted |

Other brackets, such as `[sic]` or `[I can hear you]`, are story text. An unknown pair such as `[blur]…[/blur]` might be a spoiler, so it's kept in one post until you declare it.

## What's proved
These are claims on `split`, in postsplit.stet. The next section says what they leave out.

Whenever `split` returns posts:
- **They fit.** None is over the limit, counting its note, part number and reopened tags.
- **The story is told once.** Their parts add up to the whole chapter, in order. Only whitespace and marks are left out.
- **Spoilers stay hidden.** All visible text is inside just the tags that it had in the chapter as typed, with the same titles and values. No tag is divided, nor the address inside an `Embed`, and no break makes a tag out of stray brackets.
- **Each stands alone.** They're numbered from 1. Each is exactly the note, the label and its part of the story, with that part's tags reopened and closed. It's valid markup, and its note and label are outside the story's tags.
- **No mark is posted.** A post's part is the chapter from its `start` up to its `end`, less the marks and any line of only marks and whitespace.
- **The marks are obeyed.** A post ends with `Author` at each `Break` between visible text, and nowhere else. None ends between the visible characters of a kept passage.
- **Each ends at the best break that was found.** Of those that fit and that the marks allow, it's the latest of the best kind, as NOTES.md ranks them, and `ends_at` is that kind.
- **Each has its title.** That's as many of its own part's first whole words as fit in 40 code points. It only stops sooner at a spoiler or transparent text, or at what may be an unknown pair: a `[name` in a post that also has a `[/name`.
- **No title has text from a spoiler, or transparent text.** That means `spoiler`, `spoilers`, `ispoiler`, `hide`, a `color` whose value is `transparent`, and any `Span` or `Block` that you declare under a new name (other than `hr` or `*`).

For any chapter and options:
- **A chapter that fits is accepted whole.** If it fits in one post with its note and label, has no marks, and its markup and the options are valid, it's never refused or divided.
- **A longer one is accepted if each piece fits.** A piece runs from one break that was found and allowed to the next. The markup and the options have to be valid, and the marks accepted.
- **Broken markup is refused.** That's a broken forum tag in the chapter or the note, a mark with a value, or a mark in the note. The refusal gives the name, line and column of a mark, or of a tag that's broken or left open.
- **A refusal says where the chapter can't be divided.** `ImpossibleBreak` gives the first `Break` between visible text that's in a kept passage, or where no break was found. `NoRoom` gives a place from which no break that was found and allowed fits, and the length that a post would need to reach the nearest one.
- **`NoRoom` names what that piece holds.** `pair` is the first unknown pair that was found to open there, with its name as typed and the place of its last closing bracket. `kept` is the first kept passage that was found to start there. Each is only absent if none was found.
- **Every call ends, without a panic,** unless it runs out of memory.

## Where the proofs stop
- **The forum is a model,** and no real one has been tried. It knows the standard tags and those that you declare, and takes any others for text. So it's only tested that an undeclared spoiler stays in one post and out of titles.
- **The model knows no color but `transparent`, and nothing of plain addresses.** Text that's hidden by any other, as in `[color=white]` or `[color=#0000]`, can be in a title. An address outside an `Embed` is divided like any text: if it's longer than a post, or at punctuation such as `。`.
- **Finding breaks is only tested.** It's proved that each one found is safe, but not that none is missed, or that each is of the right kind. So it isn't proved that a post ends at a real scene change, paragraph or sentence, or that a long chapter is only refused when it can't be divided. REVIEWS.md has cases where the kind is wrong.
- **Finding unknown pairs is only tested.** It's proved that each has an opening and a closing bracket of one name, but not that none is missed, or that the right brackets go together.
- **Checking that marks nest is only tested.** So is accepting sound marks.
- **Leaving no more room than the label needs is only tested.** Each post leaves room for the longest label, which depends on the number of posts. The claims about the best break, acceptance and refusals would let that number be overestimated, by up to about one post for each byte of the chapter.

The model forum, the marks and a title are defined in src/spec/, apart from the code that they check.

## What's only tested
- Finding breaks, and recognizing scene changes, paragraphs and sentences. A slow model, which knows every break in its chapters, has to give exactly the same posts and refusals, with and without marks, and with `hr` declared or not.
- That code, a silent line of dialogue and brackets that are only text make no scene change, while a divider beside them does. Each has its own generated chapters.
- Refusing `[/split]` and a crossed or unclosed `[keep]`, and naming the right mark. Marks are also tried at each byte of generated chapters of stray brackets.
- That an unknown pair stays in one post, and that no post is blank. Generated chapters are split and shown on a second model forum. They have code, images, links, lists and declared tags, under various notes and labels. Others nest unknown pairs that are spelled in many ways.
- That a title stops at an unknown pair, and goes on past `[*]…[/*]`. A slow model has to give exactly the same titles for generated chapters.
- That a French mark stays with its words, and that a quoted sentence or clause ends after its closing marks. Generated chapters nest English, French and German quotations, with italics anywhere.
- That a letter keeps its accents, an emoji stays whole, and a line keeps its indentation.
- Finding the pair or the passage that a refusal names, and the message's words. Generated chapters have nested, crossed and mistyped pairs, inside the refused piece and beside it.
- How a mistake in the markup is described, and where one in the label is.
- That time grows in proportion to the chapter, for thousands of repeated pieces of markup.
- The Rust caller.

A 57 KB chapter took 5 ms. An 11 MB one took 0.6 s and 165 MB of memory, or 205 MB with marks.
