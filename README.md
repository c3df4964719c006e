# postsplit

A library for Rust programs that divides a chapter in bracket-tag forum markup into numbered posts under a size limit. It breaks at a scene change if it can, then at a paragraph, then at a sentence. Tags are closed and reopened at each break, and the author's content note tops every post.

## Using it
Build the crate, and add `stet_postsplit = { path = "dist/rust" }` to your dependencies.

    stet release --lib rust postsplit.stet -o dist/rust

```rust
use stet_postsplit::{split, Options};

fn main() -> Result<(), Box<dyn std::error::Error>> {
    let chapter = "[spoiler=End]The key turned. [i]Nobody was home.[/i][/spoiler]";
    let options = Options { note: "CW: grief".into(), ..Options::with_defaults(70) };
    for post in split(chapter, &options)? {
        println!("{}\n-----", post.text);
    }
    Ok(())
}
```
```text
CW: grief
Part 1/2

[spoiler=End]The key turned.[/spoiler]
-----
CW: grief
Part 2/2

[spoiler=End][i]Nobody was home.[/i][/spoiler]
-----
```

hosts/rust is a small caller that previews a chapter's posts:

    cargo run --manifest-path hosts/rust/Cargo.toml -- 240 "CW: grief" < hosts/rust/sample.txt

| Option | Default | What it is |
|-|-|-|
| `limit` | | The longest post that the forum accepts, tags included |
| `unit` | `Characters` | What the limit counts: code points, `Utf16Units` or `Bytes` |
| `note` | none | The content note, which may have tags |
| `label` | `Part {part}/{total}` | The line that numbers a post |
| `tags` | none | Your forum's own tags, as in `TagRule { name: "blur".into(), kind: TagKind::Span }` |

`split` fails with a `Problem` if the markup is broken, or if something that can't be divided doesn't fit. Both give a line and a column. It also fails if the options can't work, as when the note fills the post.

## Tags
| Kind | Standard tags | At a break |
|-|-|-|
| `Span` | spoiler, spoilers, ispoiler, hide, b, i, u, s, strike, sub, sup, color, size, font, highlight, url=, email= | Closed and reopened |
| `Block` | quote, list, table, heading, indent, center, left, right, justify, align | The same, and its edges count as paragraphs |
| `Literal` | code, icode, noparse, plain | Closed and reopened. Tags inside it are just text |
| `Embed` | img, and url or email with no value | Never divided |
| `PlainText` | | Not a tag, so it's divided like any text |

Other brackets, such as `[sic]` or `[I can hear you]`, are story text. An unknown pair such as `[blur]…[/blur]` might be a spoiler, so it's kept in one post until you declare it.

## What's proved
Whenever `split` returns posts:
- None is over the limit, counting its note, part number and reopened tags.
- Their parts of the chapter add up to the whole chapter, once and in order. Only whitespace is left out.
- They're numbered from 1, and each is exactly the note, the label, the tags that are open where its part starts, that part, and closing tags for those that are open where it ends. A tag that the parser found, such as a spoiler, counts as open until its own closing tag.

It's also proved that the function that picks a break never passes over a better one before the post overflows, except that a sentence's end may stand in for a break in the first third of a post.

## What's only tested
- That the parser finds the right tags, and that no break falls inside a tag, an address or an unknown pair. Spoilers rely on these too, so generated chapters are split and shown on a model forum, where every character has to keep the tags that it had. No real forum has been tried.
- Recognizing scene changes, paragraphs and sentences.
- That valid chapters are accepted, that refusals point to the right place, and that a call ends without a panic. Indexes are checked at run time, and a panic would reach Rust as an error.
- The Rust caller.

A 57 KB chapter took 5 ms. An 11 MB one took 0.6 s and 165 MB of memory.
