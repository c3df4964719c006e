# Notes

## Open questions
None.

## Rules that must always hold
1. No post is over the limit, counting its reopened tags, note and part number.
2. What I put in a spoiler stays hidden in every post that it reaches. Neither that nor what I make transparent is ever in a title.
3. My story's visible text appears exactly once, and in its original order.
4. Every post stands alone: it begins with my content note and its part number, outside any of the story's tags, and closes every tag that it opens.
5. A post ends at a scene change if it can, or else at a paragraph, or else at a sentence, whether or not that's quoted.
6. My `[hr]` tag is a scene change, whether or not I declare it. Code, a silent line of dialogue and brackets that are only text never make one.
7. A French quotation mark stays with its words whenever a break between words would fit.
8. My chapter is only refused for a reason that I can find and mend. If that's an unknown pair, I'm told which tag it is and where it ends.
9. A post ends at each break that I mark between visible text, and never inside a passage that I keep. Otherwise my chapter is refused, and I'm told where. This outranks rules 5 and 7.
10. No `Break` or `Keep` mark is ever posted, and taking one out never changes which tags are around my text.
11. A title has at most 40 code points, and its words come from its own post, in their order. It isn't in that post's text, takes none of its room, and never gets my chapter refused.

## Other rules
- From best to worst, a break is at a scene change, a paragraph, a line that ends a sentence or a list's item, a sentence, a clause, a word or a character. The latest of the best kind wins.
- If the rest of the chapter fits, or the rest up to the author's next break, it all goes in one post. Otherwise, in the first third of a post's room, no break counts for more than a sentence's end.
- A line of ornaments may have just one, such as `#`, and any invisible characters.
- Declaring `hr` as a `Block`, a `Span` or an `Embed` changes no break beside `[hr][/hr]`, which may be all that a post shows. A declared one may have a value. Text inside it is divided as that kind's is, but no break comes just inside either tag. Declared as a `Literal`, it's code, and no scene change.
- A line only shows code if it has a visible character inside a `Literal`, so a divider just before or after the code still counts.
- A line is speech, and no scene change, if its visible text starts with one dash (`-`, `–`, `—` or `―`), has a period, and has no other ornament, as in `— ...` or `— X.` Here too, `oOo` and `xXx` are ornaments.
- `[/hr]` and `[/*]` are only text wherever `[hr]` and `[*]` are. So is any of them with a tag inside it, such as `[[i]hr[/i]]`. An undeclared `[*]` that isn't only text starts an item.
- A paragraph ends at a blank line, or at the edge of a block tag.
- A period after an initial or a common English title, such as `Mr.` or `MR.`, doesn't end a sentence, and nor does any stop before a lower-case letter.
- A `«` or `‹` that's a word of its own opens a French quotation. A `»` or `›` closes one if it's a word of its own, or has only one comma or period attached after it. Spaces between such a mark and the quoted text, on the same line, are judged as no-break spaces: a break there is a character's, and a sentence or clause that ends inside the quotation ends after its closing mark. That goes for tabs and thin spaces too.
- A `“`, `‘`, `«` or `‹` closes a quotation, as `”` does, if it comes directly after the punctuation that ends a sentence or clause, and whitespace or the chapter's end follows it. Other closing marks may stand on either side, as in `.‘“`. One that a no-break space ties to the next word stays with that word.
- Quotation marks are read in the visible text, so italics around one change nothing.
- A letter keeps its accents, and an emoji stays whole, even if a tag comes inside it.
- ASCII whitespace is dropped at a break and at the chapter's ends, and a chapter of only that has no posts. Other spaces stay, and count toward the limit.
- A line keeps its indentation, apart from any that's inside a tag which closes before the line's text.
- A break has visible text on both sides. So a run of empty tags, of indentation, or of whitespace just inside a tag, is refused if it's longer than a post.
- A lone post is still labeled "Part 1/1", and the number of posts has no limit.
- Tags' names ignore case, and a tag is reopened just as it was typed.
- A tag has to end on its line. A value needs quotes around it if it has a bracket or starts with a stray quote, as in `[spoiler="'Tis the season"]`.
- A link with only attributes or an empty value, such as `[url unfurl="true"]` or `[url=""]`, has no value, so its text is its address.
- An unknown tag that's never closed hides nothing, since it can't be told from `[sic]`.
- An unknown pair reaches from the earliest bracket that could open it to the latest that could close it. That includes a mistyped one, such as `[/blur ]`, and so a later pair of that name is kept in the same post. `[/*]` and `[/hr]` close the nearest `[*]` or `[hr]`.
- A word that follows `[/` stays whole, since part of it could read as a broken closing tag.
- The note and the label each have to close their own tags. The label is checked as it would be posted, so a mistake's column counts its numbers and not `{part}`. With no posts, the label's markup isn't checked.
- A limit above 2^56, such as `usize::MAX`, is an invalid argument.

### The author's marks
Here `split` is a `Break`, and `keep` is a `Keep`.
- Breaks and unknown pairs are found in the chapter with its marks taken out. A line that goes with its marks takes its line feed too.
- Visible text is anything but known tags and whitespace, which here includes no-break and zero-width spaces. An unknown tag's brackets are visible, and so is the address between an image's tags.
- A `[split]` between a declared `[hr]` that's a scene change and any text inside it is refused.
- A `[split]` before a kept passage's first visible character, or after its last, is at its edge and not inside it. One between a letter and its accent, or inside an emoji, is refused.
- A kept passage with no visible text does nothing, and no refusal names it. Of nested ones, a refusal names the outermost.
- An attribute or an empty value counts as a mark's value, so `[split a=1]` and `[keep=]` are refused. `[split up]` and `[keep out]` are story text.
- A crossed passage is refused at its `[/keep]` if that comes too early, and at its `[keep]` if a tag around it closes first.
- A mark is also refused if taking it out would make another mark or a broken tag, as in `[spl[split]it]`. Of several marks in one tag, the first is named.

### Titles
- A title ends before the first word that has anything which may be hidden. That includes the brackets of an unknown pair, but a pair of `[*]` or `[hr]` hides nothing. A spoiler with no words, such as one around an image, doesn't end it.
- A title doesn't skip what's hidden and go on, and there's no way to declare that a tag hides nothing.
- A `color` is transparent if the first word of its value is `transparent`, so spaces around that word, or an attribute after it, change nothing.
- `[hr]`, `[*]` and their closing tags stay in a title if they're in code, or are declared as `PlainText`. So does an undeclared one with more in its brackets, such as `[hr=2]`.
- A line of ornaments, such as `* * *`, is words like any other, and so is each piece of a word that's divided between posts.
