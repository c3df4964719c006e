# Notes

## Open questions
- **How early may a scene change end a post?** Taken literally, "favoring scene changes" would end a post after one line. For now a scene change or a paragraph is only favored once the post is a third full.
- **Which forums?** They differ in their tags and in how they count length. The caller can choose the unit and add tags. A forum that counts after escaping HTML, or after turning LF into CR LF, needs a lower limit.
- **Should broken markup be repaired?** For now it's refused, with its line and column. Forums repair it in different ways, and a wrong guess could show a spoiler.

## Rules that must always hold
1. No post is over the limit, counting its reopened tags, note and part number.
2. What I put in a spoiler stays hidden in every post that it reaches.
3. My story's visible text appears exactly once, and in its original order.
4. Every post stands alone: it begins with my content note and its part number, outside any of the story's tags, and closes every tag that it opens.
5. A post ends at a scene change if it can, or else at a paragraph, or else at a sentence.
6. My chapter is only refused for a reason that I can find and mend.
