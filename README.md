# postsplit

Divides a chapter in bracket-tag forum markup into posts that fit a size limit.
