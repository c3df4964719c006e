The door opened.

[split]

Nobody was there, but someone had left a card.

[keep]
Roses are red.

The sea is gray.
[/keep]
