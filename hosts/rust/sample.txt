[center][b]Chapter 9: The Lamp Room[/b][/center]

The ferry left Mara on the jetty with one bag and Dr. Ito's letter.

[quote="Dr. Ito"]Come before the spring tide. [i]Tell nobody.[/i][/quote]

* * *

She climbed the stairs, counting them against [url=https://example.org/map]the old plan[/url].

[spoiler=What she found]The lamp was warm. Somebody had trimmed the wick that morning, and left a cup of tea beside the log. [i]He never drowned. He has been here for eleven years, keeping the light for a ship that was mine.[/i] She sat down on the top step to wait.[/spoiler]
