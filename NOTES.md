# Notes

## Open questions about the spec
There are none.

## Rules that must always hold
1. No section is ever held by two trains.
2. Every token exists exactly once: at one of its two rivals, or on its way between them.
3. An entrance gives up a requested token unless it's using it, or needs it and has precedence. It asks for precedence when a train has to wait, spends it once it has all its precedence tokens and no train waiting, and passes on a spent one on request.
4. Precedence never forms a cycle.
5. Every train gets through: the junction never locks up, and a busy entrance can't keep another's train waiting for ever.
   - A rival that has heard a waiting train's request, and has then spent its precedence, doesn't pass that train again. So an entrance with only one rival passes it once at most after hearing its request.
   - However many trains there are, none stands at its signal for longer than entrances × (2 × the longest run + 7 × the delay). The number of trains that pass it has no fixed limit, as in the algorithm that the spec names.
6. A trip costs few messages: over a whole run, at most five for each trip and rival. None is empty, and none carries anything that isn't due.
7. The report is true: every second of every wait has its reason, and every yield is counted.
8. No part of a line is ignored, apart from spaces, invisible characters and a comment that begins a word.
9. A layout that's accepted with `entrances` lines gives exactly the report and timeline that it gives without them.

## Other rules that a user would notice
- An entrance handles one train at a time, in order of arrival, and in the file's order where they tie. The next one asks for its tokens only once the last has cleared.
- In each second of a wait at the signal, the report accounts once for each token that the train lacks. A train that's further back is said to queue behind the one just ahead of it.
- A train takes its whole route at once, and releases it at once. The order of a route's sections doesn't matter, and the report lists them in the order that they were declared.
- Of two rivals, the one whose first route comes earlier in the file starts with their section tokens, and with their precedence token, spent.
- An entrance has precedence over a rival only while it holds their precedence token fresh. While that's spent, neither has precedence.
- A yield is one message that gives up tokens which the sender's waiting train needs.
- A request that arrives in the second in which a train would enter is dealt with first.
- An entrance whose train got in before it had all its precedence tokens keeps the fresh ones until it has the rest. Until then it wins every dispute with those rivals.
- An entrance asks all its rivals for precedence, even those whose sections this trip doesn't cross. That never delays a train that has its section tokens.
- Times are whole seconds up to 1,000,000,000. A run time and the delay are at least 1.
- A name is one word, and case matters. No two sections, routes or trains share a name.
- A layout may have any number of `entrances` lines, each with one name or more. If it has any, a route from an undeclared entrance is a mistake. So is declaring a name twice, or such a line after any route.
- Any kind of space ends a word. Invisible characters are dropped, and it doesn't matter whether an accent is typed with its letter or after it. Outside a comment, control characters are refused, apart from tabs and form feeds.
- Invisible characters don't count in whether a `#` begins a word. So one after a byte order mark starts a comment, and one after a letter and a zero-width space doesn't. A comment may hold any bytes.
- A line ends with LF, CR LF or CR, or with Unicode's next-line, line separator or paragraph separator.
