# Notes

## Open questions about the spec
- **May one rival pass a waiting train hundreds of times?** Here it may, as in the algorithm that the spec names, which limits the wait (rule 5) but not the number of passes. An entrance spends its precedence only once it has all its precedence tokens, and until then every train of its own wins. One slow train can hold that up through a chain of rivals. In `chain_layout` (src/fairness.tests), X waits 2,001 s and is passed 399 times because of a train that runs for 2,000 s on other track. A fixed limit would need a change to the algorithm, such as holding back an entrance's next train until it has spent its precedence, and then those trains would wait for the slow one instead.
- **Who has precedence while the precedence token is spent?** The spec names the drinking philosophers algorithm, in which that token is either clean or dirty. Here those are called fresh and spent, and an entrance has precedence over a rival only while it holds their token fresh. While it's spent, neither has precedence, and the token goes to the one that asks.
- **What counts as yielding?** Here an entrance yields when it sends a rival tokens that its own waiting train needs. One message is one yield. Handing over a token that it has no use for isn't one.
- **How few is "few" messages?** Here it's at most five for each trip and rival, over a whole run, and none for a trip whose entrance already holds its tokens. That counts every rival, since a train that waits asks them all for precedence, as in the named algorithm. So 20 entrances that take turns in pairs send 2 messages a trip, but 38 if each also has an unused route over one common section. Asking only the rivals whose sections the trip crosses would need another way to keep precedence free of cycles.
- **Should entrances be declared, as sections are?** Here a route's line brings its entrance into being. So a misspelled name, or one with a look-alike letter from another alphabet, makes a new entrance with no warning.

## Rules that must always hold
1. No section is ever held by two trains.
2. Every token exists exactly once: at one of its two rivals, or on its way between them.
3. An entrance gives up a requested token unless it's using it, or needs it and has precedence. It asks for precedence when a train has to wait, spends it once it has all its precedence tokens and no train waiting, and passes on a spent one on request.
4. Precedence never forms a cycle.
5. Every train gets through: the junction never locks up, and a busy entrance can't keep another's train waiting for ever.
   - A rival that has heard a waiting train's request, and has then spent its precedence, doesn't pass that train again. So an entrance with only one rival passes it once at most after hearing its request.
   - However many trains there are, none stands at its signal for longer than entrances × (2 × the longest run + 7 × the delay).
6. A trip costs few messages. None is empty, and none carries anything that isn't due.
7. The report is true: every second of every wait has its reason, and every yield is counted.
8. No part of a line is ignored, apart from spaces, invisible characters and a comment that begins a word.

## Other rules that a user would notice
- An entrance handles one train at a time, in order of arrival, and in the file's order where they tie. The next one asks for its tokens only once the last has cleared.
- In each second of a wait at the signal, the report accounts once for each token that the train lacks. A train that's further back is said to queue behind the one just ahead of it.
- A train takes its whole route at once, and releases it at once. The order of a route's sections doesn't matter, and the report lists them in the order that they were declared.
- Of two rivals, the one whose first route comes earlier in the file starts with their section tokens, and with their precedence token, spent.
- A request that arrives in the second in which a train would enter is dealt with first.
- An entrance whose train got in before it had all its precedence tokens keeps the fresh ones until it has the rest. Until then it wins every dispute with those rivals.
- An entrance asks all its rivals for precedence, even those whose sections this trip doesn't cross. That never delays a train that has its section tokens.
- Times are whole seconds up to 1,000,000,000. A run time and the delay are at least 1.
- A name is one word, and case matters. No two sections, routes or trains share a name.
- Any kind of space ends a word. Invisible characters are dropped, and it doesn't matter whether an accent is typed with its letter or after it. Outside a comment, control characters are refused, apart from tabs and form feeds.
- Invisible characters don't count in whether a `#` begins a word. So one after a byte order mark starts a comment, and one after a letter and a zero-width space doesn't. A comment may hold any bytes.
- A line ends with LF, CR LF or CR, or with Unicode's next-line, line separator or paragraph separator.
