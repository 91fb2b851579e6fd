# Notes

## Open questions about the spec
None.

## Rules that must always hold
1. No section is ever held by two trains, even from the same entrance. A train holds each section of its route from entering until exactly its release.
2. Every token exists exactly once: at one of its two rivals, or on its way between them.
3. An entrance gives up a requested token unless it's using it, or needs it and has precedence. It asks for precedence when a train has to wait, spends it once it has all its precedence tokens and no train waiting, and passes on a spent one on request.
4. Precedence never forms a cycle, even at the start.
5. Every train gets through: the junction never locks up, and a busy entrance can't keep another's train waiting for ever.
   - A rival that has heard a waiting train's request, and has then spent its precedence, doesn't pass that train again. So an entrance with only one rival passes it once at most after hearing its request.
   - However many trains there are, none stands at its signal for longer than entrances × (2 × the longest run + 7 × the delay), where a run is the sum of a train's times. The number of trains that pass it has no fixed limit, as in the algorithm that the spec names.
6. A trip costs few messages: over a whole run, at most five for each trip and rival, plus one for each rival and each section released before its train clears. None is empty, and none carries anything that isn't due.
7. The report is true: every second of every wait has its reason, and every yield is counted.
8. No part of a line is ignored, apart from spaces, invisible characters and a comment that begins a word.
9. A layout that's accepted with `entrances` lines gives exactly the report and timeline that it gives without them.
10. `--whole-routes` gives exactly the output of the layout in which each train has only the sum of its times. It refuses every layout that's refused without it.
11. Each pair's section tokens start with the entrance that RIVALS names first.
12. `tokens` lines that only repeat the usual choice give exactly the report and timeline that the layout gives without them.
13. A comment never hides anything that follows a line ending.
14. `Messages per trip` is the exact quotient of the totals above it, to the nearest tenth, with a half going up.
15. Adding or removing direction marks (U+200E, U+200F and U+061C) within a line never changes the output.

## Other rules that a user would notice
- An entrance's trains enter in order of arrival, and in the file's order where they tie. Several may be inside at once.
- A train that has arrived comes to the signal in the first second in which the train just ahead has released its first section, and no train from its entrance holds any of its route. Only then does it need tokens, ask for them, or count as waiting in the rules of precedence.
- A train takes its whole route at once. With one time, it releases all of it as it clears. With a time for each section, it releases them in the order of its route's line, and clears with the last. A section's tokens follow the usual rules from the second of its release.
- A trip with several times ends with a `releases` line, in the order of travel. Every other list of sections is in the order that they were declared.
- In each second of a wait at the signal, the report accounts once for each token that the train lacks.
- A train that's further back queues behind the one just ahead until that releases its first section. From then, or from its arrival if that's later, it has a `waits for` line for each train of its entrance that holds some of its route. The line names the sections held at its start, and lasts until the last is released.
- An entrance has a `keeps` line for each train that it keeps a rival's tokens for. A line ends, and any new one begins, only when its own sections or reason change.
- Lines about one entrance's trains that begin together go in those trains' order. No line lasts zero seconds.
- In the timeline, `releases` and `clears` come first in an entrance's second, in the order that the trains entered. A train's last section has only `clears`.
- In the timeline, an entrance deals with one rival after another: its message to that rival, and then its `keeps` lines for that rival, in their trains' order.
- One of two rivals starts with all their section tokens, and with their precedence token, spent. It's the one that their `tokens` line names first, also for sections that only later routes share. With no line, it's the one whose first route comes earlier in the file.
- RIVALS lists the pairs in the order of their entrances' first routes, whoever starts with the tokens.
- A `tokens` line's mistakes are looked for in this order: its form, each name that has no earlier route, two names that earlier routes don't make rivals, and a pair that already has a line.
- A layout is refused if its rivals form a ring in which each starts with the tokens that it shares with the next, since precedence would go around it. That's judged on the whole file, after all other mistakes, so a later route may close a ring and a later `tokens` line may open one. The mistake lists any one ring, at the last `tokens` line that reverses one of its pairs.
- An entrance has precedence over a rival only while it holds their precedence token fresh. While that's spent, neither has precedence.
- A yield is one message that gives up tokens which the sender's waiting train needs.
- A request that arrives in the second in which a train would enter is dealt with first.
- An entrance whose train got in before it had all its precedence tokens keeps the fresh ones until it has the rest. Until then it wins every dispute with those rivals.
- An entrance asks all its rivals for precedence, even those whose sections this trip doesn't cross. That never delays a train that has its section tokens.
- Times are whole seconds up to 1,000,000,000. Each of a train's times, and the delay, is at least 1. A train gives one time or one for each section, and they add up to 1,000,000,000 at most. If both their number and their sum are wrong, the number is reported.
- A name is one word, and case matters. No two sections, routes or trains share a name.
- A layout may have any number of `entrances` lines, each with one name or more. If it has any, a route from an undeclared entrance is a mistake. So is declaring a name twice, or such a line after any route.
- Any kind of space ends a word. Invisible characters are dropped, including the direction marks, so names are printed without them. It doesn't matter whether an accent is typed with its letter or after it. Outside a comment, control characters are refused, apart from tabs, and so are the direction embeddings, overrides and isolates.
- Invisible characters don't count in whether a `#` begins a word. So one after a byte order mark starts a comment, and one after a letter and a zero-width space doesn't.
- The five blanks that README.md names are neither spaces nor invisible, so a `#` just after one starts no comment. On one line, text that isn't UTF-8 is reported first, then a control character, then a blank, and then any other mistake.
- A comment may hold any bytes but those of a line ending, whatever its encoding. So `В…` in Windows-1251, which has the bytes of UTF-8's next-line, ends one.
- A line ends with LF, CR LF or CR, with Unicode's next-line, line separator or paragraph separator, or with a vertical tab or a form feed. Those last two don't count toward a mistake's line number, which is as an editor shows it.
