# Notes

## Rules that must always hold
1. No section is ever held by two trains, even from the same entrance. A train holds each section of its route from entering until exactly its release.
2. Every token exists exactly once: at one of its two rivals, or on its way between them.
3. An entrance gives up a requested token unless it's using it, or needs it and has precedence. It asks for precedence when a train has to wait, spends it once it has all its precedence tokens and no train waiting, and passes on a spent one on request.
4. Precedence never forms a cycle, even at the start.
5. Every train gets through: the junction never locks up, and a busy entrance can't keep another's train waiting for ever.
   - A rival that has heard a waiting train's request, and has then spent its precedence, doesn't pass that train again. So an entrance with only one rival passes it once at most after hearing its request.
   - However many trains there are, none stands at its signal for longer than entrances × (2 × the longest run + 7 × the delay), where a run is the sum of a train's times. The number of trains that pass it has no fixed limit, as in the algorithm that the spec names.
6. A trip costs few messages: over a whole run, at most five for each trip and rival, plus one for each rival and each section released before its train clears. None is empty, and none carries anything that isn't due.
7. The report is true. Every second of every wait has its reason, and at the signal that accounts once for each token that the train lacks. Every yield is counted. `Messages per trip` is the exact quotient of the totals above it, to the nearest tenth, with a half going up.
8. Of two rivals, the one that RIVALS names first starts with all their section tokens, and with their precedence token, spent. It's the one that their `tokens` line names first, or else the one whose first route comes earlier. The output is the same whether or not a line spells out that usual choice.
9. `entrances` lines only check a layout, and have no effect on the output of one that's accepted.
10. `--whole-routes` gives exactly the output of the layout in which each train has only the sum of its times. It refuses every layout that's refused without it.
11. No part of a line is ignored, apart from spaces, invisible characters and a comment that begins a word. A comment never hides anything that follows a line ending, and direction marks (U+200E, U+200F and U+061C) within a line never change the output.

## Other rules that a user would notice
These are the ones that neither SPEC.md nor README.md gives.

### Trains and precedence
- Trains that arrive at one entrance in the same second enter in the file's order.
- A train comes to the signal in the first second that it may. Only then does it count as waiting in the rules of precedence.
- A request that arrives in the second in which a train would enter is dealt with first.
- While a pair's precedence token is spent, neither rival has precedence.
- An entrance asks even those rivals for precedence whose sections this trip doesn't cross. That never delays a train that has its section tokens.

### The report
- RIVALS lists the pairs in the order of their entrances' first routes.
- Sections are listed in the order that they were declared, except in a trip's `releases` line, which has the order of travel.
- One message counts as one yield, however many needed tokens it gives up.
- Once a train stops queuing behind the one just ahead, or from its arrival if that's later, it has a `waits for` line for each train of its entrance that holds some of its route. The line names the sections held at its start, and lasts until the last is released.
- An entrance has a `keeps` line for each train that it keeps a rival's tokens for. A line ends, and any new one begins, only when its own sections or reason change.
- Lines about one entrance's trains that begin together go in those trains' order. No line lasts zero seconds.
- In the timeline, an entrance's second begins with its `releases` and `clears` lines, in the order that the trains entered. A train's last section has only `clears`. The entrance later deals with one rival after another: its message to that rival, and then its `keeps` lines for that rival.

### The layout
- Times are whole seconds up to 1,000,000,000. Each of a train's times, and the delay, is at least 1.
- Case matters in a name, but not whether an accent is typed with its letter or after it. No two sections, routes, trains or declared entrances share a name.
- A line ends with LF, CR LF or CR, with Unicode's next-line, line separator or paragraph separator, or with a vertical tab or a form feed. Those last two don't count toward a mistake's line number, which is as an editor shows it. A comment may hold any other bytes, whatever its encoding. So `В…` in Windows-1251, which has the bytes of UTF-8's next-line, ends one.
- Invisible characters, including the direction marks, are dropped. So names are printed without them, and they don't count in whether a `#` begins a word: one after a byte order mark starts a comment, and one after a letter and a zero-width space doesn't. The five blanks that README.md names are neither spaces nor invisible, so a `#` just after one starts no comment.
- Outside a comment, control characters other than tabs are refused, and so are the direction embeddings, overrides and isolates.

### Which mistake is reported
- On one line, text that isn't UTF-8 comes first, then a control character, then a blank, and then any other mistake.
- If both the number of a train's times and their sum are wrong, the number is reported.
- For a `tokens` line, the order is its form, each name that has no earlier route, two names that earlier routes don't make rivals, and a pair that already has a line.
- A cycle is judged on the whole file, after all other mistakes, so a later route may close a ring and a later `tokens` line may open one. The mistake lists any one ring, at the last `tokens` line that reverses one of its pairs.
