# Reviews

## 2027-01-08, at cc0b030
**No bug was found in the program.** One claim says nothing, as described below.

### What was tried
- 20,000 random layouts of up to 9 entrances, with ties, sectional release and `tokens` lines, against a separate second-by-second model. The rivals, each line of each trip, each entrance's totals and the 1,823 refusals for a cycle all matched. No two trains met, and the limits on waiting and passing held. On a fifth of them, `--whole-routes` was compared with the summed layout.
- A search of 95,000 layouts for the longest wait at a signal. None reached half of the limit in NOTES.md.
- Odd text: 36 kinds of space, invisible and control character, keywords as names, numbers at and past the limits, UTF-16, a 5 MB name, an empty file, a layout given twice, and a report piped back in.
- A linked file, one replaced during a paused run, pipes that stall for two minutes, a full disk, closed streams, and low limits on memory, stack and open files. Each gave the same report or a clear error.
- A million trains in one queue, 100,000 trains with every number at its limit, 20,000 trains inside at once, and large rings and crowds of rivals.

### A claim that says nothing
The second claim of `Network.try_to_enter` (src/network.stet:147) is meant to say that a train never takes a section that a rival who's ahead has asked for. It reads `needed` after the train has entered, when that's always empty. In a scratch copy, it was still proved with its conclusion reversed. The rule itself holds: with `(old @entrances)[id].needed`, the claim was proved too. README.md doesn't call it proved until the claim is mended.

### For the owner to decide
These follow the written rules, but could mislead or hold up a user. The first four give a report with no warning.
1. **`Track #1` can hide a conflict.** With `sections X Track #1`, `route u from west over Track #1 X` and `route d from east over X`, the report says that no entrances share a section, and lets a train in on each route at 0. The owner has accepted that `#1` starts a comment, but the rest of the route goes with it. Should a `#` that's followed at once by a digit be refused?
2. **A vertical tab or a form feed doesn't end a comment,** though a terminal shows what follows on a new line. With `train U on r at 0 for 5 # slow`, a vertical tab and `train D on r at 0 for 5`, D is left out. Should they end the line?
3. **A space in a number can make two times.** On a route of two sections, `for 1 200` is 1 s and 200 s, even with the narrow no-break space that groups thousands.
4. **A file that's cut short may be accepted.** A last line that's cut from `for 500` to `for 50` runs for 50 s.
5. **Direction marks are refused as control characters,** though NOTES.md says that invisible characters are dropped. That includes U+200E, U+200F and U+061C, which are common beside Hebrew and Arabic names. Should those three be dropped?
6. **Two kinds of layout take over a minute,** at sizes far past a trainee's. On four cores, a ring of 70,000 entrances with a train each takes 95 s with the default threads, and 8 s with `--threads 1`. And 1,000 entrances on one section, with a train each, take 65 s for their 2 million messages.
