# Reviews

## 2027-01-08, at cc0b030
**No bug was found in the program.** One claim says nothing, as described below.

### What was tried
- 20,000 random layouts of up to 9 entrances, with ties, sectional release and `tokens` lines, against a separate second-by-second model. The rivals, each line of each trip, each entrance's totals and the 1,823 refusals for a cycle all matched. No two trains met, and the limits on waiting and passing held. On a fifth of them, `--whole-routes` was compared with the summed layout.
- A search of 95,000 layouts for the longest wait at a signal. None reached half of the limit in NOTES.md.
- Odd text: 36 kinds of space, invisible and control character, keywords as names, numbers at and past the limits, UTF-16, a 5 MB name, an empty file, a layout given twice, and a report piped back in.
- A linked file, one replaced during a paused run, pipes that stall for two minutes, a full disk, closed streams, and low limits on memory, stack and open files. Each gave the same report or a clear error.
- A million trains in one queue, 100,000 trains with every number at its limit, 20,000 trains inside at once, and large rings and crowds of rivals.

### A claim that says nothing
The second claim of `Network.try_to_enter` (src/network.stet:147) is meant to say that a train never takes a section that a rival who's ahead has asked for. It reads `needed` after the train has entered, when that's always empty. In a scratch copy, it was still proved with its conclusion reversed. The rule itself holds: with `(old @entrances)[id].needed`, the claim was proved too. README.md doesn't call it proved until the claim is mended.

### For the owner to decide
These follow the written rules, but could mislead or hold up a user. The first four give a report with no warning.
1. **`Track #1` can hide a conflict.** With `sections X Track #1`, `route u from west over Track #1 X` and `route d from east over X`, the report says that no entrances share a section, and lets a train in on each route at 0. The owner has accepted that `#1` starts a comment, but the rest of the route goes with it. Should a `#` that's followed at once by a digit be refused?
2. **A vertical tab or a form feed doesn't end a comment,** though a terminal shows what follows on a new line. With `train U on r at 0 for 5 # slow`, a vertical tab and `train D on r at 0 for 5`, D is left out. Should they end the line?
3. **A space in a number can make two times.** On a route of two sections, `for 1 200` is 1 s and 200 s, even with the narrow no-break space that groups thousands.
4. **A file that's cut short may be accepted.** A last line that's cut from `for 500` to `for 50` runs for 50 s.
5. **Direction marks are refused as control characters,** though NOTES.md says that invisible characters are dropped. That includes U+200E, U+200F and U+061C, which are common beside Hebrew and Arabic names. Should those three be dropped?
6. **Two kinds of layout take over a minute,** at sizes far past a trainee's. On four cores, a ring of 70,000 entrances with a train each takes 95 s with the default threads, and 8 s with `--threads 1`. And 1,000 entrances on one section, with a train each, take 65 s for their 2 million messages.

## 2027-01-08, a second review, at fe06ac9
**No bug was found.** This review looked where the first didn't. The code is the same, so the first one's claim to mend and its six points still stand.

### What was tried
- The timeline, byte for byte, against a separate model, on 8,000 random layouts and on 1 to 256 threads. They had up to 300 sections, 150 trains, and times and delays up to 1,000,000,000. Another 120 had dozens or hundreds of entrances, some with more than there are threads. All matched.
- Mistakes, on 12,000 layouts with words and lines dropped, moved, repeated or replaced, and with mixed line endings. All 9,043 mistakes had the right line and words, and each of the 504 cycles was real and was reported at the right line. The rest ran as the model did. A ring of 30,000 is listed whole.
- Races: 40 runs of 20,000 trains, eight at a time on four cores, gave one timeline. The report was also the same on one core, and after 100 stops and continues.
- The command: wrong, repeated and misspelled options, odd file names, typing at a terminal, a named pipe, non-blocking pipes, a limit on file size, `nohup`, and 11 signals in mid-run. Each gave the right report, a clear error or a prompt end by that signal.
- Names in Japanese, Hindi, Persian and emoji, an entrance called `(all)`, and comments in older encodings.
- The limit on waiting, in lines and rings of up to 60 entrances with staggered arrivals. No wait reached half of it.
- Size: 300,000 routes, 300,000 trains in reverse order or tied, 245,000 `tokens` lines, a name with 400,000 accents, a busy day at 40 entrances, and 100,000 trains among 5,000 entrances. The last was the slowest, at 15 s. The three costs that README.md says grow faster than the layout were no worse than it says.

### For the owner to decide
These are all small. The first three need text that isn't plain ASCII.
1. **A character that looks like a space may not end a word.** The Hangul filler (U+3164) usually shows as a gap, but is dropped as invisible. So on a route of two sections, `for 10`, a filler and `5` is one time of 105 s, with no warning. The blank Braille pattern (U+2800) is an ordinary letter, so `west` with one after it is a second entrance, unless the entrances are declared. Should they be refused?
2. **Names are printed without their invisible characters,** even those that are part of the spelling. The Persian `راه‌آهن` loses its non-joiner (U+200C) and is printed as `راهآهن`, and a joined emoji is printed as two. Should the report show a name as it was first written?
3. **A comment can't hold quite any bytes.** In Windows-1251, `В…` has the same two bytes as UTF-8's next-line, so it ends the line. `sections A # ПУТЬ В… и далее` in that encoding is refused with "line 2: this isn't UTF-8 text", though the file has one line. Two rules in NOTES.md meet here. Should the one on comments name the exception?
4. **Memory grows as the square of a ring's size,** as README.md warns. A 5 MB layout of 60,000 entrances and sections takes 2.5 GB.
5. **`Messages per trip` can round a half down.** 182 messages for 40 trips is 4.55, and is printed as 4.5, where a trainee would write 4.6. No rule says how it's rounded.
