# junction

This is a simulator for signaling trainees. It shows how conflicting train routes can share a junction with no central arbiter. You give it a made-up layout and some trains, and it prints a report that explains every wait and counts how often each entrance yielded.

Each entrance is a thread. It gets the track that it needs by passing tokens with its rivals, following Chandy and Misra's drinking philosophers algorithm.

## Running it
The layout in examples/crossing.txt has two routes that both cross section B, and a train on each:

    sections A B C
    route eastbound from west over A B
    route southbound from north over B C
    train T1 on eastbound at 0 for 10
    train T2 on southbound at 1 for 5

Build the program and run that layout, from the top of this project:

    stet build -o tmp/junction
    tmp/junction examples/crossing.txt

The second command prints this report:

    RIVALS
    west and north share B
    The first of each pair starts with their tokens. A message takes 1 s.

    TRIPS
    T1 from west over A B: arrives 0, enters 0, clears 10 (no wait)
    T2 from north over B C: arrives 1, enters 11, clears 16 (waits 10 s)
         1 to  2  north asks west for B
         2 to 10  west keeps B: in use by T1
        10 to 11  west sends B

    TOTALS
    entrance  trips  delayed  longest wait  yields  messages sent
    west          1        0           0 s       0              2
    north         1        1          10 s       0              1
    (all)         2        1          10 s       0              3
    Messages per trip: 1.5

West starts with the token for B, so T1 enters at once. T2 has to wait until T1 has cleared and that token has reached north. For busier junctions, try examples/triangle.txt and examples/station.txt.

With no file, the program reads standard input. It has three options:
- `--timeline` adds every movement and message, in order of time.
- `--whole-routes` turns off [sectional release](#sectional-release).
- `--threads N` runs the entrances on N threads at most. The report is the same.

It exits with 1 for a mistake in the layout, and with 2 for a wrong option or a file that it can't read. If it can't write the report, it exits with 3, or quietly with 141 if that's because a pipe has closed.

## Writing a layout
A layout has six kinds of line, and `#` starts a comment. Name each section and route before you use it. Times are simulated seconds.

| Line | What it says |
|-|-|
| `sections A B C` | These are sections of track. |
| `entrances west north` | These are the only entrances. This is optional. |
| `route eastbound from west over A B` | This route starts at the entrance west, and crosses A and then B. |
| `train T1 on eastbound at 0 for 10` | This train arrives at second 0, and holds its route for 10 s once it enters. |
| `delay 2` | A message takes 2 s. It takes 1 s if this is left out. |
| `tokens with north not west` | North starts with the tokens that it shares with west. This is optional. |

It's worth declaring your entrances, since a misspelled one otherwise becomes a new entrance. Declare them before the first route, on one line or several, and a route from any other is a mistake. The declaration only checks: the order of entrances comes from their first routes, and one with no route appears nowhere in the report.

### Sectional release
A train may give one time for each section, in the order that its route's line has them. On a route `over C B A`, a train that runs `for 10 5 15` still needs its whole route to enter. It releases C 10 s after entering, B 5 s after that, and A 15 s after that, when it clears. If it enters at 0, its trip ends with `releases C at 10, B at 15, A at 30`.

A train with one time releases everything as it clears, and both kinds of train may mix. Any other number of times is a mistake, and so is a sum over 1,000,000,000.

A rival can have a section's token from the second of its release. An entrance can also have several trains inside, though they enter in order of arrival. A train comes to the signal once the one just ahead has released its first section, and no train from its entrance holds any of its route. Until then, the report says `it queues behind T1` or `it waits for T1 to release B`. A train has no claim on any token before it's at the signal, so it may have to yield.

`--whole-routes` runs a layout as if each train had only the sum of its times, to show what sectional release buys. In examples/station.txt, it raises the express's wait from 15 s to 152 s, and the freight train's from 6 s to 116 s.

### Who starts with the tokens
Of two rivals, the one whose first route comes earlier starts with their tokens. A `tokens` line chooses for one pair alone. Each pair may have one such line, anywhere after the routes that make them rivals.

After `tokens with north not west`, north starts with the token for every section that it shares with west, even through later routes. It also starts with their precedence token, spent (see [How it works](#how-it-works)). The pair keeps its place under RIVALS, as `north and west share B`.

A spent precedence token goes to the rival on request, so the one that starts with the tokens starts behind in precedence. If each entrance of a ring started with the tokens that it shares with the next, precedence would form a cycle, and their trains could wait for each other for ever. Such a layout is a mistake. Adding `tokens with east not west` to examples/triangle.txt gives:

    junction: line 16: precedence would form a cycle: tokens with east not west, west not north, north not east

To mend that, reverse another of those pairs too, as with `tokens with east not north`.

### Fine points about characters and comments
- `#` starts a comment only where it begins a word: at the start of a line, or after any kind of space. Anywhere else it's an ordinary character, so `Track#1` is a name and `for 10#slow` is a mistake.
- A name can't have a space or begin with `#`. So `Track #1` is read as `Track` and a comment, with no warning.
- A comment stops at any kind of line ending, including a vertical tab or a form feed.
- Any kind of space ends a word, so a space in a number makes two times. On a route of two sections, `for 1 200` means 1 s and then 200 s, with no warning. That goes for the narrow space that groups thousands too.
- Some characters aren't spaces, but show as a gap in some fonts. Outside a comment, five of these blanks are a mistake: the Hangul fillers U+115F, U+1160, U+3164 and U+FFA0, and the blank Braille pattern U+2800. Those are the only ones that are caught.

NOTES.md has the remaining rules.

## How it works
- Two entrances are *rivals* if their routes share a section. They have one token for each section that they share, and a train enters when its entrance has every token for its route.
- A token stays where it is until it's asked for. It's then given up, unless it's in use, or its entrance needs it and has precedence. To give up a token that you need is to *yield*.
- Each pair of rivals also has a *precedence token*, which gives precedence to the one that has it while it's fresh. An entrance whose train has to wait *gathers* these, by asking all its rivals for theirs. Once it has them all and no train waiting, it spends them, which puts it behind every rival. A spent token goes to the rival on request, and is fresh when it gets there.
- Until an entrance spends its precedence, its trains go on winning. So if a slow train holds up its gathering, even from far away, many of them can pass a rival's waiting train. Their number has no fixed limit, but the wait is limited in time, as NOTES.md says.
- All that an entrance has to tell a rival in one second goes in one message.

Each entrance lives in a *signal box*, with its trains and the log that the report is made from. The *wires* carry messages between boxes, and give a box a *turn* when it has something to do. The threads share only the wires and a simulated clock, which can't look inside a message. A layout always gives the same report.

## Large layouts
There can be 256 threads at most, or as many as the system allows, and any more entrances share them. `--threads 1` is usually the fastest. With 8 entrances, 100,000 trains take about 9 s and 240 MB, or 2 s on one thread.

Four costs grow faster than the layout:
1. Each route and each pair of rivals keeps a few bits for every section. So on one thread, a ring of 20,000 entrances and sections takes 350 MB and 1.5 s.
2. Each release goes over those bits too. So a train that releases 100,000 sections takes 1 s, and one with 500,000 takes 15 s.
3. An entrance looks at all its rivals in every turn. So one that has 4,000 rivals, with a train each, takes 2 s.
4. While an entrance keeps tokens from a rival, it looks at all its trains inside in every turn. So 4,000 of those take 1 s.

## What's proved
The main rules of the algorithm are proved: trains never meet, every token exists once, precedence has no cycle, and the junction never locks up. That no train starves, and that the layout is read and the report is written correctly, are only tested.

Each part is proved by itself, and no one proof covers the running program. The first two groups below are about the real entrances, with plain lists of messages in place of the wires.

### The entrances
These hold in any layout, in whatever order the entrances act, and however late their messages are (src/entrance.stet and src/network.stet).

Track and tokens:
- Two entrances never have the same section in use, and a train never enters a section that its own entrance has in use.
- Every token exists exactly once, at one of its two rivals or on its way between them.

Messages:
- When an entrance answers a rival, it gives up each requested section token, unless it's using it, or needs it and has precedence. It passes the precedence token if that's spent and requested. It gives up nothing else.
- It asks once for each section token that its train lacks, and for each precedence token that it lacks while it's gathering. It asks for nothing else, and sends no empty message.

Precedence:
- Precedence never forms a cycle, from any start that's accepted (src/plan.stet).
- An entrance starts gathering when a train has to wait. It spends its precedence tokens exactly when it has gathered them all and has no train waiting.
- An entrance doesn't lose precedence over a rival while its train waits, even if the token has yet to reach it.
- A train never takes a section once the request for it has arrived from a rival who's ahead. That means one that has precedence, or has it on its way or due.

Locking up:
- If no train is running or could enter, and no message is due or on its way, then no train is waiting.
- If some entrances are gathering, and no message is due or on its way, then one of them has all its precedence tokens.

### Any two rivals
These hold if their messages stay in order, whatever the other entrances do (src/pair.stet).
- Over a whole run, they exchange at most five messages for each trip that either makes, plus one for each section that's released before its train clears. That's for each pair, so a trip can cost more where there are more rivals.
- If one is keeping a section that the other has asked for, it has to pass the precedence token as soon as it has spent it.

### The code around them
| Part | What's proved | What's only tested |
|-|-|-|
| Setting up a box (src/threads.stet) | It starts with exactly its entrance's trains. For every section of its routes, it shares a token with each other entrance whose routes cross that section. | Sorting the trains by arrival. |
| Placing the tokens (src/threads.stet) | A pair's section tokens and spent precedence token start with the entrance whose first route is earlier, unless the layout chooses the other. | Reading the `tokens` lines, refusing only a real cycle, and naming that entrance first under RIVALS. |
| Moving trains (src/signal_box.stet) | An entrance has a section in use exactly while its log shows a train holding it. The log never shows two of its trains holding one section. | Letting a train in as soon as it may, which section it releases next, and the times in the log. |
| A box's turn (src/signal_box.stet) | It sends every rival all that's due, loses or copies no token, and logs as many messages as it sends. | What the log says of kept tokens. |
| The wires (src/wires.stet) | They hand each message to its receiver once, unchanged, in order and after exactly their delay. A run doesn't end with a message unread. | Giving them the layout's delay. |
| A thread (src/threads.stet) | It passes every message between its box and the wires, unchanged. | Starting and waking the threads, and setting their alarms. |
| `--whole-routes` (src/layout.stet) | The step behind it leaves each train with only the sum of its times, and changes nothing else in the layout. | That the output is the summed layout's. |
| `Messages per trip` (src/tally.stet) | It's worked out as the exact quotient to the nearest tenth, with a half going up. | Adding up its two totals, and printing it. |

## What's only tested
Besides the last column above, no proof says that every train gets through, that the report's waits and yields are right, that a run ends, or that it doesn't panic. The tests cover these:
- **Whole runs.** An inspector replays random runs a second at a time, with and without `tokens` lines. It requires exactly the movements and messages that the rules call for, each in its own second.
- **Starvation.** The proofs give the steps of the argument that no train starves, but not its conclusion. The limits in NOTES.md on waiting and passing are tested on random layouts of up to six entrances, under floods that outlast the longest wait allowed.
- **The report.** On random runs, each second of a printed wait has to name exactly the tokens, rivals, trains and sections that are in the way. The rivals, the releases, the order and length of the lines, and each entrance's counts are tested on random runs too. The rest is tested on examples.
- **Characters and comments.** Random layouts are read back from files with every kind of line ending, space and invisible character, with punctuation in their names and any bytes in their comments. Every character is tried to see whether it ends a comment or is refused.
- **`entrances` and `tokens` lines.** On random layouts, they have to change only what they say. An undeclared, repeated or late entrance has to be refused.
- **Cycles.** Among four entrances, every choice of rivals and of who starts is tried, and a refusal has to give a real cycle.
- **Large layouts.** Tests limit their time and memory. A script checks the built program's reports on real threads, also where the system refuses some of them.

## What's checked as it runs
A run stops with a panic if:
- it ends before every train has cleared
- a message comes from an entrance that isn't a rival
- a train releases a section that it doesn't hold, or clears twice
- a train comes to the signal while its entrance has some of its route in use
- a thread ends a turn that it hasn't begun

## Changing the program
The modules in src/ go in this order, from the file to the report:

| Job | Modules |
|-|-|
| Reading the layout | `lexer` turns bytes into words, and `parser` makes a `layout` of them. Its `plan` says who the rivals are, and who starts with their tokens. |
| The algorithm | An `entrance` has a `link` to each rival. |
| Running the trains | `threads` runs a `signal_box` for each entrance, over the `wires`. A box writes a `log`, and `keeping` tells it when its kept tokens change. |
| Reporting | `trips` and `tally` read the logs, and `report` puts them in words. |
| Proofs alone | `network` and `pair` state the rules of several entrances together. The program never runs them. |

In the code, a train *holds* a section, an entrance *has* a token, and it *keeps* a requested one from a rival.

A module's tests are beside it, and src/end_to_end/ has those of the whole command. Some spec functions, the inspector (src/inspector.tests) and the tests' lists of characters (src/characters.tests) look like copies of the code that they check. Keep them separate from it, or one slip would change both.

Check a change with `stet prove --thorough`, and then `stet test --thorough --scripts`. A claim whose condition is never met is proved whatever it concludes, so after changing a claim, also run slow/reversed_claims.py. It reverses the conclusion of each `if` in a function's claims, and fails if one is still proved. It leaves out the claims on types.
