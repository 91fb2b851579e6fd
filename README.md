# junction

A simulator for signaling trainees, in which train routes share a junction with no central arbiter. Each entrance is a thread, and gets the track that it needs by passing tokens with its rivals, by Chandy and Misra's drinking philosophers algorithm. The report explains every wait, and counts how often each entrance yielded.

    stet build -o tmp/junction
    tmp/junction examples/triangle.txt
    tmp/junction examples/triangle.txt --timeline
    tmp/junction examples/station.txt
    tmp/junction examples/station.txt --whole-routes

`--timeline` adds every movement and message, in order of time. With no file, it reads standard input. It exits with 1 for a mistake in the layout, with 2 for a wrong option or a file that it can't read, and with 3 if it can't write the report, or quietly with 141 if that's because a pipe has closed.

## A layout
Name each section and route before you use it. Times are simulated seconds.

Declare your entrances before the first route, on one `entrances` line or several, and a route from any other is a mistake. That's optional, but without it a misspelled entrance becomes a new one. The line only checks: the order of entrances comes from their first routes, and one with no route appears nowhere in the report.

`#` starts a comment where it begins a word: at the start of a line, or after any kind of space. Anywhere else it's an ordinary character, so `Track#1` is a name and `for 10#slow` is a mistake. A name can't have a space or begin with `#`: `Track #1` is read as `Track` and a comment, with no warning. A comment stops at any kind of line ending, including a vertical tab or a form feed.

    sections A B C
    entrances west north
    route eastbound from west over A B
    route southbound from north over B C
    train T1 on eastbound at 0 for 10     # It arrives at 0, and holds its route for 10 s.
    train T2 on southbound at 1 for 5
    delay 1                               # How long a message takes. It's 1 if left out.

That gives this report:

    RIVALS
    west and north share B
    The first of each pair starts with their tokens. A message takes 1 s.

    TRIPS
    T1 from west over A B: arrives 0, enters 0, clears 10 (no wait)
    T2 from north over B C: arrives 1, enters 11, clears 16 (waits 10 s)
         1 to  2  north asks west for B
         2 to 10  west keeps B: in use by T1
        10 to 11  west sends B

    TOTALS
    entrance  trips  delayed  longest wait  yields  messages sent
    west          1        0           0 s       0              2
    north         1        1          10 s       0              1
    (all)         2        1          10 s       0              3
    Messages per trip: 1.5

Some characters aren't spaces, but show as a gap in some fonts. Outside a comment, five of them are a mistake: the Hangul fillers U+115F, U+1160, U+3164 and U+FFA0, and the blank Braille pattern U+2800. Those are the only ones that are caught.

## Sectional release
A train may give one time for each section, in the order that its route's line has them:

    route westbound from east over C B A
    train T1 on westbound at 0 for 10 5 15

It still needs its whole route to enter. It releases C 10 s after entering, B 5 s after that, and A 15 s after that, when it clears, and its trip ends with `releases C at 10, B at 15, A at 30`. A train with one time releases everything as it clears, and both kinds may mix. Any other number of times is a mistake, and so is a sum over 1,000,000,000.

A rival can have a section's token from the second of its release. An entrance can also have several trains inside, though they enter in order of arrival. A train comes to the signal once the one just ahead has released its first section, and no train from its entrance holds any of its route. Until then, the report says `it queues behind T1` or `it waits for T1 to release B`. It has no claim on any token before it's at the signal, so it may have to yield.

`--whole-routes` runs a layout as if each train had only the sum of its times, to show what sectional release buys. In examples/station.txt, it raises the express's wait from 15 s to 152 s, and the freight train's from 6 s to 116 s.

## Who starts with the tokens
Of two rivals, the one whose first route comes earlier starts with their tokens. A `tokens` line chooses for one pair alone:

    tokens with north not west

North then starts with the token for every section that it shares with west, even through later routes, and with their precedence token, spent. The pair keeps its place under RIVALS, as `north and west share B`. Each pair may have one such line, anywhere after the routes that make them rivals.

A spent precedence token goes to the rival on request, so the one that starts with the tokens starts behind in precedence. If each entrance of a ring started with the tokens that it shares with the next, precedence would form a cycle, and their trains could wait for each other for ever. Such a layout is a mistake. Adding `tokens with east not west` to examples/triangle.txt gives:

    junction: line 16: precedence would form a cycle: tokens with east not west, west not north, north not east

To mend that, reverse another of those pairs too, as with `tokens with east not north`.

## How it works
- Two entrances are *rivals* if their routes share a section. They have one token for each section that they share, and a train enters when its entrance has every token for its route.
- A token stays where it is until it's asked for. It's then given up, unless it's in use, or its holder needs it and has precedence. To give up a token that you need is to *yield*.
- Each pair of rivals also has a *precedence token*, which gives precedence to its holder while it's fresh. An entrance whose train has to wait asks all its rivals for theirs. Once it has them all and no train waiting, it spends them, which puts it behind every rival. A spent token goes to the rival on request, and is fresh when it gets there.
- Until an entrance spends its precedence, its trains go on winning. So if a slow train holds up its gathering, even from far away, many of them can pass a rival's waiting train. Their number has no fixed limit, but the wait is limited in time, as NOTES.md says.
- All that an entrance has to tell a rival in one second goes in one message.

The threads share only the wires and a simulated clock, which can't look inside a message. A layout always gives the same report.

There can be 256 threads at most, or as many as the system allows, and any more entrances share them. `--threads N` lowers that, and `--threads 1` is usually the fastest. With 8 entrances, 100,000 trains take about 9 s and 240 MB, or 2 s on one thread.

Three costs grow faster than the layout. Each route and each pair of rivals keeps a few bits for every section, so on one thread a ring of 20,000 entrances and sections takes 350 MB and 1.5 s. Each release goes over those bits too, so a train that releases 100,000 sections takes 1 s, and one with 500,000 takes 15 s. An entrance looks at all its rivals in every turn, so one that has 4,000 rivals, with a train each, takes 2 s. And while it keeps tokens from a rival, it looks at all its trains inside in every turn, so 4,000 of those take 1 s.

## What's proved
**The entrances,** in any layout, in whatever order they act, and however late their messages are (src/entrance.stet and src/network.stet):
- Two entrances never have the same section in use, and a train never enters a section that its own entrance has in use.
- Every token exists exactly once, at one of its two rivals or on its way between them.
- When an entrance answers a rival, it gives up each requested section token, unless it's using it, or needs it and has precedence. It passes the precedence token if that's spent and requested. It gives up nothing else.
- It starts *gathering* its precedence tokens when a train has to wait. It spends them exactly when it has gathered them all and has no train waiting.
- It asks once for each section token that its train lacks, and for each precedence token that it lacks while it's gathering. It asks for nothing else, and sends no empty message.
- Precedence never forms a cycle, from any start that's accepted (src/plan.stet). That a start is refused only for a real cycle is just tested.
- An entrance doesn't lose precedence over a rival while its train waits, even if the token has yet to reach it.
- A train never takes a section once the request for it has arrived from a rival who's ahead in precedence: one that has precedence, or has it on its way or due.
- The junction never locks up: if no train is running, no message is on its way and no entrance has anything to do, then no train is waiting.
- Gathering never locks up: if some entrances are gathering, and no message is due or on its way, then one of them has all its precedence tokens.

**Any two rivals,** if their messages stay in order, whatever the other entrances do (src/pair.stet):
- Over a whole run, they exchange at most five messages for each trip that either makes, plus one for each section that's released before its train clears. That's for each pair, so a trip can cost more where there are more rivals.
- If one is keeping a section that the other has asked for, it has to pass the precedence token as soon as it has spent it.

**The code around them.** A *signal box* holds one entrance, its trains, and the log that the report is made from. The *wires* carry messages between boxes, and give a box a *turn* when it has something to do.
- Each box starts with exactly its entrance's trains. For every section of its routes, it shares a token with each other entrance whose routes cross that section (src/threads.stet). Sorting the trains by arrival is only tested.
- Each pair's section tokens and spent precedence token start with the entrance whose first route is earlier, unless the layout chooses the other (src/threads.stet). Reading the `tokens` lines, and naming that entrance first under RIVALS, are only tested.
- An entrance has a section in use exactly while its log shows a train holding it, and the log never shows two of its trains holding one section (src/signal_box.stet). Which section a train releases next, and the times in the log, are only tested.
- The step behind `--whole-routes` leaves each train with only the sum of its times, and changes nothing else in the layout (src/layout.stet).
- In each turn, a box sends every rival all that's due, loses or copies no token, and logs as many messages as it sends (src/signal_box.stet).
- The wires hand each message to its receiver once, unchanged, in order and after exactly their delay. A run doesn't end with a message unread (src/wires.stet).
- A thread passes every message between its box and the wires, unchanged (src/threads.stet).
- `Messages per trip` is worked out as the exact quotient to the nearest tenth, with a half going up (src/tally.stet). Adding up its two totals, and printing it, are only tested.

**Where the proofs stop.** Each part is proved by itself, and no one proof covers the running program. The first two groups are about the real entrances, with plain lists of messages in place of the wires. The proofs don't say that a box lets a train in as soon as it may, that every train gets through, or that the report's waits and yields are right. Nor do they say that a run ends, or that it doesn't panic.

A claim whose condition is never met is proved whatever it concludes. After changing a claim, run slow/reversed_claims.py, which reverses the conclusion of each `if` in a function's claims, and fails if one is still proved. It leaves out the claims on types.

## What's only tested
- Reading the layout. Random layouts are read back from files with every kind of line ending, space and invisible character, with punctuation in their names and any bytes in their comments. A comment has to stop at each line ending, and at no other character. Each of the five blanks has to be refused anywhere before a comment, and no other character may be refused as one. Direction marks have to change neither a layout nor its mistake. A stray character in a word has to change the layout or be a mistake. Declaring the entrances, in any order, has to leave the layout as it was, and an undeclared, repeated or late one has to be refused. `tokens` lines have to change only the pairs that they reverse, so those that repeat the usual choice change nothing.
- Which placings of tokens are refused. Among four entrances, every choice of rivals and of who starts is tried, and a refusal has to give a real cycle.
- Starting and waking the threads, setting their alarms, and giving the wires the layout's delay. An inspector replays random runs, with and without `tokens` lines, a second at a time, and requires exactly the movements and messages that the rules call for, so a train has to hold each section until exactly its release, and come to the signal in the first second that it may, and may not stand at a signal that it could pass. A script checks the built program's reports, also where the system refuses some of the threads, and that `--whole-routes` gives the summed layout's output.
- No train starves. The proofs give the steps of that argument, but not its conclusion. The limits in NOTES.md on waiting and passing are tested on random layouts of up to six entrances, under floods that outlast the longest wait allowed.
- The report. On random runs, each second of a printed wait has to account for exactly the tokens that the train lacks, with the right rival, train and reason. Before the signal, it has to name exactly the trains and sections that are in the way. The `releases` lines, the order of a trip's lines and where its `keeps` lines end, the order of `keeps` lines in the timeline, the list of rivals, that a token is first sent by the rival named first, and each entrance's counts are tested on random runs too, and the rest on examples.
- The time and memory that large layouts take.

## What's checked as it runs
A run stops with a panic if it's given a layout whose precedence would start in a cycle, if it ends before every train has cleared, if a message comes from an entrance that isn't a rival, if a train releases a section that it doesn't hold or clears twice, if one comes to the signal while its entrance has some of its route in use, or if a thread ends a turn that it hasn't begun.
