# junction

A simulator for signaling trainees, in which train routes share a junction with no central arbiter. Each entrance is a thread, and gets the track that it needs by passing tokens with its rivals, by Chandy and Misra's drinking philosophers algorithm. The report explains every wait, and counts how often each entrance yielded.

    stet build -o tmp/junction
    tmp/junction examples/triangle.txt
    tmp/junction examples/triangle.txt --timeline

`--timeline` adds every movement and message, in order of time. With no file, it reads standard input. It exits with 1 for a mistake in the layout, and with 2 for a wrong option or a file that it can't read.

## A layout
Name each section and route before you use it. A route's line also names its entrance. Times are simulated seconds, and `#` starts a comment.

    sections A B C
    route eastbound from west over A B
    route southbound from north over B C
    train T1 on eastbound at 0 for 10     # It arrives at 0, and holds its route for 10 s.
    train T2 on southbound at 1 for 5
    delay 1                               # How long a message takes. It's 1 if left out.

That gives this report:

    RIVALS
    west and north share B
    The first of each pair starts with their tokens. A message takes 1 s.

    TRIPS
    T1 from west over A B: arrives 0, enters 0, clears 10 (no wait)
    T2 from north over B C: arrives 1, enters 11, clears 16 (waits 10 s)
         1 to  2  north asks west for B
         2 to 10  west keeps B: in use by T1
        10 to 11  west sends B

    TOTALS
    entrance  trips  delayed  longest wait  yields  messages sent
    west          1        0           0 s       0              2
    north         1        1          10 s       0              1
    (all)         2        1          10 s       0              3
    Messages per trip: 1.5

## How it works
- Two entrances are *rivals* if their routes share a section. They have one token for each section that they share, and a train enters when its entrance has every token for its route.
- A token stays where it is until it's asked for. It's then given up, unless it's in use, or its holder needs it and has precedence. To give up a token that you need is to *yield*.
- Each pair of rivals also has a *precedence token*, which gives precedence to its holder while it's fresh. An entrance whose train has to wait asks all its rivals for theirs. Once it has them all and its train is in, it spends them, which puts it behind every rival. A spent token goes to the rival on request, and is fresh when it gets there.
- All that an entrance has to tell a rival in one second goes in one message.

The threads share only the wires and a simulated clock, which can't look inside a message. A layout always gives the same report.

There can be 256 threads at most, and any more entrances share them. `--threads N` lowers that, which helps if the system allows few open files (a thread takes two), and `--threads 1` is usually the fastest. With 8 entrances, 100,000 trains take about 4 s and 240 MB, or under 1 s on one thread. Finding the rivals compares every pair of entrances, so 10,000 of them take over half a minute.

## What's proved
These hold for the entrances' own code, in any layout, in whatever order they act, and however late their messages are (src/network.stet):
- Two entrances never have trains running on the same section.
- Every token exists exactly once, at one of its two rivals or on its way between them.
- Whenever an entrance answers a rival, it gives up exactly the requested section tokens that it isn't using, and doesn't both need and have precedence for.
- Precedence never forms a cycle.
- The junction never locks up: if no train is running, no message is on its way and no entrance has anything to do, then no train is waiting.
- If their messages stay in order, two rivals exchange at most five for each trip that either makes (src/pair.stet).

## What's only tested
- The code around the entrances: reading the layout, the threads, the wires and the clock. So it's only tested that each message is delivered once, and each request is answered at once. An inspector replays random runs against the rules in SPEC.md, and a script checks the built program's reports.
- No train starves, however busy its rivals are. Each run also checks at its end that every train has cleared.
- The report: that every second of a wait has a true reason, and that the counts are right.
