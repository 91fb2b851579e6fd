// These tests run the real main on a simulated machine.
import server/scenarios { CommandResult, run_command }

const crossing_routes = """
  sections A B C
  route eastbound from west over A B
  route southbound from north over B C

  """

const crossing = crossing_routes + """
  train T1 on eastbound at 0 for 10
  train T2 on southbound at 1 for 5

  """

fn with_tool(scene: fn()) {
  scenarios.run(main, autostart: false, files: [("crossing", crossing)], scene)
}

// Expects a run that succeeds, and prints this and nothing else.
fn expect_report(input: [u8], stdout: Str, options: Str = "") {
  expect run_command(options, input: input) == CommandResult { exit_code: 0, stdout }
}

// Expects the layout to be refused in these words, with no report.
fn expect_mistake(input: [u8], words: Str, options: Str = "") {
  expect run_command(options, input: input)
    == CommandResult { exit_code: 1, stderr: "junction: {words}\n" }
}

test "the report begins with the rivals" with scenarios {
  with_tool(() => {
    expect run_command("crossing").stdout.starts_with("""
      RIVALS
      west and north share B
      The first of each pair starts with their tokens. A message takes 1 s.
      """)
    expect run_command("", input: "").stdout
      .starts_with("RIVALS\nNo two entrances share a section.\n")
  })
}

test "the layout can come on standard input" with scenarios {
  with_tool(() => {
    expect run_command("", input: crossing) == run_command("crossing")
    expect run_command("-", input: crossing) == run_command("crossing")
  })
}

test "a mistake and a missing file each have their exit code" with scenarios {
  with_tool(() => {
    expect_mistake("\nsections A A", "line 2: there's already a section A")
    expect run_command("x")
      == CommandResult { exit_code: 2, stderr: "junction: \"x\": no such file or folder\n" }
  })
}

test "a train waits for one that crosses its route" with scenarios {
  with_tool(() => {
    report = run_command("crossing").stdout
    expect report.contains("T1 from west over A B: arrives 0, enters 0, clears 10 (no wait)\n")
    expect report.contains("T2 from north over B C: arrives 1, enters 11, clears 16 (waits 10 s)\n")
    expect run_command("crossing --threads 1").stdout == report
    expect run_command("crossing --threads 0").exit_code == 2
  })
}

const triangle: [u8] = embed "../examples/triangle.txt"

test "every kind of wait is explained" with scenarios {
  with_tool(() => {
    expect run_command("", input: triangle).stdout.contains("""
      W2 from west over A B: arrives 5, enters 48, clears 68 (waits 43 s)
           5 to 20  it queues behind W1
          20 to 21  west lacks precedence, so it yields B to north and asks again
          20 to 21  west lacks precedence, so it yields A to east and asks again
          21 to 32  north keeps B: needed for N1, which has precedence
          21 to 31  east keeps A: in use by E1
          31 to 32  east sends A
          32 to 47  north keeps B: in use by N1
          47 to 48  north sends B
      E2 from east over C: arrives 60, enters 62, clears 67 (waits 2 s)
          60 to 61  east asks north for C
          61 to 62  north sends C
      """)
  })
}

// East, for one, sends each rival a message at 0 (a request), at 21 (its spent precedence token),
// at 31 (a section's token) and at 60 (a request).
test "the report ends with each entrance's counts" with scenarios {
  with_tool(() => {
    expect run_command("", input: triangle).stdout.ends_with("""
      TOTALS
      entrance  trips  delayed  longest wait  yields  messages sent
      west          2        1          43 s       2              5
      north         1        1          32 s       1              5
      east          2        2          21 s       0              8
      (all)         5        4          43 s       3             18
      Messages per trip: 3.6

      """)
  })
}

test "the timeline has every movement and message, and is shown only on request" with scenarios {
  with_tool(() => {
    expect not run_command("crossing").stdout.contains("TIMELINE")
    expect run_command("crossing --timeline").stdout.contains("""
      TIMELINE
       0  west: T1 is at the signal
       0  west: T1 enters A B
       1  north: T2 is at the signal
       1  north: to west: asks for B, asks for precedence
       2  west: to north: passes precedence
       2  west: keeps B from north: in use by T1
      10  west: T1 clears
      10  west: to north: gives B
      11  north: T2 enters B C
      11  north: spends its precedence tokens
      16  north: T2 clears

      TRIPS
      """)
    expect run_command("--timeline", input: triangle).stdout.contains(
      " 1  north: to east: yields C, asks for C, passes precedence, asks for precedence\n"
    )
    expect run_command("--timeline", input: triangle).stdout
      .contains(" 2  east: keeps C from north: needed for E1, which has precedence\n")
  })
}

test "a route crosses the sections after one with # in its name" with scenarios {
  with_tool(() => {
    input = """
      sections X P#1
      route up from west over P#1 X
      route down from east over X
      train U on up at 0 for 60
      train D on down at 0 for 60
      """
    stdout = """
      RIVALS
      west and east share X
      The first of each pair starts with their tokens. A message takes 1 s.

      TRIPS
      U from west over X P#1: arrives 0, enters 0, clears 60 (no wait)
      D from east over X: arrives 0, enters 61, clears 121 (waits 61 s)
           0 to  1  east asks west for X
           1 to 60  west keeps X: in use by U
          60 to 61  west sends X

      TOTALS
      entrance  trips  delayed  longest wait  yields  messages sent
      west          1        0           0 s       0              2
      east          1        1          61 s       0              1
      (all)         2        1          61 s       0              3
      Messages per trip: 1.5

      """
    expect_report(input, stdout)
  })
}

test "sections whose names differ only after a # are different track" with scenarios {
  with_tool(() => {
    input = """
      sections Track#1 Track#2
      route up from west over Track#1
      route down from east over Track#2
      train U on up at 0 for 60
      train D on down at 0 for 60
      """
    stdout = """
      RIVALS
      No two entrances share a section.

      TRIPS
      U from west over Track#1: arrives 0, enters 0, clears 60 (no wait)
      D from east over Track#2: arrives 0, enters 0, clears 60 (no wait)

      TOTALS
      entrance  trips  delayed  longest wait  yields  messages sent
      west          1        0           0 s       0              0
      east          1        0           0 s       0              0
      (all)         2        0           0 s       0              0
      Messages per trip: 0.0

      """
    expect_report(input, stdout)
  })
}

test "every kind of name may have a #, with comments around it" with scenarios {
  with_tool(() => {
    input = """
      \u{feff}# A yard
      sections A#1 B# #2 C
      entrances gate#1 gate#2\t#gate#1
      route r#1 from gate#1 over A\u{200b}#1 B#\u{a0}#main
      route r#2 from gate#2 over B# \u{200b}#A#1
      #train T#0 on r#1 at 0 for 99
      train T#1 on r#1 at 0 for 10 #slow
      train T#2 on r#2 at 1 for 5
      """
    stdout = """
      RIVALS
      gate#1 and gate#2 share B#
      The first of each pair starts with their tokens. A message takes 1 s.

      TRIPS
      T#1 from gate#1 over A#1 B#: arrives 0, enters 0, clears 10 (no wait)
      T#2 from gate#2 over B#: arrives 1, enters 11, clears 16 (waits 10 s)
           1 to  2  gate#2 asks gate#1 for B#
           2 to 10  gate#1 keeps B#: in use by T#1
          10 to 11  gate#1 sends B#

      TOTALS
      entrance  trips  delayed  longest wait  yields  messages sent
      gate#1        1        0           0 s       0              2
      gate#2        1        1          10 s       0              1
      (all)         2        1          10 s       0              3
      Messages per trip: 1.5

      """
    expect_report(input, stdout)
  })
}

test "the order of declared entrances, and one with no route, leave no trace" with scenarios {
  with_tool(() => {
    input = "entrances south north\nentrances west\n" + crossing
    stdout = """
      RIVALS
      west and north share B
      The first of each pair starts with their tokens. A message takes 1 s.

      TIMELINE
       0  west: T1 is at the signal
       0  west: T1 enters A B
       1  north: T2 is at the signal
       1  north: to west: asks for B, asks for precedence
       2  west: to north: passes precedence
       2  west: keeps B from north: in use by T1
      10  west: T1 clears
      10  west: to north: gives B
      11  north: T2 enters B C
      11  north: spends its precedence tokens
      16  north: T2 clears

      TRIPS
      T1 from west over A B: arrives 0, enters 0, clears 10 (no wait)
      T2 from north over B C: arrives 1, enters 11, clears 16 (waits 10 s)
           1 to  2  north asks west for B
           2 to 10  west keeps B: in use by T1
          10 to 11  west sends B

      TOTALS
      entrance  trips  delayed  longest wait  yields  messages sent
      west          1        0           0 s       0              2
      north         1        1          10 s       0              1
      (all)         2        1          10 s       0              3
      Messages per trip: 1.5

      """
    expect_report(input, stdout, options: "--timeline")
  })
}

test "a mistake about an entrance gives its line, and no report" with scenarios {
  with_tool(() => {
    misspelled = """
      entrances west north
      sections A B
      route main from west over A
      route bay from wset over A B
      train T on bay at 0 for 5
      """
    twice = "entrances west north\nentrances west\n" + crossing
    late = """
      entrances west
      sections A
      route up from west over A
      entrances east
      route down from east over A
      """
    expect_mistake(misspelled, "line 4: no earlier line has an entrance wset")
    expect_mistake(twice, "line 2: there's already an entrance west")
    expect_mistake(late, "line 4: entrances must come before the first route")
  })
}

test "a train releases each section behind it, and a rival gets its token at once" with scenarios {
  with_tool(() => {
    input = """
      sections A B C
      route westbound from east over C B A
      route crossing from north over B C
      train T1 on westbound at 0 for 10 5 15
      train T2 on crossing at 1 for 8
      """
    stdout = """
      RIVALS
      east and north share B C
      The first of each pair starts with their tokens. A message takes 1 s.

      TIMELINE
       0  east: T1 is at the signal
       0  east: T1 enters A B C
       1  north: T2 is at the signal
       1  north: to east: asks for B C, asks for precedence
       2  east: to north: passes precedence
       2  east: keeps B C from north: in use by T1
      10  east: T1 releases C
      10  east: to north: gives C
      10  east: keeps B from north: in use by T1
      15  east: T1 releases B
      15  east: to north: gives B
      16  north: T2 enters B C
      16  north: spends its precedence tokens
      24  north: T2 clears
      30  east: T1 clears

      TRIPS
      T1 from east over A B C: arrives 0, enters 0, clears 30 (no wait)
          releases C at 10, B at 15, A at 30
      T2 from north over B C: arrives 1, enters 16, clears 24 (waits 15 s)
           1 to  2  north asks east for B C
           2 to 10  east keeps B C: in use by T1
          10 to 11  east sends C
          10 to 15  east keeps B: in use by T1
          15 to 16  east sends B

      TOTALS
      entrance  trips  delayed  longest wait  yields  messages sent
      east          1        0           0 s       0              3
      north         1        1          15 s       0              1
      (all)         2        1          15 s       0              4
      Messages per trip: 2.0

      """
    expect_report(input, stdout, options: "--timeline")
  })
}

test "a mistake in a train's times gives its line, and no report" with scenarios {
  options = each("", "--whole-routes")
  with_tool(() => {
    too_few = """
      sections A B C
      route eastbound from west over A B C
      train T1 on eastbound at 0 for 10 5
      """
    too_long = """
      sections A B
      route eastbound from west over A B
      train T1 on eastbound at 0 for 1000000000 1
      """
    expect_mistake(too_few, "line 3: give one time, or one for each section of eastbound", options)
    expect_mistake(too_long, "line 3: these times add up to more than 1000000000", options)
  })
}

const busy_platforms = """
  sections A B P1 P2
  route to-1 from west over A B P1
  route to-2 from west over A B P2
  train T1 on to-1 at 0 for 10 10 100
  train T2 on to-2 at 5 for 30
  train T3 on to-1 at 6 for 10 10 20
  train T4 on to-2 at 60 for 5 5 5
  """

const platform_routes = """
  sections A P1 P2
  route to-1 from west over A P1
  route to-2 from west over A P2

  """

test "a train queues behind the one just ahead, and then waits for its route" with scenarios {
  with_tool(() => {
    stdout = """
      RIVALS
      No two entrances share a section.

      TRIPS
      T1 from west over A B P1: arrives 0, enters 0, clears 120 (no wait)
          releases A at 10, B at 20, P1 at 120
      T2 from west over A B P2: arrives 5, enters 20, clears 50 (waits 15 s)
           5 to 10  it queues behind T1
          10 to 20  it waits for T1 to release B
      T3 from west over A B P1: arrives 6, enters 120, clears 160 (waits 114 s)
            6 to  50  it queues behind T2
           50 to 120  it waits for T1 to release P1
          releases A at 130, B at 140, P1 at 160
      T4 from west over A B P2: arrives 60, enters 140, clears 155 (waits 80 s)
           60 to 130  it queues behind T3
          130 to 140  it waits for T3 to release B
          releases A at 145, B at 150, P2 at 155

      TOTALS
      entrance  trips  delayed  longest wait  yields  messages sent
      west          4        3         114 s       0              0
      (all)         4        3         114 s       0              0
      Messages per trip: 0.0

      """
    expect_report(busy_platforms, stdout)
  })
}

test "a follower on other track still waits for the first release" with scenarios {
  with_tool(() => {
    input = """
      sections A B C D
      route long from west over A B C
      route bay from west over D
      train T1 on long at 0 for 2 3 4
      train T2 on bay at 1 for 7
      train T3 on long at 3 for 1 1 1
      """
    stdout = """
      RIVALS
      No two entrances share a section.

      TIMELINE
       0  west: T1 is at the signal
       0  west: T1 enters A B C
       2  west: T1 releases A
       2  west: T2 is at the signal
       2  west: T2 enters D
       5  west: T1 releases B
       9  west: T1 clears
       9  west: T2 clears
       9  west: T3 is at the signal
       9  west: T3 enters A B C
      10  west: T3 releases A
      11  west: T3 releases B
      12  west: T3 clears

      TRIPS
      T1 from west over A B C: arrives 0, enters 0, clears 9 (no wait)
          releases A at 2, B at 5, C at 9
      T2 from west over D: arrives 1, enters 2, clears 9 (waits 1 s)
          1 to 2  it queues behind T1
      T3 from west over A B C: arrives 3, enters 9, clears 12 (waits 6 s)
          3 to 9  it queues behind T2
          releases A at 10, B at 11, C at 12

      TOTALS
      entrance  trips  delayed  longest wait  yields  messages sent
      west          3        2           6 s       0              0
      (all)         3        2           6 s       0              0
      Messages per trip: 0.0

      """
    expect_report(input, stdout, options: "--timeline")
  })
}

test "an entrance keeps tokens for several trains, with a line for each" with scenarios {
  with_tool(() => {
    input = platform_routes + """
      route shunt from yard over P1 P2
      train T1 on to-2 at 0 for 5 35
      train T2 on to-1 at 0 for 5 15
      train Y on shunt at 11 for 3 4
      """
    stdout = """
      RIVALS
      west and yard share P1 P2
      The first of each pair starts with their tokens. A message takes 1 s.

      TIMELINE
       0  west: T1 is at the signal
       0  west: T1 enters A P2
       5  west: T1 releases A
       5  west: T2 is at the signal
       5  west: T2 enters A P1
      10  west: T2 releases A
      11  yard: Y is at the signal
      11  yard: to west: asks for P1 P2, asks for precedence
      12  west: to yard: passes precedence
      12  west: keeps P2 from yard: in use by T1
      12  west: keeps P1 from yard: in use by T2
      25  west: T2 clears
      25  west: to yard: gives P1
      40  west: T1 clears
      40  west: to yard: gives P2
      41  yard: Y enters P1 P2
      41  yard: spends its precedence tokens
      44  yard: Y releases P1
      48  yard: Y clears

      TRIPS
      T1 from west over A P2: arrives 0, enters 0, clears 40 (no wait)
          releases A at 5, P2 at 40
      T2 from west over A P1: arrives 0, enters 5, clears 25 (waits 5 s)
          0 to 5  it queues behind T1
          releases A at 10, P1 at 25
      Y from yard over P1 P2: arrives 11, enters 41, clears 48 (waits 30 s)
          11 to 12  yard asks west for P1 P2
          12 to 40  west keeps P2: in use by T1
          12 to 25  west keeps P1: in use by T2
          25 to 26  west sends P1
          40 to 41  west sends P2
          releases P1 at 44, P2 at 48

      TOTALS
      entrance  trips  delayed  longest wait  yields  messages sent
      west          2        1           5 s       0              3
      yard          1        1          30 s       0              1
      (all)         3        2          30 s       0              4
      Messages per trip: 1.3

      """
    expect_report(input, stdout, options: "--timeline")
  })
}

test "the timeline has one rival's keeps lines before the next rival's" with scenarios {
  with_tool(() => {
    input = platform_routes + """
      route shunt from yard over P2
      route bay from east over P1
      train T1 on to-1 at 0 for 5 35
      train T2 on to-2 at 0 for 5 35
      train Y on shunt at 11 for 3
      train E on bay at 11 for 3
      """
    expect run_command("--timeline", input: input).stdout.contains("""
      12  west: to yard: passes precedence
      12  west: keeps P2 from yard: in use by T2
      12  west: to east: passes precedence
      12  west: keeps P1 from east: in use by T1
      """)
  })
}

test "a follower may have to yield" with scenarios {
  with_tool(() => {
    input = platform_routes + """
      route crossing from north over A
      train T1 on to-1 at 0 for 10 90
      train T2 on to-2 at 1 for 10 90
      train N on crossing at 2 for 5
      delay 2
      """
    stdout = """
      RIVALS
      west and north share A
      The first of each pair starts with their tokens. A message takes 2 s.

      TRIPS
      T1 from west over A P1: arrives 0, enters 0, clears 100 (no wait)
          releases A at 10, P1 at 100
      T2 from west over A P2: arrives 1, enters 19, clears 119 (waits 18 s)
           1 to 10  it queues behind T1
          10 to 12  west lacks precedence, so it yields A to north and asks again
          12 to 17  north keeps A: in use by N
          17 to 19  north sends A
          releases A at 29, P2 at 119
      N from north over A: arrives 2, enters 12, clears 17 (waits 10 s)
           2 to  4  north asks west for A
           4 to 10  west keeps A: in use by T1
          10 to 12  west sends A

      TOTALS
      entrance  trips  delayed  longest wait  yields  messages sent
      west          2        1          18 s       1              2
      north         1        1          10 s       0              3
      (all)         3        2          18 s       1              5
      Messages per trip: 1.7

      """
    expect_report(input, stdout)
  })
}

test "with whole routes, each train waits for the one ahead to clear" with scenarios {
  with_tool(() => {
    stdout = """
      RIVALS
      No two entrances share a section.

      TRIPS
      T1 from west over A B P1: arrives 0, enters 0, clears 120 (no wait)
      T2 from west over A B P2: arrives 5, enters 120, clears 150 (waits 115 s)
            5 to 120  it queues behind T1
      T3 from west over A B P1: arrives 6, enters 150, clears 190 (waits 144 s)
            6 to 150  it queues behind T2
      T4 from west over A B P2: arrives 60, enters 190, clears 205 (waits 130 s)
           60 to 190  it queues behind T3

      TOTALS
      entrance  trips  delayed  longest wait  yields  messages sent
      west          4        3         144 s       0              0
      (all)         4        3         144 s       0              0
      Messages per trip: 0.0

      """
    expect_report(busy_platforms, stdout, options: "--whole-routes")
  })
}

const station: [u8] = embed "../examples/station.txt"

test "the station shows what sectional release buys" with scenarios {
  with_tool(() => {
    sectional = run_command("", input: station).stdout
    expect sectional.contains("arrives 5, enters 20, clears 100 (waits 15 s)")
    expect sectional.contains("arrives 25, enters 31, clears 46 (waits 6 s)")

    whole = run_command("--timeline --whole-routes", input: station)
    expect whole.stdout.contains("arrives 5, enters 157, clears 237 (waits 152 s)")
    expect whole.stdout.contains("arrives 25, enters 141, clears 156 (waits 116 s)")

    summed = station.replace("10 10 120", "140").replace("10 10 60", "80")
    expect whole == run_command("--timeline", input: summed)
  })
}

test "a tokens line lets the later rival start with the tokens" with scenarios {
  with_tool(() => {
    input = crossing_routes + """
      tokens with north not west
      train T1 on eastbound at 0 for 10
      train T2 on southbound at 0 for 5
      """
    stdout = """
      RIVALS
      north and west share B
      The first of each pair starts with their tokens. A message takes 1 s.

      TIMELINE
       0  west: T1 is at the signal
       0  west: to north: asks for B, asks for precedence
       0  north: T2 is at the signal
       0  north: T2 enters B C
       1  north: to west: passes precedence
       1  north: keeps B from west: in use by T2
       5  north: T2 clears
       5  north: to west: gives B
       6  west: T1 enters A B
       6  west: spends its precedence tokens
      16  west: T1 clears

      TRIPS
      T1 from west over A B: arrives 0, enters 6, clears 16 (waits 6 s)
          0 to 1  west asks north for B
          1 to 5  north keeps B: in use by T2
          5 to 6  north sends B
      T2 from north over B C: arrives 0, enters 0, clears 5 (no wait)

      TOTALS
      entrance  trips  delayed  longest wait  yields  messages sent
      west          1        1           6 s       0              1
      north         1        0           0 s       0              2
      (all)         2        1           6 s       0              3
      Messages per trip: 1.5

      """
    expect_report(input, stdout, options: "--timeline")
  })
}

test "a tokens line may repeat the usual choice, even after the trains" with scenarios {
  with_tool(() => {
    input = crossing_routes + """
      train T1 on eastbound at 0 for 10
      train T2 on southbound at 0 for 5
      tokens with west not north # as it is anyway
      """
    stdout = """
      RIVALS
      west and north share B
      The first of each pair starts with their tokens. A message takes 1 s.

      TRIPS
      T1 from west over A B: arrives 0, enters 0, clears 10 (no wait)
      T2 from north over B C: arrives 0, enters 11, clears 16 (waits 11 s)
           0 to  1  north asks west for B
           1 to 10  west keeps B: in use by T1
          10 to 11  west sends B

      TOTALS
      entrance  trips  delayed  longest wait  yields  messages sent
      west          1        0           0 s       0              2
      north         1        1          11 s       0              1
      (all)         2        1          11 s       0              3
      Messages per trip: 1.5

      """
    expect_report(input, stdout)
  })
}

test "a reversed pair keeps its place among the rivals" with scenarios {
  with_tool(() => {
    input = """
      sections A B C
      route west-main from west over A B
      route north-main from north over B C
      route east-main from east over C A
      tokens with north not west
      train W on west-main at 0 for 20
      train N on north-main at 0 for 15
      train E on east-main at 0 for 10
      """
    stdout = """
      RIVALS
      north and west share B
      west and east share A
      north and east share C
      The first of each pair starts with their tokens. A message takes 1 s.

      TRIPS
      W from west over A B: arrives 0, enters 27, clears 47 (waits 27 s)
           0 to  1  west asks north for B
           1 to  2  west lacks precedence, so it yields A to east and asks again
           1 to 15  north keeps B: in use by N
           2 to 16  east keeps A: needed for E, which has precedence
          15 to 16  north sends B
          16 to 26  east keeps A: in use by E
          26 to 27  east sends A
      N from north over B C: arrives 0, enters 0, clears 15 (no wait)
      E from east over A C: arrives 0, enters 16, clears 26 (waits 16 s)
           0 to  1  east asks west for A
           0 to  1  east asks north for C
           1 to  2  west sends A
           1 to 15  north keeps C: in use by N
          15 to 16  north sends C

      TOTALS
      entrance  trips  delayed  longest wait  yields  messages sent
      west          1        1          27 s       1              2
      north         1        0           0 s       0              4
      east          1        1          16 s       0              4
      (all)         3        2          27 s       1             10
      Messages per trip: 3.3

      """
    expect_report(input, stdout)
  })
}

test "a tokens line covers sections that only later routes share" with scenarios {
  with_tool(() => {
    input = """
      sections A B C
      route main from west over A B
      route crossing from north over A
      route shunt from yard over B
      tokens with yard not west
      tokens with north not west
      route loop from west over B C
      route siding from yard over C
      train T1 on loop at 0 for 4 6
      train Y on shunt at 5 for 3
      train N on crossing at 1 for 2
      delay 2
      """
    stdout = """
      RIVALS
      north and west share A
      yard and west share B C
      The first of each pair starts with their tokens. A message takes 2 s.

      TIMELINE
       0  west: T1 is at the signal
       0  west: to north: asks for precedence
       0  west: to yard: asks for B C, asks for precedence
       1  north: N is at the signal
       1  north: N enters A
       2  north: to west: passes precedence
       2  yard: to west: gives B C, passes precedence
       3  north: N clears
       4  west: T1 enters B C
       4  west: spends its precedence tokens
       5  yard: Y is at the signal
       5  yard: to west: asks for B, asks for precedence
       7  west: to yard: passes precedence
       7  west: keeps B from yard: in use by T1
       8  west: T1 releases B
       8  west: to yard: gives B
      10  yard: Y enters B
      10  yard: spends its precedence tokens
      13  yard: Y clears
      14  west: T1 clears

      TRIPS
      T1 from west over B C: arrives 0, enters 4, clears 14 (waits 4 s)
          0 to 2  west asks yard for B C
          2 to 4  yard sends B C
          releases B at 8, C at 14
      N from north over A: arrives 1, enters 1, clears 3 (no wait)
      Y from yard over B: arrives 5, enters 10, clears 13 (waits 5 s)
           5 to  7  yard asks west for B
           7 to  8  west keeps B: in use by T1
           8 to 10  west sends B

      TOTALS
      entrance  trips  delayed  longest wait  yields  messages sent
      west          1        1           4 s       0              4
      north         1        0           0 s       0              1
      yard          1        1           5 s       0              2
      (all)         3        2           5 s       0              7
      Messages per trip: 2.3

      """
    expect_report(input, stdout, options: "--timeline")
  })
}

test "a mistake in a tokens line gives its line, and no report" with scenarios {
  with_tool(() => {
    expect_mistake(
      "entrances west north yard\n{crossing_routes}tokens with north not yard\nroute shunt from yard over C",
      "line 5: no earlier line has a route from yard",
    )
    expect_mistake(
      "{crossing_routes}route shunt from yard over C\ntokens with yard not west",
      "line 5: no earlier routes make yard and west rivals",
    )
    expect_mistake(
      "{crossing_routes}tokens with north not west\ntokens with north not west",
      "line 5: the tokens of north and west are already placed",
    )
    expect_mistake(
      "{crossing_routes}tokens with north",
      "line 4: expected `tokens with ENTRANCE not RIVAL`",
    )
  })
}

test "a layout whose precedence would start in a cycle is refused" with scenarios {
  with_tool(() => {
    expect_mistake(
      concat([triangle, "tokens with east not west"]),
      "line 16: precedence would form a cycle: "
        + "tokens with east not west, west not north, north not east",
    )
  })
}

test "a vertical tab or a form feed ends a comment, so the next train runs" with scenarios {
  with_tool(() => {
    input = "sections A\nroute up from west over A\nroute down from east over A\n"
      + "train U on up at 0 for 5 # slow{each("\u{b}", "\u{c}")}train D on down at 0 for 5\n"
    stdout = """
      RIVALS
      west and east share A
      The first of each pair starts with their tokens. A message takes 1 s.

      TRIPS
      U from west over A: arrives 0, enters 0, clears 5 (no wait)
      D from east over A: arrives 0, enters 6, clears 11 (waits 6 s)
          0 to 1  east asks west for A
          1 to 5  west keeps A: in use by U
          5 to 6  west sends A

      TOTALS
      entrance  trips  delayed  longest wait  yields  messages sent
      west          1        0           0 s       0              2
      east          1        1           6 s       0              1
      (all)         2        1           6 s       0              3
      Messages per trip: 1.5

      """
    expect_report(input, stdout)
  })
}

test "a vertical tab or a form feed ends a line outside a comment too" with scenarios {
  with_tool(() => {
    input = "sections A\u{c}sections B # the bay\n\u{c}\n"
      + "route up from west over A B\u{b}route down from east over B\n"
      + "# Trains\u{c}train U on up at 0 for 10 5\u{c}train D on down at 2 for 5\n"
    stdout = """
      RIVALS
      west and east share B
      The first of each pair starts with their tokens. A message takes 1 s.

      TRIPS
      U from west over A B: arrives 0, enters 0, clears 15 (no wait)
          releases A at 10, B at 15
      D from east over B: arrives 2, enters 16, clears 21 (waits 14 s)
           2 to  3  east asks west for B
           3 to 15  west keeps B: in use by U
          15 to 16  west sends B

      TOTALS
      entrance  trips  delayed  longest wait  yields  messages sent
      west          1        0           0 s       0              2
      east          1        1          14 s       0              1
      (all)         2        1          14 s       0              3
      Messages per trip: 1.5

      """
    expect_report(input, stdout)
    expect_mistake(
      "sections A\nroute up from west over A\ntrain U on up\u{c}at 0 for 5\n",
      "line 3: expected `train NAME on ROUTE at SECOND for SECONDS...`",
    )
  })
}

test "a mistake's line number doesn't count vertical tabs or form feeds" with scenarios {
  with_tool(() => {
    expect_mistake(
      "sections A\n\u{c}\nroute up from west over A # main\u{b}train U on down at 0 for 5\n",
      "line 3: no earlier line has a route down",
    )
  })
}

test "a blank that isn't a space neither joins two times nor makes a new entrance" with scenarios {
  with_tool(() => {
    expect_mistake(
      "sections A B\nroute up from west over A B\ntrain U on up at 0 for 10\u{3164}5\n",
      "line 3: there's a blank here that isn't a space",
    )
    expect_mistake(
      "sections A\nroute main from west over A\nroute bay from west\u{2800} over A\n"
        + "train U on main at 0 for 5\ntrain V on bay at 0 for 5\n",
      "line 3: there's a blank here that isn't a space",
    )
  })
}

test "3 messages for 20 trips is 0.2 per trip" with scenarios {
  with_tool(() => {
    var input = copy crossing, unhindered = ""
    for number in 3..=20 {
      at = 10 * number
      input.add("train T{number} on southbound at {at} for 5\n")
      unhindered.add(
        "T{number} from north over B C: arrives {at}, enters {at}, clears {at + 5} (no wait)\n"
      )
    }

    stdout = """
      RIVALS
      west and north share B
      The first of each pair starts with their tokens. A message takes 1 s.

      TRIPS
      T1 from west over A B: arrives 0, enters 0, clears 10 (no wait)
      T2 from north over B C: arrives 1, enters 11, clears 16 (waits 10 s)
           1 to  2  north asks west for B
           2 to 10  west keeps B: in use by T1
          10 to 11  west sends B
      {unhindered}
      TOTALS
      entrance  trips  delayed  longest wait  yields  messages sent
      west          1        0           0 s       0              2
      north        19        1          10 s       0              1
      (all)        20        1          10 s       0              3
      Messages per trip: 0.2

      """
    expect_report(input, stdout)
  })
}

test "direction marks are dropped, also in judging whether a # begins a word" with scenarios {
  with_tool(() => {
    input = """
      \u{200f}# A junction
      sections גשר\u{200f} B
      route up from west over גשר\u{200e} B \u{61c}#main\u{3164}line\u{2800}
      route down from east over \u{200f}גשר
      train U\u{200e}#1 on up at 0 for 1\u{200e}0
      train D on down at 1 for 5

      """
    stdout = """
      RIVALS
      west and east share גשר
      The first of each pair starts with their tokens. A message takes 1 s.

      TRIPS
      U#1 from west over גשר B: arrives 0, enters 0, clears 10 (no wait)
      D from east over גשר: arrives 1, enters 11, clears 16 (waits 10 s)
           1 to  2  east asks west for גשר
           2 to 10  west keeps גשר: in use by U#1
          10 to 11  west sends גשר

      TOTALS
      entrance  trips  delayed  longest wait  yields  messages sent
      west          1        0           0 s       0              2
      east          1        1          10 s       0              1
      (all)         2        1          10 s       0              3
      Messages per trip: 1.5

      """
    expect_report(input, stdout)
  })
}
