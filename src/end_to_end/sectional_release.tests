// Trains with a time for each section, and `--whole-routes`, which adds those up.
import server/scenarios { run_command }
import ../main { expect_mistake, expect_report, with_tool }

const busy_platforms = """
  sections A B P1 P2
  route to-1 from west over A B P1
  route to-2 from west over A B P2
  train T1 on to-1 at 0 for 10 10 100
  train T2 on to-2 at 5 for 30
  train T3 on to-1 at 6 for 10 10 20
  train T4 on to-2 at 60 for 5 5 5
  """

const platform_routes = """
  sections A P1 P2
  route to-1 from west over A P1
  route to-2 from west over A P2

  """

test "a train releases each section behind it, and a rival gets its token at once" with scenarios {
  with_tool(() => {
    input = """
      sections A B C
      route westbound from east over C B A
      route crossing from north over B C
      train T1 on westbound at 0 for 10 5 15
      train T2 on crossing at 1 for 8
      """
    stdout = """
      RIVALS
      east and north share B C
      The first of each pair starts with their tokens. A message takes 1 s.

      TIMELINE
       0  east: T1 is at the signal
       0  east: T1 enters A B C
       1  north: T2 is at the signal
       1  north: to east: asks for B C, asks for precedence
       2  east: to north: passes precedence
       2  east: keeps B C from north: in use by T1
      10  east: T1 releases C
      10  east: to north: gives C
      10  east: keeps B from north: in use by T1
      15  east: T1 releases B
      15  east: to north: gives B
      16  north: T2 enters B C
      16  north: spends its precedence tokens
      24  north: T2 clears
      30  east: T1 clears

      TRIPS
      T1 from east over A B C: arrives 0, enters 0, clears 30 (no wait)
          releases C at 10, B at 15, A at 30
      T2 from north over B C: arrives 1, enters 16, clears 24 (waits 15 s)
           1 to  2  north asks east for B C
           2 to 10  east keeps B C: in use by T1
          10 to 11  east sends C
          10 to 15  east keeps B: in use by T1
          15 to 16  east sends B

      TOTALS
      entrance  trips  delayed  longest wait  yields  messages sent
      east          1        0           0 s       0              3
      north         1        1          15 s       0              1
      (all)         2        1          15 s       0              4
      Messages per trip: 2.0

      """
    expect_report(input, stdout, options: "--timeline")
  })
}

test "a train queues behind the one just ahead, and then waits for its route" with scenarios {
  with_tool(() => {
    stdout = """
      RIVALS
      No two entrances share a section.

      TRIPS
      T1 from west over A B P1: arrives 0, enters 0, clears 120 (no wait)
          releases A at 10, B at 20, P1 at 120
      T2 from west over A B P2: arrives 5, enters 20, clears 50 (waits 15 s)
           5 to 10  it queues behind T1
          10 to 20  it waits for T1 to release B
      T3 from west over A B P1: arrives 6, enters 120, clears 160 (waits 114 s)
            6 to  50  it queues behind T2
           50 to 120  it waits for T1 to release P1
          releases A at 130, B at 140, P1 at 160
      T4 from west over A B P2: arrives 60, enters 140, clears 155 (waits 80 s)
           60 to 130  it queues behind T3
          130 to 140  it waits for T3 to release B
          releases A at 145, B at 150, P2 at 155

      TOTALS
      entrance  trips  delayed  longest wait  yields  messages sent
      west          4        3         114 s       0              0
      (all)         4        3         114 s       0              0
      Messages per trip: 0.0

      """
    expect_report(busy_platforms, stdout)
  })
}

test "a follower on other track still waits for the first release" with scenarios {
  with_tool(() => {
    input = """
      sections A B C D
      route long from west over A B C
      route bay from west over D
      train T1 on long at 0 for 2 3 4
      train T2 on bay at 1 for 7
      train T3 on long at 3 for 1 1 1
      """
    stdout = """
      RIVALS
      No two entrances share a section.

      TIMELINE
       0  west: T1 is at the signal
       0  west: T1 enters A B C
       2  west: T1 releases A
       2  west: T2 is at the signal
       2  west: T2 enters D
       5  west: T1 releases B
       9  west: T1 clears
       9  west: T2 clears
       9  west: T3 is at the signal
       9  west: T3 enters A B C
      10  west: T3 releases A
      11  west: T3 releases B
      12  west: T3 clears

      TRIPS
      T1 from west over A B C: arrives 0, enters 0, clears 9 (no wait)
          releases A at 2, B at 5, C at 9
      T2 from west over D: arrives 1, enters 2, clears 9 (waits 1 s)
          1 to 2  it queues behind T1
      T3 from west over A B C: arrives 3, enters 9, clears 12 (waits 6 s)
          3 to 9  it queues behind T2
          releases A at 10, B at 11, C at 12

      TOTALS
      entrance  trips  delayed  longest wait  yields  messages sent
      west          3        2           6 s       0              0
      (all)         3        2           6 s       0              0
      Messages per trip: 0.0

      """
    expect_report(input, stdout, options: "--timeline")
  })
}

test "a follower may have to yield" with scenarios {
  with_tool(() => {
    input = platform_routes + """
      route crossing from north over A
      train T1 on to-1 at 0 for 10 90
      train T2 on to-2 at 1 for 10 90
      train N on crossing at 2 for 5
      delay 2
      """
    stdout = """
      RIVALS
      west and north share A
      The first of each pair starts with their tokens. A message takes 2 s.

      TRIPS
      T1 from west over A P1: arrives 0, enters 0, clears 100 (no wait)
          releases A at 10, P1 at 100
      T2 from west over A P2: arrives 1, enters 19, clears 119 (waits 18 s)
           1 to 10  it queues behind T1
          10 to 12  west lacks precedence, so it yields A to north and asks again
          12 to 17  north keeps A: in use by N
          17 to 19  north sends A
          releases A at 29, P2 at 119
      N from north over A: arrives 2, enters 12, clears 17 (waits 10 s)
           2 to  4  north asks west for A
           4 to 10  west keeps A: in use by T1
          10 to 12  west sends A

      TOTALS
      entrance  trips  delayed  longest wait  yields  messages sent
      west          2        1          18 s       1              2
      north         1        1          10 s       0              3
      (all)         3        2          18 s       1              5
      Messages per trip: 1.7

      """
    expect_report(input, stdout)
  })
}

test "an entrance keeps tokens for several trains, with a line for each" with scenarios {
  with_tool(() => {
    input = platform_routes + """
      route shunt from yard over P1 P2
      train T1 on to-2 at 0 for 5 35
      train T2 on to-1 at 0 for 5 15
      train Y on shunt at 11 for 3 4
      """
    stdout = """
      RIVALS
      west and yard share P1 P2
      The first of each pair starts with their tokens. A message takes 1 s.

      TIMELINE
       0  west: T1 is at the signal
       0  west: T1 enters A P2
       5  west: T1 releases A
       5  west: T2 is at the signal
       5  west: T2 enters A P1
      10  west: T2 releases A
      11  yard: Y is at the signal
      11  yard: to west: asks for P1 P2, asks for precedence
      12  west: to yard: passes precedence
      12  west: keeps P2 from yard: in use by T1
      12  west: keeps P1 from yard: in use by T2
      25  west: T2 clears
      25  west: to yard: gives P1
      40  west: T1 clears
      40  west: to yard: gives P2
      41  yard: Y enters P1 P2
      41  yard: spends its precedence tokens
      44  yard: Y releases P1
      48  yard: Y clears

      TRIPS
      T1 from west over A P2: arrives 0, enters 0, clears 40 (no wait)
          releases A at 5, P2 at 40
      T2 from west over A P1: arrives 0, enters 5, clears 25 (waits 5 s)
          0 to 5  it queues behind T1
          releases A at 10, P1 at 25
      Y from yard over P1 P2: arrives 11, enters 41, clears 48 (waits 30 s)
          11 to 12  yard asks west for P1 P2
          12 to 40  west keeps P2: in use by T1
          12 to 25  west keeps P1: in use by T2
          25 to 26  west sends P1
          40 to 41  west sends P2
          releases P1 at 44, P2 at 48

      TOTALS
      entrance  trips  delayed  longest wait  yields  messages sent
      west          2        1           5 s       0              3
      yard          1        1          30 s       0              1
      (all)         3        2          30 s       0              4
      Messages per trip: 1.3

      """
    expect_report(input, stdout, options: "--timeline")
  })
}

test "the timeline has one rival's keeps lines before the next rival's" with scenarios {
  with_tool(() => {
    input = platform_routes + """
      route shunt from yard over P2
      route bay from east over P1
      train T1 on to-1 at 0 for 5 35
      train T2 on to-2 at 0 for 5 35
      train Y on shunt at 11 for 3
      train E on bay at 11 for 3
      """
    expect run_command("--timeline", input: input).stdout.contains("""
      12  west: to yard: passes precedence
      12  west: keeps P2 from yard: in use by T2
      12  west: to east: passes precedence
      12  west: keeps P1 from east: in use by T1
      """)
  })
}

test "a mistake in a train's times gives its line, and no report" with scenarios {
  options = each("", "--whole-routes")
  with_tool(() => {
    too_few = """
      sections A B C
      route eastbound from west over A B C
      train T1 on eastbound at 0 for 10 5
      """
    too_long = """
      sections A B
      route eastbound from west over A B
      train T1 on eastbound at 0 for 1000000000 1
      """
    expect_mistake(too_few, "line 3: give one time, or one for each section of eastbound", options)
    expect_mistake(too_long, "line 3: these times add up to more than 1000000000", options)
  })
}

test "with whole routes, each train waits for the one ahead to clear" with scenarios {
  with_tool(() => {
    stdout = """
      RIVALS
      No two entrances share a section.

      TRIPS
      T1 from west over A B P1: arrives 0, enters 0, clears 120 (no wait)
      T2 from west over A B P2: arrives 5, enters 120, clears 150 (waits 115 s)
            5 to 120  it queues behind T1
      T3 from west over A B P1: arrives 6, enters 150, clears 190 (waits 144 s)
            6 to 150  it queues behind T2
      T4 from west over A B P2: arrives 60, enters 190, clears 205 (waits 130 s)
           60 to 190  it queues behind T3

      TOTALS
      entrance  trips  delayed  longest wait  yields  messages sent
      west          4        3         144 s       0              0
      (all)         4        3         144 s       0              0
      Messages per trip: 0.0

      """
    expect_report(busy_platforms, stdout, options: "--whole-routes")
  })
}

const station: [u8] = embed "../../examples/station.txt"

test "the station shows what sectional release buys" with scenarios {
  with_tool(() => {
    sectional = run_command("", input: station).stdout
    expect sectional.contains("arrives 5, enters 20, clears 100 (waits 15 s)")
    expect sectional.contains("arrives 25, enters 31, clears 46 (waits 6 s)")

    whole = run_command("--timeline --whole-routes", input: station)
    expect whole.stdout.contains("arrives 5, enters 157, clears 237 (waits 152 s)")
    expect whole.stdout.contains("arrives 25, enters 141, clears 156 (waits 116 s)")

    summed = station.replace("10 10 120", "140").replace("10 10 60", "80")
    expect whole == run_command("--timeline", input: summed)
  })
}
