// Declaring the entrances.
import server/scenarios
import ../main { crossing, expect_mistake, expect_report, with_tool }

test "the order of declared entrances, and one with no route, leave no trace" with scenarios {
  with_tool(() => {
    input = "entrances south north\nentrances west\n" + crossing
    stdout = """
      RIVALS
      west and north share B
      The first of each pair starts with their tokens. A message takes 1 s.

      TIMELINE
       0  west: T1 is at the signal
       0  west: T1 enters A B
       1  north: T2 is at the signal
       1  north: to west: asks for B, asks for precedence
       2  west: to north: passes precedence
       2  west: keeps B from north: in use by T1
      10  west: T1 clears
      10  west: to north: gives B
      11  north: T2 enters B C
      11  north: spends its precedence tokens
      16  north: T2 clears

      TRIPS
      T1 from west over A B: arrives 0, enters 0, clears 10 (no wait)
      T2 from north over B C: arrives 1, enters 11, clears 16 (waits 10 s)
           1 to  2  north asks west for B
           2 to 10  west keeps B: in use by T1
          10 to 11  west sends B

      TOTALS
      entrance  trips  delayed  longest wait  yields  messages sent
      west          1        0           0 s       0              2
      north         1        1          10 s       0              1
      (all)         2        1          10 s       0              3
      Messages per trip: 1.5

      """
    expect_report(input, stdout, options: "--timeline")
  })
}

test "a mistake about an entrance gives its line, and no report" with scenarios {
  with_tool(() => {
    misspelled = """
      entrances west north
      sections A B
      route main from west over A
      route bay from wset over A B
      train T on bay at 0 for 5
      """
    twice = "entrances west north\nentrances west\n" + crossing
    late = """
      entrances west
      sections A
      route up from west over A
      entrances east
      route down from east over A
      """
    expect_mistake(misspelled, "line 4: no earlier line has an entrance wset")
    expect_mistake(twice, "line 2: there's already an entrance west")
    expect_mistake(late, "line 4: entrances must come before the first route")
  })
}
