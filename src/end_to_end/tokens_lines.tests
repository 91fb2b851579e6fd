// Choosing who starts with the tokens.
import server/scenarios
import ../main { crossing_routes, expect_mistake, expect_report, triangle, with_tool }

test "a tokens line lets the later rival start with the tokens" with scenarios {
  with_tool(() => {
    input = crossing_routes + """
      tokens with north not west
      train T1 on eastbound at 0 for 10
      train T2 on southbound at 0 for 5
      """
    stdout = """
      RIVALS
      north and west share B
      The first of each pair starts with their tokens. A message takes 1 s.

      TIMELINE
       0  west: T1 is at the signal
       0  west: to north: asks for B, asks for precedence
       0  north: T2 is at the signal
       0  north: T2 enters B C
       1  north: to west: passes precedence
       1  north: keeps B from west: in use by T2
       5  north: T2 clears
       5  north: to west: gives B
       6  west: T1 enters A B
       6  west: spends its precedence tokens
      16  west: T1 clears

      TRIPS
      T1 from west over A B: arrives 0, enters 6, clears 16 (waits 6 s)
          0 to 1  west asks north for B
          1 to 5  north keeps B: in use by T2
          5 to 6  north sends B
      T2 from north over B C: arrives 0, enters 0, clears 5 (no wait)

      TOTALS
      entrance  trips  delayed  longest wait  yields  messages sent
      west          1        1           6 s       0              1
      north         1        0           0 s       0              2
      (all)         2        1           6 s       0              3
      Messages per trip: 1.5

      """
    expect_report(input, stdout, options: "--timeline")
  })
}

test "a tokens line may repeat the usual choice, even after the trains" with scenarios {
  with_tool(() => {
    input = crossing_routes + """
      train T1 on eastbound at 0 for 10
      train T2 on southbound at 0 for 5
      tokens with west not north # as it is anyway
      """
    stdout = """
      RIVALS
      west and north share B
      The first of each pair starts with their tokens. A message takes 1 s.

      TRIPS
      T1 from west over A B: arrives 0, enters 0, clears 10 (no wait)
      T2 from north over B C: arrives 0, enters 11, clears 16 (waits 11 s)
           0 to  1  north asks west for B
           1 to 10  west keeps B: in use by T1
          10 to 11  west sends B

      TOTALS
      entrance  trips  delayed  longest wait  yields  messages sent
      west          1        0           0 s       0              2
      north         1        1          11 s       0              1
      (all)         2        1          11 s       0              3
      Messages per trip: 1.5

      """
    expect_report(input, stdout)
  })
}

test "a reversed pair keeps its place among the rivals" with scenarios {
  with_tool(() => {
    input = """
      sections A B C
      route west-main from west over A B
      route north-main from north over B C
      route east-main from east over C A
      tokens with north not west
      train W on west-main at 0 for 20
      train N on north-main at 0 for 15
      train E on east-main at 0 for 10
      """
    stdout = """
      RIVALS
      north and west share B
      west and east share A
      north and east share C
      The first of each pair starts with their tokens. A message takes 1 s.

      TRIPS
      W from west over A B: arrives 0, enters 27, clears 47 (waits 27 s)
           0 to  1  west asks north for B
           1 to  2  west lacks precedence, so it yields A to east and asks again
           1 to 15  north keeps B: in use by N
           2 to 16  east keeps A: needed for E, which has precedence
          15 to 16  north sends B
          16 to 26  east keeps A: in use by E
          26 to 27  east sends A
      N from north over B C: arrives 0, enters 0, clears 15 (no wait)
      E from east over A C: arrives 0, enters 16, clears 26 (waits 16 s)
           0 to  1  east asks west for A
           0 to  1  east asks north for C
           1 to  2  west sends A
           1 to 15  north keeps C: in use by N
          15 to 16  north sends C

      TOTALS
      entrance  trips  delayed  longest wait  yields  messages sent
      west          1        1          27 s       1              2
      north         1        0           0 s       0              4
      east          1        1          16 s       0              4
      (all)         3        2          27 s       1             10
      Messages per trip: 3.3

      """
    expect_report(input, stdout)
  })
}

test "a tokens line covers sections that only later routes share" with scenarios {
  with_tool(() => {
    input = """
      sections A B C
      route main from west over A B
      route crossing from north over A
      route shunt from yard over B
      tokens with yard not west
      tokens with north not west
      route loop from west over B C
      route siding from yard over C
      train T1 on loop at 0 for 4 6
      train Y on shunt at 5 for 3
      train N on crossing at 1 for 2
      delay 2
      """
    stdout = """
      RIVALS
      north and west share A
      yard and west share B C
      The first of each pair starts with their tokens. A message takes 2 s.

      TIMELINE
       0  west: T1 is at the signal
       0  west: to north: asks for precedence
       0  west: to yard: asks for B C, asks for precedence
       1  north: N is at the signal
       1  north: N enters A
       2  north: to west: passes precedence
       2  yard: to west: gives B C, passes precedence
       3  north: N clears
       4  west: T1 enters B C
       4  west: spends its precedence tokens
       5  yard: Y is at the signal
       5  yard: to west: asks for B, asks for precedence
       7  west: to yard: passes precedence
       7  west: keeps B from yard: in use by T1
       8  west: T1 releases B
       8  west: to yard: gives B
      10  yard: Y enters B
      10  yard: spends its precedence tokens
      13  yard: Y clears
      14  west: T1 clears

      TRIPS
      T1 from west over B C: arrives 0, enters 4, clears 14 (waits 4 s)
          0 to 2  west asks yard for B C
          2 to 4  yard sends B C
          releases B at 8, C at 14
      N from north over A: arrives 1, enters 1, clears 3 (no wait)
      Y from yard over B: arrives 5, enters 10, clears 13 (waits 5 s)
           5 to  7  yard asks west for B
           7 to  8  west keeps B: in use by T1
           8 to 10  west sends B

      TOTALS
      entrance  trips  delayed  longest wait  yields  messages sent
      west          1        1           4 s       0              4
      north         1        0           0 s       0              1
      yard          1        1           5 s       0              2
      (all)         3        2           5 s       0              7
      Messages per trip: 2.3

      """
    expect_report(input, stdout, options: "--timeline")
  })
}

test "a mistake in a tokens line gives its line, and no report" with scenarios {
  with_tool(() => {
    expect_mistake(
      "entrances west north yard\n{crossing_routes}tokens with north not yard\nroute shunt from yard over C",
      "line 5: no earlier line has a route from yard",
    )
    expect_mistake(
      "{crossing_routes}route shunt from yard over C\ntokens with yard not west",
      "line 5: no earlier routes make yard and west rivals",
    )
    expect_mistake(
      "{crossing_routes}tokens with north not west\ntokens with north not west",
      "line 5: the tokens of north and west are already placed",
    )
    expect_mistake(
      "{crossing_routes}tokens with north",
      "line 4: expected `tokens with ENTRANCE not RIVAL`",
    )
  })
}

test "a layout whose precedence would start in a cycle is refused" with scenarios {
  with_tool(() => {
    expect_mistake(
      concat([triangle, "tokens with east not west"]),
      "line 16: precedence would form a cycle: "
        + "tokens with east not west, west not north, north not east",
    )
  })
}

test "a later route can close a ring, and a later tokens line can open it" with scenarios {
  with_tool(() => {
    ring = """
      sections A B C
      route w from west over A B
      route n from north over B C
      route e from east over C
      tokens with north not west
      tokens with east not north
      route x from east over A
      train W on w at 0 for 4 6
      train N on n at 0 for 5
      train X on x at 0 for 3

      """
    expect_mistake(
      ring,
      "line 6: precedence would form a cycle: "
        + "tokens with east not north, north not west, west not east",
    )

    stdout = """
      RIVALS
      north and west share B
      east and west share A
      east and north share C
      The first of each pair starts with their tokens. A message takes 1 s.

      TIMELINE
       0  west: W is at the signal
       0  west: to north: asks for B, asks for precedence
       0  west: to east: asks for A, asks for precedence
       0  north: N is at the signal
       0  north: to east: asks for C, asks for precedence
       0  east: X is at the signal
       0  east: X enters A
       1  north: to west: yields B, asks for B, passes precedence, asks for precedence
       1  east: to west: passes precedence
       1  east: keeps A from west: in use by X
       1  east: to north: gives C, passes precedence
       2  west: keeps B from north: needed for W, which has precedence
       3  east: X clears
       3  east: to west: gives A
       4  west: W enters A B
       4  west: spends its precedence tokens
       4  west: to north: passes precedence
       4  west: keeps B from north: in use by W
       8  west: W releases A
      14  west: W clears
      14  west: to north: gives B
      15  north: N enters B C
      15  north: spends its precedence tokens
      20  north: N clears

      TRIPS
      W from west over A B: arrives 0, enters 4, clears 14 (waits 4 s)
          0 to 1  west asks north for B
          0 to 1  west asks east for A
          1 to 2  north sends B
          1 to 3  east keeps A: in use by X
          3 to 4  east sends A
          releases A at 8, B at 14
      N from north over B C: arrives 0, enters 15, clears 20 (waits 15 s)
           0 to  1  north asks east for C
           1 to  2  north lacks precedence, so it yields B to west and asks again
           1 to  2  east sends C
           2 to  4  west keeps B: needed for W, which has precedence
           4 to 14  west keeps B: in use by W
          14 to 15  west sends B
      X from east over A: arrives 0, enters 0, clears 3 (no wait)

      TOTALS
      entrance  trips  delayed  longest wait  yields  messages sent
      west          1        1           4 s       0              4
      north         1        1          15 s       1              2
      east          1        0           0 s       0              3
      (all)         3        2          15 s       1              9
      Messages per trip: 3.0

      """
    expect_report(ring + "tokens with east not west\n", stdout, options: "--timeline")
  })
}
