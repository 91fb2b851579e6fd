// Comments, line endings and unusual characters in a layout.
import server/scenarios
import ../main { expect_mistake, expect_report, with_tool }

test "a route crosses the sections after one with # in its name" with scenarios {
  with_tool(() => {
    input = """
      sections X P#1
      route up from west over P#1 X
      route down from east over X
      train U on up at 0 for 60
      train D on down at 0 for 60
      """
    stdout = """
      RIVALS
      west and east share X
      The first of each pair starts with their tokens. A message takes 1 s.

      TRIPS
      U from west over X P#1: arrives 0, enters 0, clears 60 (no wait)
      D from east over X: arrives 0, enters 61, clears 121 (waits 61 s)
           0 to  1  east asks west for X
           1 to 60  west keeps X: in use by U
          60 to 61  west sends X

      TOTALS
      entrance  trips  delayed  longest wait  yields  messages sent
      west          1        0           0 s       0              2
      east          1        1          61 s       0              1
      (all)         2        1          61 s       0              3
      Messages per trip: 1.5

      """
    expect_report(input, stdout)
  })
}

test "sections whose names differ only after a # are different track" with scenarios {
  with_tool(() => {
    input = """
      sections Track#1 Track#2
      route up from west over Track#1
      route down from east over Track#2
      train U on up at 0 for 60
      train D on down at 0 for 60
      """
    stdout = """
      RIVALS
      No two entrances share a section.

      TRIPS
      U from west over Track#1: arrives 0, enters 0, clears 60 (no wait)
      D from east over Track#2: arrives 0, enters 0, clears 60 (no wait)

      TOTALS
      entrance  trips  delayed  longest wait  yields  messages sent
      west          1        0           0 s       0              0
      east          1        0           0 s       0              0
      (all)         2        0           0 s       0              0
      Messages per trip: 0.0

      """
    expect_report(input, stdout)
  })
}

test "every kind of name may have a #, with comments around it" with scenarios {
  with_tool(() => {
    input = """
      \u{feff}# A yard
      sections A#1 B# #2 C
      entrances gate#1 gate#2\t#gate#1
      route r#1 from gate#1 over A\u{200b}#1 B#\u{a0}#main
      route r#2 from gate#2 over B# \u{200b}#A#1
      #train T#0 on r#1 at 0 for 99
      train T#1 on r#1 at 0 for 10 #slow
      train T#2 on r#2 at 1 for 5
      """
    stdout = """
      RIVALS
      gate#1 and gate#2 share B#
      The first of each pair starts with their tokens. A message takes 1 s.

      TRIPS
      T#1 from gate#1 over A#1 B#: arrives 0, enters 0, clears 10 (no wait)
      T#2 from gate#2 over B#: arrives 1, enters 11, clears 16 (waits 10 s)
           1 to  2  gate#2 asks gate#1 for B#
           2 to 10  gate#1 keeps B#: in use by T#1
          10 to 11  gate#1 sends B#

      TOTALS
      entrance  trips  delayed  longest wait  yields  messages sent
      gate#1        1        0           0 s       0              2
      gate#2        1        1          10 s       0              1
      (all)         2        1          10 s       0              3
      Messages per trip: 1.5

      """
    expect_report(input, stdout)
  })
}

test "a file may mix its line endings, and its ways of typing an accent" with scenarios {
  with_tool(() => {
    input =
      "sections A B\r\nroute up from Ko\u{308}ln over A # main\rroute bay from Köln over B\u{2028}"
        + "route down from east over B\u{85}train Late on up at 9 for 2\u{2029}"
        + "train Z on bay at 0 for 4\ntrain A on up at 0 for 3\ntrain D on down at 1 for 2"
    stdout = """
      RIVALS
      Köln and east share B
      The first of each pair starts with their tokens. A message takes 1 s.

      TRIPS
      Z from Köln over B: arrives 0, enters 0, clears 4 (no wait)
      A from Köln over A: arrives 0, enters 4, clears 7 (waits 4 s)
          0 to 4  it queues behind Z
      D from east over B: arrives 1, enters 5, clears 7 (waits 4 s)
          1 to 2  east asks Köln for B
          2 to 4  Köln keeps B: in use by Z
          4 to 5  Köln sends B
      Late from Köln over A: arrives 9, enters 9, clears 11 (no wait)

      TOTALS
      entrance  trips  delayed  longest wait  yields  messages sent
      Köln          3        1           4 s       0              2
      east          1        1           4 s       0              1
      (all)         4        2           4 s       0              3
      Messages per trip: 0.8

      """
    expect_report(input, stdout)
  })
}

test "a vertical tab or a form feed ends a comment, so the next train runs" with scenarios {
  with_tool(() => {
    input = "sections A\nroute up from west over A\nroute down from east over A\n"
      + "train U on up at 0 for 5 # slow{each("\u{b}", "\u{c}")}train D on down at 0 for 5\n"
    stdout = """
      RIVALS
      west and east share A
      The first of each pair starts with their tokens. A message takes 1 s.

      TRIPS
      U from west over A: arrives 0, enters 0, clears 5 (no wait)
      D from east over A: arrives 0, enters 6, clears 11 (waits 6 s)
          0 to 1  east asks west for A
          1 to 5  west keeps A: in use by U
          5 to 6  west sends A

      TOTALS
      entrance  trips  delayed  longest wait  yields  messages sent
      west          1        0           0 s       0              2
      east          1        1           6 s       0              1
      (all)         2        1           6 s       0              3
      Messages per trip: 1.5

      """
    expect_report(input, stdout)
  })
}

test "a vertical tab or a form feed ends a line outside a comment too" with scenarios {
  with_tool(() => {
    input = "sections A\u{c}sections B # the bay\n\u{c}\n"
      + "route up from west over A B\u{b}route down from east over B\n"
      + "# Trains\u{c}train U on up at 0 for 10 5\u{c}train D on down at 2 for 5\n"
    stdout = """
      RIVALS
      west and east share B
      The first of each pair starts with their tokens. A message takes 1 s.

      TRIPS
      U from west over A B: arrives 0, enters 0, clears 15 (no wait)
          releases A at 10, B at 15
      D from east over B: arrives 2, enters 16, clears 21 (waits 14 s)
           2 to  3  east asks west for B
           3 to 15  west keeps B: in use by U
          15 to 16  west sends B

      TOTALS
      entrance  trips  delayed  longest wait  yields  messages sent
      west          1        0           0 s       0              2
      east          1        1          14 s       0              1
      (all)         2        1          14 s       0              3
      Messages per trip: 1.5

      """
    expect_report(input, stdout)
    expect_mistake(
      "sections A\nroute up from west over A\ntrain U on up\u{c}at 0 for 5\n",
      "line 3: expected `train NAME on ROUTE at SECOND for SECONDS...`",
    )
  })
}

test "a mistake's line number doesn't count vertical tabs or form feeds" with scenarios {
  with_tool(() => {
    expect_mistake(
      "sections A\n\u{c}\nroute up from west over A # main\u{b}train U on down at 0 for 5\n",
      "line 3: no earlier line has a route down",
    )
  })
}

test "a space in a number makes two times, even the narrow one that groups thousands"
    with scenarios {
  with_tool(() => {
    input = """
      sections A B
      route up from west over A B
      route down from east over A
      train U on up at 0 for 1\u{202f}200
      train D on down at 0 for 5
      """
    stdout = """
      RIVALS
      west and east share A
      The first of each pair starts with their tokens. A message takes 1 s.

      TRIPS
      U from west over A B: arrives 0, enters 0, clears 201 (no wait)
          releases A at 1, B at 201
      D from east over A: arrives 0, enters 2, clears 7 (waits 2 s)
          0 to 1  east asks west for A
          1 to 2  west sends A

      TOTALS
      entrance  trips  delayed  longest wait  yields  messages sent
      west          1        0           0 s       0              1
      east          1        1           2 s       0              1
      (all)         2        1           2 s       0              2
      Messages per trip: 1.0

      """
    expect_report(input, stdout)
  })
}

test "a blank that isn't a space neither joins two times nor makes a new entrance" with scenarios {
  with_tool(() => {
    expect_mistake(
      "sections A B\nroute up from west over A B\ntrain U on up at 0 for 10\u{3164}5\n",
      "line 3: there's a blank here that isn't a space",
    )
    expect_mistake(
      "sections A\nroute main from west over A\nroute bay from west\u{2800} over A\n"
        + "train U on main at 0 for 5\ntrain V on bay at 0 for 5\n",
      "line 3: there's a blank here that isn't a space",
    )
  })
}

test "direction marks are dropped, also in judging whether a # begins a word" with scenarios {
  with_tool(() => {
    input = """
      \u{200f}# A junction
      sections גשר\u{200f} B
      route up from west over גשר\u{200e} B \u{61c}#main\u{3164}line\u{2800}
      route down from east over \u{200f}גשר
      train U\u{200e}#1 on up at 0 for 1\u{200e}0
      train D on down at 1 for 5

      """
    stdout = """
      RIVALS
      west and east share גשר
      The first of each pair starts with their tokens. A message takes 1 s.

      TRIPS
      U#1 from west over גשר B: arrives 0, enters 0, clears 10 (no wait)
      D from east over גשר: arrives 1, enters 11, clears 16 (waits 10 s)
           1 to  2  east asks west for גשר
           2 to 10  west keeps גשר: in use by U#1
          10 to 11  west sends גשר

      TOTALS
      entrance  trips  delayed  longest wait  yields  messages sent
      west          1        0           0 s       0              2
      east          1        1          10 s       0              1
      (all)         2        1          10 s       0              3
      Messages per trip: 1.5

      """
    expect_report(input, stdout)
  })
}
