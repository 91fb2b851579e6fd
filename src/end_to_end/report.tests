// Each part of the report: the rivals, the timeline, the trips and the totals.
import server/scenarios { CommandResult, run_command, write_file }
import ../main { crossing, expect_report, triangle, with_tool }

test "the report begins with the rivals" with scenarios {
  with_tool(() => {
    expect run_command("crossing").stdout.starts_with("""
      RIVALS
      west and north share B
      The first of each pair starts with their tokens. A message takes 1 s.
      """)
    expect run_command("", input: "").stdout
      .starts_with("RIVALS\nNo two entrances share a section.\n")
  })
}

test "the timeline has every movement and message, and is shown only on request" with scenarios {
  with_tool(() => {
    expect not run_command("crossing").stdout.contains("TIMELINE")
    expect run_command("crossing --timeline").stdout.contains("""
      TIMELINE
       0  west: T1 is at the signal
       0  west: T1 enters A B
       1  north: T2 is at the signal
       1  north: to west: asks for B, asks for precedence
       2  west: to north: passes precedence
       2  west: keeps B from north: in use by T1
      10  west: T1 clears
      10  west: to north: gives B
      11  north: T2 enters B C
      11  north: spends its precedence tokens
      16  north: T2 clears

      TRIPS
      """)
    expect run_command("--timeline", input: triangle).stdout.contains(
      " 1  north: to east: yields C, asks for C, passes precedence, asks for precedence\n"
    )
    expect run_command("--timeline", input: triangle).stdout
      .contains(" 2  east: keeps C from north: needed for E1, which has precedence\n")
  })
}

test "the timeline shows an entrance making its precedence tokens fresh" with scenarios {
  with_tool(() => {
    input = """
      sections A B
      route up from west over A
      route down from east over A B
      route bay from yard over B
      train T1 on up at 0 for 3
      train T2 on down at 0 for 5
      """
    stdout = """
      RIVALS
      west and east share A
      east and yard share B
      The first of each pair starts with their tokens. A message takes 1 s.

      TIMELINE
      0  west: T1 is at the signal
      0  west: T1 enters A
      0  east: T2 is at the signal
      0  east: to west: asks for A, asks for precedence
      1  west: to east: passes precedence
      1  west: keeps A from east: in use by T1
      2  east: has all its precedence tokens, and makes them fresh
      3  west: T1 clears
      3  west: to east: gives A
      4  east: T2 enters A B
      4  east: spends its precedence tokens
      9  east: T2 clears

      TRIPS
      T1 from west over A: arrives 0, enters 0, clears 3 (no wait)
      T2 from east over A B: arrives 0, enters 4, clears 9 (waits 4 s)
          0 to 1  east asks west for A
          1 to 3  west keeps A: in use by T1
          3 to 4  west sends A

      TOTALS
      entrance  trips  delayed  longest wait  yields  messages sent
      west          1        0           0 s       0              2
      east          1        1           4 s       0              1
      yard          0        0           0 s       0              0
      (all)         2        1           4 s       0              3
      Messages per trip: 1.5

      """
    write_file("layouts/bay.txt", input)
    expect run_command("layouts/bay.txt --timeline --threads 2")
      == CommandResult { exit_code: 0, stdout }
  })
}

test "a train waits for one that crosses its route" with scenarios {
  with_tool(() => {
    report = run_command("crossing").stdout
    expect report.contains("T1 from west over A B: arrives 0, enters 0, clears 10 (no wait)\n")
    expect report.contains("T2 from north over B C: arrives 1, enters 11, clears 16 (waits 10 s)\n")
    expect run_command("crossing --threads 1").stdout == report
    expect run_command("crossing --threads 0").exit_code == 2
  })
}

test "every kind of wait is explained" with scenarios {
  with_tool(() => {
    expect run_command("", input: triangle).stdout.contains("""
      W2 from west over A B: arrives 5, enters 48, clears 68 (waits 43 s)
           5 to 20  it queues behind W1
          20 to 21  west lacks precedence, so it yields B to north and asks again
          20 to 21  west lacks precedence, so it yields A to east and asks again
          21 to 32  north keeps B: needed for N1, which has precedence
          21 to 31  east keeps A: in use by E1
          31 to 32  east sends A
          32 to 47  north keeps B: in use by N1
          47 to 48  north sends B
      E2 from east over C: arrives 60, enters 62, clears 67 (waits 2 s)
          60 to 61  east asks north for C
          61 to 62  north sends C
      """)
  })
}

// East, for one, sends each rival a message at 0 (a request), at 21 (its spent precedence token),
// at 31 (a section's token) and at 60 (a request).
test "the report ends with each entrance's counts" with scenarios {
  with_tool(() => {
    expect run_command("", input: triangle).stdout.ends_with("""
      TOTALS
      entrance  trips  delayed  longest wait  yields  messages sent
      west          2        1          43 s       2              5
      north         1        1          32 s       1              5
      east          2        2          21 s       0              8
      (all)         5        4          43 s       3             18
      Messages per trip: 3.6

      """)
  })
}

test "3 messages for 20 trips is 0.2 per trip" with scenarios {
  with_tool(() => {
    var input = copy crossing, unhindered = ""
    for number in 3..=20 {
      at = 10 * number
      input.add("train T{number} on southbound at {at} for 5\n")
      unhindered.add(
        "T{number} from north over B C: arrives {at}, enters {at}, clears {at + 5} (no wait)\n"
      )
    }

    stdout = """
      RIVALS
      west and north share B
      The first of each pair starts with their tokens. A message takes 1 s.

      TRIPS
      T1 from west over A B: arrives 0, enters 0, clears 10 (no wait)
      T2 from north over B C: arrives 1, enters 11, clears 16 (waits 10 s)
           1 to  2  north asks west for B
           2 to 10  west keeps B: in use by T1
          10 to 11  west sends B
      {unhindered}
      TOTALS
      entrance  trips  delayed  longest wait  yields  messages sent
      west          1        0           0 s       0              2
      north        19        1          10 s       0              1
      (all)        20        1          10 s       0              3
      Messages per trip: 0.2

      """
    expect_report(input, stdout)
  })
}

test "with no trains, there's no timeline and no messages per trip" with scenarios {
  with_tool(() => {
    input = """
      sections A B
      route up from west over A B
      route down from east over B A
      delay 3
      """
    stdout = """
      RIVALS
      west and east share A B
      The first of each pair starts with their tokens. A message takes 3 s.

      TRIPS
      There are no trains.

      TOTALS
      entrance  trips  delayed  longest wait  yields  messages sent
      west          0        0           0 s       0              0
      east          0        0           0 s       0              0
      (all)         0        0           0 s       0              0

      """
    expect_report(input, stdout, options: "--timeline")
  })
}

test "a run can go on past the largest time that a layout may give" with scenarios {
  with_tool(() => {
    input = """
      sections A
      route up from west over A
      route down from east over A
      delay 1000000000
      train U on up at 1000000000 for 1000000000
      train D on down at 1000000000 for 1000000000
      """
    stdout = """
      RIVALS
      west and east share A
      The first of each pair starts with their tokens. A message takes 1000000000 s.

      TRIPS
      U from west over A: arrives 1000000000, enters 1000000000, clears 2000000000 (no wait)
      D from east over A: arrives 1000000000, enters 3000000000, clears 4000000000 (waits 2000000000 s)
          1000000000 to 2000000000  east asks west for A
          2000000000 to 3000000000  west sends A

      TOTALS
      entrance  trips  delayed  longest wait  yields  messages sent
      west          1        0           0 s       0              1
      east          1        1  2000000000 s       0              1
      (all)         2        1  2000000000 s       0              2
      Messages per trip: 1.0

      """
    expect_report(input, stdout)
  })
}
