// Which numbers tell two lines apart.
import server/scenarios { start_command }
import /src/main { headline, playing, replayed, with_bot, words }

with scenarios

test "numbered rooms are different, unless the user says otherwise" {
  with_bot(playing(List.filled_by(60, at => "Room {at}")), () => {
    expect start_command("bot").wait_for_exit(1h) is none
    expect start_command("--counter room bot").wait_for_exit(1h) == 124
    expect start_command("--strip numbers bot").wait_for_exit(1h) == 124
  })
}

test "--strip times ignores the clock, but not a counter" {
  with_bot(playing(List.filled_by(60, at => "03:00:{at.zero_pad(2)} turn {at % 2}")), () => {
    expect headline("--patience 0s")
      == "circles: exact loop of 1 line, repeated 20 times (lines 1 to 20)"
    expect headline("--patience 0s --strip times")
      == "circles: exact loop of 2 lines, repeated 20 times (lines 1 to 40)"
  })
}

test "--strip times finds a loop in a counter that goes round" {
  result = replayed("--strip times", List.filled_by(6, at => "03:00:0{at} turn {at % 2}"))
  expect result.exit_code == 124
  expect result.stderr.contains("exact loop of 2 lines, repeated 3 times (lines 1 to 6)")
}

test "colors, times and a --counter are stripped together" {
  moves =
    List.filled_by(3, at => "\u{1b}[3{at + 1}m[20:33:0{at + 1}] Zug {at + 8}: Hall\u{1b}[0m\r")
  result = replayed("--counter Zug", ["Gate\r\n\r", moves.join("\n")])
  expect result.exit_code == 124
  expect result.stderr.contains("""
    exact loop of 1 line, repeated 3 times (lines 3 to 5)
    It never declared any progress.

    How it got there:
           1  Gate
           3  (the repetition begins)

    The loop:
              [<time>] Zug <n>: Hall
    """)
}

test "with --strip numbers, signs don't hide a loop" {
  rooms = words("Hall Cave")
  rewards = words("-0.31 0.12 0.40 -0.07 +0.05 -1")
  lines = List.filled_by(6, at => "{rooms[at % 2]} reward={rewards[at]}")
  result = replayed("--strip numbers", lines)
  expect result.exit_code == 124
  expect result.stderr.contains("""
    exact loop of 2 lines, repeated 3 times (lines 1 to 6)
    It never declared any progress.

    How it got there:
           1  (the repetition begins)

    The loop:
              Hall reward=<n>
              Cave reward=<n>
    """)
}

test "a hyphen after a letter isn't a sign" {
  output = "-1 wing A-1\n2 wing A2\n3 wing A-3\n-4 wing A4\n+5 wing A-5\n6 wing A6"
  result = replayed("--strip numbers", [output])
  expect result.exit_code == 124
  expect result.stderr.contains("exact loop of 2 lines, repeated 3 times (lines 1 to 6)")
}

test "--strip times leaves the counter in an item's name too" {
  with_bot(playing(List.filled_by(60, at => "PROGRESS: picture frame {at}")), () => {
    expect headline("--patience 0s")
      == "circles: exact loop of 1 line, repeated 20 times (lines 2 to 21)"
    expect headline("--patience 0s --strip times") == "no report"
  })
}

test "items and states keep their signs" {
  output = "PROGRESS: floor 1\nPROGRESS: floor -1" + "\nx=1 Hall\nx=-1 Hall".repeat(3)
  result = replayed(`--strip numbers --state 'x={x} '`, [output])
  expect result.exit_code == 124
  expect result.stderr.contains("""
    exact loop of 2 lines, repeated 3 times (lines 3 to 8)
    Its last new progress was item "floor -1", at line 2.
    """)
}
