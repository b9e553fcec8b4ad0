// Which lines are compared, and by what: --ignore, --state and --state-gap.
import server/scenarios
import /src/main { headline, playing, replayed, with_bot, words }

with scenarios

test "ignored lines don't hide a loop" {
  output = "Hall\nAttic\nstats: 1 nodes\nHall\n\nstats: 2 nodes\nAttic\nHall\nAttic"
  expect replayed("", [output]).exit_code == 0
  result = replayed("--ignore stats:", [output])
  expect result.exit_code == 124
  expect result.stderr.contains("""
    exact loop of 2 lines, repeated 3 times (lines 1 to 9)
    Skipped in that span: 2 lines.
    It never declared any progress.
    """)
}

test "an ignored spinner isn't a loop, even in color" {
  word = each("thinking", "\u{1b}[1mthink\u{1b}[ming")
  lines: List<Text> = ["Hall", "{word} |\r{word} /\r".repeat(6), "Attic"]
  expect replayed("--ignore thinking --wander 3", lines).exit_code == 0
}

test "patience runs on through ignored lines, but no verdict comes with one" {
  (last, expected) = each(
    ("Attic", "no report"),
    ("Hall", "circles: exact loop of 1 line, repeated 4 times (lines 1 to 44)"),
  )
  with_bot(playing(words("Hall Hall Hall {"thinking ".repeat(40)} {last}")), () => {
    expect headline("--repeats 3 --ignore thinking") == expected
  })
}

test "a line is compared by its values alone" {
  lines = List.filled_by(4, at => "[{at + 1}/90] HP {max(4 - at, 3)} in the Hall.")
  result = replayed(`--state 'in the {room}.' --state 'HP {hp} '`, lines)
  expect result.exit_code == 124
  expect result.stderr.contains(
    "2  (the repetition begins)\n\nThe loop:\n          room=Hall, hp=3\n"
  )
}

test "a state keeps a place that reads as a counter" {
  lines = List.filled_by(6, at => "move {at + 1}, 4")
  expect replayed("", lines).exit_code == 124
  expect replayed(`--state 'move {place}'`, lines).exit_code == 0
}

test "wandering and the memory count compared lines only" {
  lines = words("room=A room=B Wind. Rain. Fog. room=A Snow. room=A room=B Hail. Sun. room=A")
  result = replayed(`--state room={room} --wander 4 --memory 3`, lines)
  expect result.exit_code == 123
  expect result.stderr.contains("""
    wandering among 2 familiar states (lines 6 to 12)
    Skipped in that span: 3 lines.
    """)
  expect result.stderr.contains("3x  room=A\n      1x  room=B\n")
}

test "past the gap, lines are compared whole until one has a value" {
  output = "No way.\n".repeat(4)
    + "room=Hall\nNo way.\nstats: 1 nodes\nNo way.\nNo way.\nstats: 2 nodes\nNo way.\nNo way."
  result = replayed(`--state room={room} --state-gap 2 --ignore stats:`, [output])
  expect result.exit_code == 124
  expect result.stderr.contains("""
    exact loop of 1 line, repeated 3 times (lines 9 to 12)
    Skipped in that span: 1 line.
    """)
}

test "a mistyped pattern only puts off the verdict by the gap, which progress doesn't restart" {
  (option, span) =
    each(("", "201 to 203"), ("--state-gap 5", "6 to 8"), ("--state-gap 0", "3 to 5"))
  result =
    replayed("--state rom=\{room} {option}", words("Gate PROGRESS:lamp" + " Hall".repeat(201)))
  expect result.exit_code == 124 and result.stderr.contains("(lines {span})\nIts last")
}
