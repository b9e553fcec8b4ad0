// What declares an item, and when one is new progress.
import server/scenarios { start_command }
import /src/main { at_once, headline, playing, replayed, with_bot }

with scenarios

test "--progress replaces the default pattern, and may be given twice" {
  with_bot(playing(List.filled_by(60, at => "PROGRESS: gem {at}")), () => {
    expect headline("--strip numbers") == "no report"
    expect headline(`--strip numbers --progress coin{coin}`).starts_with("circles: exact loop")
    expect headline(`--strip numbers --progress coin{coin} --progress gem{gem}`) == "no report"
    expect headline(`--strip numbers --progress gem{gem} --progress coin{coin}`) == "no report"
  })
}

test "a line that's printed just as a pattern says is progress" {
  before = each("", "Got ", " Got\t", "é")
  after = each(".", ". ", " ", "\t", " points  ", "é")
  with_bot(playing(List.filled_by(5, at => "{before}{at}{after}")), () => {
    expect headline("{at_once} --strip numbers --progress '{before}\{gem}{after}'") == "no report"
  })
}

test "a bot that says it's stuck has made no progress" {
  lines = [17, 18, 19].flat_map(turns => {
    said: List<Text> = ["Hall", "NO PROGRESS: {turns} turns", "bot no_PROGRESS: {turns + 23} rooms"]
    said
  })

  result = replayed("--strip numbers", lines)
  expect result.exit_code == 124 and result.stderr.contains("It never declared any progress.")
}

test "a word that ends in 'no' denies nothing, and --progress matches anywhere" {
  keys = List.filled_by(6, at => "piano PROGRESS: key {at + 1}")
  laps = List.filled_by(4, at => "Hall\nAttic\nNO PROGRESS: {at + 17} turns")
  expect replayed("--strip numbers", keys).exit_code == 0
  expect replayed(`--strip numbers --progress 'PROGRESS: {item}'`, laps).exit_code == 0
}

test "a numbered item is new even when numbers are stripped, and a regained one isn't" {
  (level_count, expected) = each((99, 0), (3, 124))
  with_bot(playing(List.filled_by(60, at => "level={at % level_count}")), () => {
    process = start_command(`--strip numbers --progress level={level} bot`)
    expect process.wait_for_exit(25h) == expected
  })
}

test "each round or step is new progress" {
  rounds = List.filled_by(6, at => "PROGRESS: round {at + 1}")
  steps = List.filled_by(6, at => "PROGRESS: step {at + 1}/10 [20:33:0{at + 1}]")
  expect replayed("", rounds + steps).exit_code == 0
}

test "a round that's regained buys no time" {
  result = replayed("", List.filled_by(5, at => "PROGRESS: round {at % 2 + 1}"))
  expect result.exit_code == 124 and result.stderr.contains(`item "round 2", at line 2.`)
}

test "a counter beside an item's name isn't progress" {
  (options, lines) = each(
    ("", List.filled_by(5, at => "PROGRESS: lamp (turn {at + 1})")),
    (`--progress 'Score: {score}'`, List.filled_by(5, at => "Score: 10  Moves: {at + 57}")),
  )
  result = replayed(options, lines)
  expect result.exit_code == 124 and result.stderr.contains("(lines 2 to 4)")
}

test "a new item on a skipped line resets the allowance, and a regained one doesn't" {
  output = "room=Hall\nroom=Hall\nPROGRESS: rope\nroom=Hall\nroom=Hall\nlog: PROGRESS: lamp\n"
    + "room=Hall\nlog: PROGRESS: rope\nroom=Hall\nPROGRESS: lamp\nroom=Hall"
  result = replayed(`--state room={room} --ignore log:`, [output])
  expect result.exit_code == 124
  expect result.stderr.contains("""
    repeated 3 times (lines 7 to 11)
    Skipped in that span: 2 lines.
    Its last new progress was item "lamp", at line 6.
    """)
}
