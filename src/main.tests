// These tests run the real main on a simulated machine, with a scripted bot.
import exec { Script, ScriptStep }
import unix
import server/scenarios { CommandResult, run_command, start_command }

with scenarios

const this_program = "/proc/self/exe"
const as_leader = "CIRCLES_IS_LEADER=1"

// The simulated machine has no job control, so the script plays the leader too. test/ has real
// ones.
fn with_bot(script: Script, scene: fn()) {
  ready: List<ScriptStep> = [:stderr("\n")]
  scenarios.run(main, autostart: false, () => {
    Exec.only_scripts = true
    Exec.register(this_program, Script { ..script, steps: ready + script.steps })
    Exec.register("bot", script)
    scene()
  })
}

test "a bot's arguments, output and exit code pass through" {
  with_bot(Script { steps: [:stdout("Hall\n"), :sleep(1h), :stdout("Bye")], code: 3 }, () => {
    expect run_command("bot --grace x") == CommandResult { exit_code: 3, stdout: "Hall\nBye" }
    expect Exec.calls.last() == [this_program, "bot", "--grace", "x"]
  })
}

test "a bot that can't be started is reported" {
  with_bot(Script { runnable: false }, () => {
    expect run_command("{as_leader} bot --grace x")
      == CommandResult { exit_code: 126, stderr: "circles: bot isn't a program\n" }
    expect Exec.calls.last() == ["bot", "--grace", "x"]
    expect run_command("{as_leader} bat") == CommandResult {
      exit_code: 127,
      stderr: "circles: can't run bat: no such file or folder\n",
    }
  })
}

test "a signal stops the bot with no request to save, by force if need be" {
  is_stubborn = each(false, true)
  (signal, exit_code) = each((unix.SignalKind.int, 130), (:term, 143), (:hup, 129))
  with_bot(Script { steps: [:sleep(24h)], ignores_signals: is_stubborn }, () => {
    process = start_command("bot")
    expect process.wait_for_exit(1m) is none
    process.signal(signal)
    expect process.wait_for_exit(1m) == exit_code
    expect Exec.stdin_of(0) == ""
    expect Exec.signals.first() == :term and Exec.signals.has(:kill) == is_stubborn
  })
}

test "the bot is stopped once nobody reads its output" {
  with_bot(Script { steps: [:sleep(1s), :stdout("Hall\n"), :sleep(24h)] }, () => {
    process = start_command("bot")
    process.close_output()
    expect process.wait_for_exit(1m) == 141
    expect Exec.signals == [:term]
  })
}

// A bot that prints one of these lines each second, and then falls silent for a day.
fn playing(lines: [Text]) -> Script {
  var steps = List<ScriptStep>()
  for line in lines { steps += [:stdout("{line}\n"), :sleep(1s)] }
  Script { steps: steps + [:sleep(24h)] }
}

fn stamped(lines: [Text]) -> List<Text> {
  List.filled_by(lines.size, at => "[03:00:{at.zero_pad(2)}] turn {at + 1}: {lines[at]}")
}

fn words(text: Str) -> List<Text> { text.words().map(word => copy word) }

test "an exact loop is shown with its way in" {
  rooms = words("Gate PROGRESS:lamp Cellar Stairs" + " Hall Attic".repeat(9))
  with_bot(playing(stamped(rooms)), () => {
    result = run_command("--repeats 3 --patience 2s --context 2 bot")
    expect result.exit_code == 124
    expect result.stderr == """

      circles: exact loop of 2 lines, repeated 4 times (lines 5 to 12)
      Its last new progress was item "lamp", at line 2.

      How it got there:
             3  [03:00:02] turn 3: Cellar
             4  [03:00:03] turn 4: Stairs
             5  (the repetition begins)

      The loop:
                [<time>] turn <n>: Hall
                [<time>] turn <n>: Attic

      The bot was asked to save. To check that it does, use --saved. It was stopped.

      """
  })
}

test "a report's line numbers are those of a log, wherever the chunks end" {
  output =
    "Gate\r\n\r\nPROGRESS: lamp\n\u{1b}[m\nwait\rStairs\n\n" + "\u{1b}[31mHall\n \n".repeat(3)
  chunks = output.bytes.chunks(each(1, 2, 3, 7, 1000))
  var steps = List<ScriptStep>()
  for chunk in chunks { steps += [:stdout(chunk.utf8_lossy()), :sleep(1ms)] }
  with_bot(Script { steps: steps + [:sleep(24h)] }, () => {
    expect run_command("--repeats 3 --patience 0s bot").stderr.starts_with("""

      circles: exact loop of 1 line, repeated 3 times (lines 7 to 11)
      Its last new progress was item "lamp", at line 3.

      How it got there:
             1  Gate
             3  PROGRESS: lamp
             5  wait
             5  Stairs
             7  (the repetition begins)
      """)
  })
}

test "wandering is shown with its most visited states" {
  with_bot(playing(words("a b c d e f g h i j k l l k j i h g f e d c b a c")), () => {
    result = run_command("--wander 13 --patience 0s --context 1 bot")
    expect result.exit_code == 123
    expect result.stderr == """

      circles: wandering among 12 familiar states (lines 13 to 25)
      It never declared any progress.

      How it got there:
            12  l
            13  (the repetition begins)

      Visits to each:
            2x  c
            1x  l
            1x  k
            1x  j
            1x  i
            1x  h
            1x  g
            1x  f
            1x  e
            1x  d
                (and 2 more)

      The bot was asked to save. To check that it does, use --saved. It was stopped.

      """
  })
}

test "silence isn't a loop, even after a burst that used up the allowance" {
  before = each("", "Hall\n".repeat(50), "\n".repeat(50))
  with_bot(Script { steps: [:stdout(before), :sleep(10m), :stdout("\n"), :sleep(10m)] }, () => {
    expect start_command("bot").wait_for_exit(1h) == 0
    expect Exec.signals.is_empty()
  })
}

test "blank lines and colors are silence, however many there are" {
  quiet = each("\n", " \t\r\n", "\u{1b}[1;31m \u{1b}[m\n", "\u{1b}[31m", "\u{1b}[m\u{f}\n")
  with_bot(Script { steps: [:stdout("Hall\n"), :stdout(quiet.repeat(40_000)), :sleep(1m)] }, () => {
    expect start_command("{at_once} --wander 1 bot").wait_for_exit(1h) == 0
  })
}

test "numbered rooms are different, unless the user says otherwise" {
  with_bot(playing(List.filled_by(60, at => "Room {at}")), () => {
    expect start_command("bot").wait_for_exit(1h) is none
    expect start_command("--counter room bot").wait_for_exit(1h) == 124
    expect start_command("--strip numbers bot").wait_for_exit(1h) == 124
  })
}

// Runs the bot until it's stopped or ends, and returns the first line of the report.
fn headline(options: Str) -> Text {
  process = start_command("{options} bot")
  expect process.wait_for_exit(25h) is not none
  process.stderr().trim().lines().first() else "no report"
}

test "--strip times ignores the clock, but not a counter" {
  with_bot(playing(List.filled_by(60, at => "03:00:{at.zero_pad(2)} turn {at % 2}")), () => {
    expect headline("--patience 0s")
      == "circles: exact loop of 1 line, repeated 20 times (lines 1 to 20)"
    expect headline("--patience 0s --strip times")
      == "circles: exact loop of 2 lines, repeated 20 times (lines 1 to 40)"
  })
}

test "--strip times leaves the counter in an item's name too" {
  with_bot(playing(List.filled_by(60, at => "PROGRESS: picture frame {at}")), () => {
    expect headline("--patience 0s")
      == "circles: exact loop of 1 line, repeated 20 times (lines 2 to 21)"
    expect headline("--patience 0s --strip times") == "no report"
  })
}

test "--longest-loop is the most lines in an exact loop, and a longer one is wandering" {
  with_bot(playing(words("Hall Attic Cellar Stairs ".repeat(9))), () => {
    allowances = "--repeats 3 --wander 15 --patience 0s"
    expect headline("{allowances} --longest-loop 4")
      == "circles: exact loop of 4 lines, repeated 3 times (lines 1 to 12)"
    expect headline("{allowances} --longest-loop 3")
      == "circles: wandering among 4 familiar states (lines 5 to 19)"
  })
}

test "--memory is how far back a familiar line may be, and doesn't limit an exact loop" {
  with_bot(playing(words("Hall Attic Cellar Stairs ".repeat(9))), () => {
    allowances = "--repeats 3 --wander 15 --patience 0s"
    expect headline("{allowances} --longest-loop 2 --memory 4")
      == "circles: wandering among 4 familiar states (lines 5 to 19)"
    expect headline("{allowances} --longest-loop 2 --memory 3") == "no report"
    expect headline("{allowances} --memory 3")
      == "circles: exact loop of 4 lines, repeated 3 times (lines 1 to 12)"
  })
}

test "patience runs on through a silence, and a regained item doesn't restart it" {
  (pause, expected) = each(
    (29s, "no report"),
    (31s, "circles: exact loop of 1 line, repeated 22 times (lines 2 to 23)"),
  )
  line = "PROGRESS: lamp\n"
  steps: List<ScriptStep> = [
    :stdout(line.repeat(21)),
    :sleep(20s),
    :stdout(line),
    :sleep(pause - 20s),
    :stdout(line),
  ]
  with_bot(Script { steps }, () => { expect headline("") == expected })
}

type Seconds = Int where 0 <= it <= 40
type Stretches = List<(Seconds, Seconds)> where it.size <= 3

test "silence uses up patience in full, and each suspension about a second of it" (
  stretches: Stretches,
  has_enough: Bool,
) {
  // In each stretch, circles is suspended and then runs for at least a second.
  length = 2 + stretches.sum(((suspended, running)) => suspended + running + 1)
  counted = 2 + stretches.sum(((suspended, running)) => min(suspended, 1) + running + 1)
  patience = if has_enough { counted + 1 } else { counted - 1 }
  steps: List<ScriptStep> = [:stdout("Hall\nHall\n"), :sleep(1s * length), :stdout("Hall\n")]
  with_bot(Script { steps }, () => {
    process = start_command("--repeats 2 --patience {patience}s bot")
    scenarios.wait(1s)
    for (suspended, running) in stretches {
      process.signal(:stop)
      scenarios.wait(1s * suspended)
      process.signal(:cont)
      scenarios.wait(1s * (running + 1))
    }

    expect process.wait_for_exit(1m) == if has_enough { 0 } else { 124 }
  })
}

test "--progress replaces the default pattern, and may be given twice" {
  with_bot(playing(List.filled_by(60, at => "PROGRESS: gem {at}")), () => {
    expect headline("--strip numbers") == "no report"
    expect headline(`--strip numbers --progress coin{coin}`).starts_with("circles: exact loop")
    expect headline(`--strip numbers --progress coin{coin} --progress gem{gem}`) == "no report"
    expect headline(`--strip numbers --progress gem{gem} --progress coin{coin}`) == "no report"
  })
}

test "a line that's printed just as a pattern says is progress" {
  before = each("", "Got ", " Got\t", "é")
  after = each(".", ". ", " ", "\t", " points  ", "é")
  with_bot(playing(List.filled_by(5, at => "{before}{at}{after}")), () => {
    expect headline("{at_once} --strip numbers --progress '{before}\{gem}{after}'") == "no report"
  })
}

test "a numbered item is new even when numbers are stripped, and a regained one isn't" {
  (level_count, expected) = each((99, 0), (3, 124))
  with_bot(playing(List.filled_by(60, at => "level={at % level_count}")), () => {
    process = start_command(`--strip numbers --progress level={level} bot`)
    expect process.wait_for_exit(25h) == expected
  })
}

// Returns the result for a bot that prints these lines at once, and then exits.
fn replayed(options: Str, lines: [Text], repeats: Int = 3) -> CommandResult {
  output = lines.join("\n") + "\n"
  var result = CommandResult {}
  with_bot(Script { steps: [:stdout(output)] }, () => {
    result = run_command("--repeats {repeats} --patience 0s {options} bot")
  })

  expect result.stdout == output
  result
}

test "each round or step is new progress" {
  rounds = List.filled_by(6, at => "PROGRESS: round {at + 1}")
  steps = List.filled_by(6, at => "PROGRESS: step {at + 1}/10 [20:33:0{at + 1}]")
  expect replayed("", rounds + steps).exit_code == 0
}

test "a round that's regained buys no time" {
  result = replayed("", List.filled_by(5, at => "PROGRESS: round {at % 2 + 1}"))
  expect result.exit_code == 124 and result.stderr.contains(`item "round 2", at line 2.`)
}

test "a counter beside an item's name isn't progress" {
  (options, lines) = each(
    ("", List.filled_by(5, at => "PROGRESS: lamp (turn {at + 1})")),
    (`--progress 'Score: {score}'`, List.filled_by(5, at => "Score: 10  Moves: {at + 57}")),
  )
  result = replayed(options, lines)
  expect result.exit_code == 124 and result.stderr.contains("(lines 2 to 4)")
}

test "a bot that says it's stuck has made no progress" {
  lines = [17, 18, 19].flat_map(turns => {
    said: List<Text> = ["Hall", "NO PROGRESS: {turns} turns", "bot no_PROGRESS: {turns + 23} rooms"]
    said
  })

  result = replayed("--strip numbers", lines)
  expect result.exit_code == 124 and result.stderr.contains("It never declared any progress.")
}

test "a word that ends in 'no' denies nothing, and --progress matches anywhere" {
  keys = List.filled_by(6, at => "piano PROGRESS: key {at + 1}")
  laps = List.filled_by(4, at => "Hall\nAttic\nNO PROGRESS: {at + 17} turns")
  expect replayed("--strip numbers", keys).exit_code == 0
  expect replayed(`--strip numbers --progress 'PROGRESS: {item}'`, laps).exit_code == 0
}

test "with --strip numbers, signs don't hide a loop" {
  rooms = words("Hall Cave")
  rewards = words("-0.31 0.12 0.40 -0.07 +0.05 -1")
  lines = List.filled_by(6, at => "{rooms[at % 2]} reward={rewards[at]}")
  result = replayed("--strip numbers", lines)
  expect result.exit_code == 124
  expect result.stderr.contains("""
    exact loop of 2 lines, repeated 3 times (lines 1 to 6)
    It never declared any progress.

    How it got there:
           1  (the repetition begins)

    The loop:
              Hall reward=<n>
              Cave reward=<n>
    """)
}

test "a hyphen after a letter isn't a sign" {
  output = "-1 wing A-1\n2 wing A2\n3 wing A-3\n-4 wing A4\n+5 wing A-5\n6 wing A6"
  result = replayed("--strip numbers", [output])
  expect result.exit_code == 124
  expect result.stderr.contains("exact loop of 2 lines, repeated 3 times (lines 1 to 6)")
}

test "items and states keep their signs" {
  output = "PROGRESS: floor 1\nPROGRESS: floor -1" + "\nx=1 Hall\nx=-1 Hall".repeat(3)
  result = replayed(`--strip numbers --state 'x={x} '`, [output])
  expect result.exit_code == 124
  expect result.stderr.contains("""
    exact loop of 2 lines, repeated 3 times (lines 3 to 8)
    Its last new progress was item "floor -1", at line 2.
    """)
}

test "ignored lines don't hide a loop" {
  output = "Hall\nAttic\nstats: 1 nodes\nHall\n\nstats: 2 nodes\nAttic\nHall\nAttic"
  expect replayed("", [output]).exit_code == 0
  result = replayed("--ignore stats:", [output])
  expect result.exit_code == 124
  expect result.stderr.contains("""
    exact loop of 2 lines, repeated 3 times (lines 1 to 9)
    Skipped in that span: 2 lines.
    It never declared any progress.
    """)
}

test "each redraw in the span counts as skipped, and no blank line or line outside it does" {
  (inside, remark) = each(
    (" ", ""),
    ("wait", "Skipped in that span: 1 line.\n"),
    ("wait |\rwait /\r\rwait -\r", "Skipped in that span: 3 lines.\n"),
  )
  result = replayed("--ignore wait", ["wait", "Hall", inside, "Hall", "Hall", "wait"])
  expect result.stderr.contains("(lines 2 to 5)\n{remark}It never")
}

test "an ignored spinner isn't a loop, even in color" {
  word = each("thinking", "\u{1b}[1mthink\u{1b}[ming")
  lines: List<Text> = ["Hall", "{word} |\r{word} /\r".repeat(6), "Attic"]
  expect replayed("--ignore thinking --wander 3", lines).exit_code == 0
}

test "patience runs on through ignored lines, but no verdict comes with one" {
  (last, expected) = each(
    ("Attic", "no report"),
    ("Hall", "circles: exact loop of 1 line, repeated 4 times (lines 1 to 44)"),
  )
  with_bot(playing(words("Hall Hall Hall {"thinking ".repeat(40)} {last}")), () => {
    expect headline("--repeats 3 --ignore thinking") == expected
  })
}

test "a line is compared by its values alone" {
  lines = List.filled_by(4, at => "[{at + 1}/90] HP {max(4 - at, 3)} in the Hall.")
  result = replayed(`--state 'in the {room}.' --state 'HP {hp} '`, lines)
  expect result.exit_code == 124
  expect result.stderr.contains(
    "2  (the repetition begins)\n\nThe loop:\n          room=Hall, hp=3\n"
  )
}

test "a state keeps a place that reads as a counter" {
  lines = List.filled_by(6, at => "move {at + 1}, 4")
  expect replayed("", lines).exit_code == 124
  expect replayed(`--state 'move {place}'`, lines).exit_code == 0
}

test "a new item on a skipped line resets the allowance, and a regained one doesn't" {
  output = "room=Hall\nroom=Hall\nPROGRESS: rope\nroom=Hall\nroom=Hall\nlog: PROGRESS: lamp\n"
    + "room=Hall\nlog: PROGRESS: rope\nroom=Hall\nPROGRESS: lamp\nroom=Hall"
  result = replayed(`--state room={room} --ignore log:`, [output])
  expect result.exit_code == 124
  expect result.stderr.contains("""
    repeated 3 times (lines 7 to 11)
    Skipped in that span: 2 lines.
    Its last new progress was item "lamp", at line 6.
    """)
}

test "past the gap, lines are compared whole until one has a value" {
  output = "No way.\n".repeat(4)
    + "room=Hall\nNo way.\nstats: 1 nodes\nNo way.\nNo way.\nstats: 2 nodes\nNo way.\nNo way."
  result = replayed(`--state room={room} --state-gap 2 --ignore stats:`, [output])
  expect result.exit_code == 124
  expect result.stderr.contains("""
    exact loop of 1 line, repeated 3 times (lines 9 to 12)
    Skipped in that span: 1 line.
    """)
}

test "a mistyped pattern only puts off the verdict by the gap, which progress doesn't restart" {
  (option, span) =
    each(("", "201 to 203"), ("--state-gap 5", "6 to 8"), ("--state-gap 0", "3 to 5"))
  result =
    replayed("--state rom=\{room} {option}", words("Gate PROGRESS:lamp" + " Hall".repeat(201)))
  expect result.exit_code == 124 and result.stderr.contains("(lines {span})\nIts last")
}

test "wandering and the memory count compared lines only" {
  lines = words("room=A room=B Wind. Rain. Fog. room=A Snow. room=A room=B Hail. Sun. room=A")
  result = replayed(`--state room={room} --wander 4 --memory 3`, lines)
  expect result.exit_code == 123
  expect result.stderr.contains("""
    wandering among 2 familiar states (lines 6 to 12)
    Skipped in that span: 3 lines.
    """)
  expect result.stderr.contains("3x  room=A\n      1x  room=B\n")
}

test "the way in has lines with no value, and no ignored ones" {
  output = """
    room=Gallery reward=0.50
    The bridge collapses behind you.
    DEBUG room=Vault planned
    room=Hall reward=-0.01
    room=Attic reward=-0.02
    A bird sings.
    room=Hall reward=-0.03
    room=Attic
    room=Hall reward=-0.05
    room=Attic reward=-0.06
    """
  result = replayed(`--state 'room={room} ' --ignore DEBUG --context 2`, [output])
  expect result.exit_code == 124
  expect result.stderr.contains("""
    (lines 4 to 10)
    Skipped in that span: 1 line.
    It never declared any progress.

    How it got there:
           1  room=Gallery reward=0.50
           2  The bridge collapses behind you.
           4  (the repetition begins)

    The loop:
              room=Hall
              room=Attic
    """)
}

test "the way in outlasts any number of skipped lines" {
  lap = "room=Hall\n" + "Wind.\nDEBUG\n".repeat(150)
  options = `--state room={room} --ignore DEBUG --context 2 --longest-loop 1`
  result = replayed(options, ["Gate\nBridge\nCrash!", "DEBUG\n".repeat(99), lap.repeat(3)])
  expect result.stderr.contains("Skipped in that span: 600 lines.\n")
  expect result.stderr.contains("there:\n       2  Bridge\n       3  Crash!\n     104  (the")
}

test "a way in that's shorter than --context starts at the first line" {
  exploring = List.filled_by(5, at => "Room {at + 1}\nNothing here.").join("\n")
  result = replayed("--context 50000", [exploring, "Room 6" + "\nHall\nCave".repeat(3)])
  expect result.exit_code == 124
  expect result.stderr.contains("""
    (lines 12 to 17)
    It never declared any progress.

    How it got there:
           1  Room 1
           2  Nothing here.
           3  Room 2
    """)
}

const scoring = `--score 'Score: {score}'`
const by_room = `--state 'room={room} '`

// The lines of a bot that paces two rooms, with each of these scores in turn.
fn pacing(scores: Str) -> List<Text> {
  each_score = words(scores)
  rooms = words("Hall Attic")
  List.filled_by(each_score.size, at => "room={rooms[at % 2]} Score: {each_score[at]}")
}

test "a score that falls, stays or only wins back lost points buys no time" {
  scores = each("2 1 0 -1 -2 -3", "5 5 5 5 5 5", "5 0 5 0 5 0", "10 4 8 2 6 0")
  result = replayed("{by_room} {scoring}", pacing(scores))
  expect result.exit_code == 124
  expect result.stderr.contains("""
    exact loop of 2 lines, repeated 3 times (lines 1 to 6)
    It never declared any progress.
    """)
}

test "a score that goes up resets both allowances" {
  scores = words("-10 -9 0 9 10 990 1,000 1,200 1201 999999999999999998 999999999999999999")
  lines = scores.map(score => "room=Hall Score: {score}")
  expect replayed("--wander 1 {by_room} {scoring}", lines).exit_code == 0
}

test "a report gives a score as a plain number" {
  scores = words("005 005 015 015 015 015")
  lines = List.filled_by(6, at => "Hall  Score: {scores[at]}  Moves: {at + 1}")
  result = replayed(scoring, lines)
  expect result.exit_code == 124
  expect result.stderr.contains("""
    exact loop of 1 line, repeated 3 times (lines 4 to 6)
    Its last new progress was score "15", at line 3.
    """)
}

test "scores are read from skipped lines too" {
  skipping = each("--ignore Score:", `--state H{room}`)
  output = "Score: 990\nHall\nHall\nScore: 1,200\nHall\nScore: 1,199\nHall\nHall"
  result = replayed("{skipping} {scoring}", [output])
  expect result.exit_code == 124
  expect result.stderr.contains("""
    exact loop of 1 line, repeated 3 times (lines 5 to 8)
    Skipped in that span: 1 line.
    Its last new progress was score "1200", at line 4.
    """)
}

test "each kind of score is followed separately, and taken after the line's items" {
  output = "Gold: 1 Score: 100\nGold: 2 Score: 99 PROGRESS: coin\n"
    + "Gold: 2 Score: 98\nGold: 2 Score: 97\nGold: 2 Score: 96"
  result = replayed(`--strip numbers --score 'Gold: {gold}' ` + scoring, [output])
  expect result.exit_code == 124
  expect result.stderr.contains("""
    exact loop of 1 line, repeated 3 times (lines 3 to 5)
    Its last new progress was gold "2", at line 2.
    """)
}

test "a report names the last progress, in the order of the options and then from left to right" {
  (options, named) = each(
    (`--score 'a={a} ' --score 'b={b} '`, `b "4"`),
    (`--score 'b={b} ' --score 'a={a} '`, `a "7"`),
    (`--score 'a={both} ' --score 'b={both} '`, `both "7"`),
    (`--score 'c={c} '`, `item "lamp"`),
    (`--score 'c={c} ' --progress 'c={c} '`, `c "0"`),
  )
  output = "a=1 b=1 c=1\nb=2 b=4 b=3 a=7 c=0 PROGRESS: lamp\nHall\nHall\nHall"
  expect replayed(options, [output]).stderr.contains("progress was {named}, at line 2.")
}

test "only a whole number is a score, and the default pattern still declares items" {
  output = """
    PROGRESS: lamp
    room=Hall Score: none
    room=Attic Score: 10.5
    room=Attic Score: 10.9
    room=Hall Score: about 50
    room=Hall Score: 1000000000000000000
    room=Attic Score: 10,2000
    """
  result = replayed("--wander 4 {by_room} {scoring}", [output], repeats: 20)
  expect result.exit_code == 123
  expect result.stderr.contains("""
    wandering among 2 familiar states (lines 4 to 7)
    Its last new progress was item "lamp", at line 1.
    """)
}

test "a comma after the braces doesn't cut a score short, and is still required" {
  options = by_room + ` --score 'Score: {score},'`
  scores = words("1,200 1,201 1,250 1,999 1,000,000 1,000,001")
  rising = List.filled_by(6, at => "room=Hall Score: {scores[at]}, Moves: {at + 1}")
  falling = """
    room=Hall Score: 1,000, Moves: 1
    room=Hall Score: 999, Moves: 2
    room=Hall Score: 2,000
    """
  expect replayed(options, rising).exit_code == 0
  result = replayed(options, [falling])
  expect result.exit_code == 124
  expect result.stderr.contains("""
    exact loop of 1 line, repeated 3 times (lines 1 to 3)
    It never declared any progress.
    """)
}

test "a space after the braces doesn't hide a padded score" {
  output = """
    room=Hall Score:    9  Moves: 1
    room=Hall Score:   10/350  Moves: 2
    room=Hall Score:   10  Moves: 3
    room=Hall Score:   11
    room=Hall Score:   11  Moves: 5
    room=Hall Score:   -5  Moves: 6
    room=Hall Score:   11  Moves: 7
    """
  result = replayed(by_room + ` --score 'Score: {score} '`, [output])
  expect result.exit_code == 124
  expect result.stderr.contains("""
    exact loop of 1 line, repeated 3 times (lines 5 to 7)
    Its last new progress was score "11", at line 4.
    """)
}

test "--score doesn't change how lines are compared" {
  expect replayed(scoring, pacing("9 8 7 6 5 4")).exit_code == 0
}

test "a malformed --score is a wrong option" {
  pattern = each("Score:", `{score}`, `{score}/{most}`)
  with_bot(Script {}, () => {
    result = run_command("--score {pattern} bot")
    expect result.exit_code == 2 and result.stdout == "" and result.stderr.contains("braces")
    expect Exec.calls.is_empty()
  })
}

test "a wrong command line starts nothing" {
  arguments = each(
    "",
    "--repeats 1 bot",
    "--wander 0 bot",
    "--memory 0 bot",
    "--longest-loop 0 bot",
    "--strip colors bot",
    "--progress lamp bot",
    "--counter '#' bot",
    "--state room bot",
    `--state {room} bot`,
    "--state-gap 200 bot",
    `--state room={room} --state-gap=-1 bot`,
    "--ignore '' bot",
    "--ignore stats --ignore '  ' bot",
    "--patience=-1s bot",
    "--save-line s --save-signal usr1 bot",
  )
  with_bot(Script {}, () => {
    expect run_command(arguments).exit_code == 2 and Exec.calls.is_empty()
  })
}

const at_once = "--repeats 2 --patience 0s"

// A bot that loops, waits to be asked to save, and then takes these steps.
fn asked_to_save(steps: [ScriptStep]) -> Script {
  opening: List<ScriptStep> = [:stdout("Hall\nHall\nSaved\n"), :read_until("save\n")]
  Script { steps: opening + steps }
}

test "the bot is stopped when it confirms the save, and no sooner" {
  confirming =
    asked_to_save([:sleep(8s), :stdout("Game Sa"), :sleep(1s), :stdout("ved"), :sleep(24h)])
  with_bot(confirming, () => {
    process = start_command("{at_once} --saved Saved --save-wait 1h bot")
    expect process.wait_for_exit(8.5s) is none and Exec.signals.is_empty()
    expect process.wait_for_exit(1s) == 124
    expect process.stdout().ends_with("Game Saved")
    expect process.stderr().ends_with("and confirmed that it had. It was stopped.\n")
  })
}

test "a skipped line can confirm the save" {
  skipping = each("--ignore log:", `--state H{room}`)
  with_bot(asked_to_save([:stdout("log: Saved\n"), :sleep(24h)]), () => {
    result = run_command("{at_once} --saved Saved {skipping} bot")
    expect result.stderr.ends_with("and confirmed that it had. It was stopped.\n")
  })
}

test "a save that isn't confirmed gets the whole wait, and is reported" {
  with_bot(Script { ..asked_to_save([:sleep(24h)]), ignores_signals: true }, () => {
    process = start_command("{at_once} --saved Saved bot")
    expect process.wait_for_exit(9s) is none and Exec.signals.is_empty()
    expect process.wait_for_exit(5s) is none and Exec.signals == [:term]
    expect process.wait_for_exit(2s) == 124
    expect process.stderr()
      .ends_with("DID NOT CONFIRM it. It didn't stop in time, and was killed.\n")
  })
}

test "what was printed before the request doesn't confirm the save" {
  earlier = "Hall\n".repeat(14_000) + "Saved\n"
  with_bot(Script { steps: [:stdout(earlier), :read_until("save\n"), :sleep(24h)] }, () => {
    result = run_command("{at_once} --saved Saved bot")
    expect result.stderr.ends_with("DID NOT CONFIRM it. It was stopped.\n")
  })
}

test "however much is waiting, only what's printed after the request confirms it" {
  backlog = "Hall\n".repeat(each(2, 13_107, 40_000))
  cut = each(0..="Saved\n".size)
  steps: List<ScriptStep> = [
    :stdout(backlog + "Saved\n"[..cut]),
    :read_until("save\n"),
    :sleep(2s),
    :stdout("Saved\n"[cut..]),
    :sleep(24h),
  ]
  with_bot(Script { steps }, () => {
    process = start_command("{at_once} --saved Saved bot")
    expect process.wait_for_exit(1s) is none and Exec.signals.is_empty()
    expect process.wait_for_exit(1m) == 124
    expect process.stderr().contains("confirmed that it had") == (cut == 0)
    expect process.stdout() == backlog + "Saved\n"
  })
}

test "progress after the request to save comes too late" {
  with_bot(asked_to_save([:stdout("PROGRESS: lamp\n"), :sleep(24h)]), () => {
    expect run_command("{at_once} bot").exit_code == 124 and Exec.signals == [:term]
  })
}

test "a bot may exit when it's asked to save" {
  with_bot(Script { ..asked_to_save([:sleep(1s)]), code: 9 }, () => {
    result = run_command("{at_once} --save-line look --save-line save bot")
    expect result.exit_code == 124 and Exec.signals.is_empty()
    expect result.stderr.ends_with("with code 9 without confirming it. It ended by itself.\n")
    expect Exec.stdin_of(0) == "look\nsave\n"
  })
}

test "the request can be a signal" {
  with_bot(Script { ..playing(["Hall", "Hall"]), ignores_signals: true }, () => {
    expect run_command("{at_once} --save-signal usr1 bot").exit_code == 124
    expect Exec.signals.starts_with([:usr1, :term])
  })
}

test "Ctrl-C during the save still leaves the report" {
  with_bot(asked_to_save([:sleep(24h)]), () => {
    process = start_command("{at_once} bot")
    expect process.wait_for_exit(2s) is none
    process.signal(:int)
    expect process.wait_for_exit(2s) == 130
    expect process.stderr().contains("exact loop of 1 line,") and Exec.signals == [:term]
  })
}
