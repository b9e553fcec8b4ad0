// How long a bot may go in circles, in lines and in time.
import exec { Script, ScriptStep }
import server/scenarios { CommandResult, run_command, start_command }
import /src/main { headline, playing, replayed, with_bot, words }

with scenarios

test "--longest-loop is the most lines in an exact loop, and a longer one is wandering" {
  with_bot(playing(words("Hall Attic Cellar Stairs ".repeat(9))), () => {
    allowances = "--repeats 3 --wander 15 --patience 0s"
    expect headline("{allowances} --longest-loop 4")
      == "circles: exact loop of 4 lines, repeated 3 times (lines 1 to 12)"
    expect headline("{allowances} --longest-loop 3")
      == "circles: wandering among 4 familiar states (lines 5 to 19)"
  })
}

test "a loop that's too long is reported as wandering, from its second lap" {
  lines = words("Gate" + " Hall Attic Cellar".repeat(3))
  result = replayed("--longest-loop 2 --wander 4 --context 1", lines, repeats: 2)
  expect result.exit_code == 123
  expect result.stderr.contains("""
    wandering among 3 familiar states (lines 5 to 8)
    It never declared any progress.

    How it got there:
           4  Cellar
           5  (the repetition begins)

    Visits to each:
          2x  Hall
          1x  Attic
          1x  Cellar
    """)
}

test "--memory is how far back a familiar line may be, and doesn't limit an exact loop" {
  with_bot(playing(words("Hall Attic Cellar Stairs ".repeat(9))), () => {
    allowances = "--repeats 3 --wander 15 --patience 0s"
    expect headline("{allowances} --longest-loop 2 --memory 4")
      == "circles: wandering among 4 familiar states (lines 5 to 19)"
    expect headline("{allowances} --longest-loop 2 --memory 3") == "no report"
    expect headline("{allowances} --memory 3")
      == "circles: exact loop of 4 lines, repeated 3 times (lines 1 to 12)"
  })
}

test "equal rows that are printed in an instant don't use up the patience" {
  map = ".....\n".repeat(5)
  with_bot(Script { steps: [:stdout(map), :sleep(300ms), :stdout("\nCellar\n")], code: 5 }, () => {
    expect run_command("--repeats 2 --wander 1 bot")
      == CommandResult { exit_code: 5, stdout: map + "\nCellar\n" }
  })
}

test "patience runs on through a silence, and a regained item doesn't restart it" {
  (pause, expected) = each(
    (29s, "no report"),
    (31s, "circles: exact loop of 1 line, repeated 22 times (lines 2 to 23)"),
  )
  line = "PROGRESS: lamp\n"
  steps: List<ScriptStep> = [
    :stdout(line.repeat(21)),
    :sleep(20s),
    :stdout(line),
    :sleep(pause - 20s),
    :stdout(line),
  ]
  with_bot(Script { steps }, () => { expect headline("") == expected })
}

type Seconds = Int where 0 <= it <= 40
type Stretches = List<(Seconds, Seconds)> where it.size <= 3

test "silence uses up patience in full, and each suspension about a second of it" (
  stretches: Stretches,
  has_enough: Bool,
) {
  // In each stretch, circles is suspended and then runs for at least a second.
  length = 2 + stretches.sum(((suspended, running)) => suspended + running + 1)
  counted = 2 + stretches.sum(((suspended, running)) => min(suspended, 1) + running + 1)
  patience = if has_enough { counted + 1 } else { counted - 1 }
  steps: List<ScriptStep> = [:stdout("Hall\nHall\n"), :sleep(1s * length), :stdout("Hall\n")]
  with_bot(Script { steps }, () => {
    process = start_command("--repeats 2 --patience {patience}s bot")
    scenarios.wait(1s)
    for (suspended, running) in stretches {
      process.signal(:stop)
      scenarios.wait(1s * suspended)
      process.signal(:cont)
      scenarios.wait(1s * (running + 1))
    }

    expect process.wait_for_exit(1m) == if has_enough { 0 } else { 124 }
  })
}
