// What a report shows: the repetition, its line numbers and the way in.
import exec { Script, ScriptStep }
import server/scenarios { run_command }
import /src/main { playing, replayed, with_bot, words }

with scenarios

fn stamped(lines: [Text]) -> List<Text> {
  List.filled_by(lines.size, at => "[03:00:{at.zero_pad(2)}] turn {at + 1}: {lines[at]}")
}

test "an exact loop is shown with its way in" {
  rooms = words("Gate PROGRESS:lamp Cellar Stairs" + " Hall Attic".repeat(9))
  with_bot(playing(stamped(rooms)), () => {
    result = run_command("--repeats 3 --patience 2s --context 2 bot")
    expect result.exit_code == 124
    expect result.stderr == """

      circles: exact loop of 2 lines, repeated 4 times (lines 5 to 12)
      Its last new progress was item "lamp", at line 2.

      How it got there:
             3  [03:00:02] turn 3: Cellar
             4  [03:00:03] turn 4: Stairs
             5  (the repetition begins)

      The loop:
                [<time>] turn <n>: Hall
                [<time>] turn <n>: Attic

      The bot was asked to save. To check that it does, use --saved. It was stopped.

      """
  })
}

test "wandering is shown with its most visited states" {
  with_bot(playing(words("a b c d e f g h i j k l l k j i h g f e d c b a c")), () => {
    result = run_command("--wander 13 --patience 0s --context 1 bot")
    expect result.exit_code == 123
    expect result.stderr == """

      circles: wandering among 12 familiar states (lines 13 to 25)
      It never declared any progress.

      How it got there:
            12  l
            13  (the repetition begins)

      Visits to each:
            2x  c
            1x  l
            1x  k
            1x  j
            1x  i
            1x  h
            1x  g
            1x  f
            1x  e
            1x  d
                (and 2 more)

      The bot was asked to save. To check that it does, use --saved. It was stopped.

      """
  })
}

test "a report's line numbers are those of a log, wherever the chunks end" {
  output =
    "Gate\r\n\r\nPROGRESS: lamp\n\u{1b}[m\nwait\rStairs\n\n" + "\u{1b}[31mHall\n \n".repeat(3)
  chunks = output.bytes.chunks(each(1, 2, 3, 7, 1000))
  var steps = List<ScriptStep>()
  for chunk in chunks { steps += [:stdout(chunk.utf8_lossy()), :sleep(1ms)] }
  with_bot(Script { steps: steps + [:sleep(24h)] }, () => {
    expect run_command("--repeats 3 --patience 0s bot").stderr.starts_with("""

      circles: exact loop of 1 line, repeated 3 times (lines 7 to 11)
      Its last new progress was item "lamp", at line 3.

      How it got there:
             1  Gate
             3  PROGRESS: lamp
             5  wait
             5  Stairs
             7  (the repetition begins)
      """)
  })
}

test "each redraw in the span counts as skipped, and no blank line or line outside it does" {
  (inside, remark) = each(
    (" ", ""),
    ("wait", "Skipped in that span: 1 line.\n"),
    ("wait |\rwait /\r\rwait -\r", "Skipped in that span: 3 lines.\n"),
  )
  result = replayed("--ignore wait", ["wait", "Hall", inside, "Hall", "Hall", "wait"])
  expect result.stderr.contains("(lines 2 to 5)\n{remark}It never")
}

test "the way in has lines with no value, and no ignored ones" {
  output = """
    room=Gallery reward=0.50
    The bridge collapses behind you.
    DEBUG room=Vault planned
    room=Hall reward=-0.01
    room=Attic reward=-0.02
    A bird sings.
    room=Hall reward=-0.03
    room=Attic
    room=Hall reward=-0.05
    room=Attic reward=-0.06
    """
  result = replayed(`--state 'room={room} ' --ignore DEBUG --context 2`, [output])
  expect result.exit_code == 124
  expect result.stderr.contains("""
    (lines 4 to 10)
    Skipped in that span: 1 line.
    It never declared any progress.

    How it got there:
           1  room=Gallery reward=0.50
           2  The bridge collapses behind you.
           4  (the repetition begins)

    The loop:
              room=Hall
              room=Attic
    """)
}

test "the way in outlasts any number of skipped lines" {
  lap = "room=Hall\n" + "Wind.\nDEBUG\n".repeat(150)
  options = `--state room={room} --ignore DEBUG --context 2 --longest-loop 1`
  result = replayed(options, ["Gate\nBridge\nCrash!", "DEBUG\n".repeat(99), lap.repeat(3)])
  expect result.stderr.contains("Skipped in that span: 600 lines.\n")
  expect result.stderr.contains("there:\n       2  Bridge\n       3  Crash!\n     104  (the")
}

test "a way in that's shorter than --context starts at the first line" {
  exploring = List.filled_by(5, at => "Room {at + 1}\nNothing here.").join("\n")
  result = replayed("--context 50000", [exploring, "Room 6" + "\nHall\nCave".repeat(3)])
  expect result.exit_code == 124
  expect result.stderr.contains("""
    (lines 12 to 17)
    It never declared any progress.

    How it got there:
           1  Room 1
           2  Nothing here.
           3  Room 2
    """)
}
