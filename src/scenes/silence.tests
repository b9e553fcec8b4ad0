// Silence is never a loop.
import exec { Script }
import server/scenarios { start_command }
import /src/main { at_once, with_bot }

with scenarios

test "silence isn't a loop, even after a burst that used up the allowance" {
  before = each("", "Hall\n".repeat(50), "\n".repeat(50))
  with_bot(Script { steps: [:stdout(before), :sleep(10m), :stdout("\n"), :sleep(10m)] }, () => {
    expect start_command("bot").wait_for_exit(1h) == 0
    expect Exec.signals.is_empty()
  })
}

test "blank lines and colors are silence, however many there are" {
  quiet = each("\n", " \t\r\n", "\u{1b}[1;31m \u{1b}[m\n", "\u{1b}[31m", "\u{1b}[m\u{f}\n")
  with_bot(Script { steps: [:stdout("Hall\n"), :stdout(quiet.repeat(40_000)), :sleep(1m)] }, () => {
    expect start_command("{at_once} --wander 1 bot").wait_for_exit(1h) == 0
  })
}
