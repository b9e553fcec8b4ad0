// The request to save, and what confirms it.
import exec { Script, ScriptStep }
import server/scenarios { run_command, start_command }
import /src/main { at_once, playing, with_bot }

with scenarios

// A bot that loops, waits to be asked to save, and then takes these steps.
fn asked_to_save(steps: [ScriptStep]) -> Script {
  opening: List<ScriptStep> = [:stdout("Hall\nHall\nSaved\n"), :read_until("save\n")]
  Script { steps: opening + steps }
}

test "the bot is stopped when it confirms the save, and no sooner" {
  confirming =
    asked_to_save([:sleep(8s), :stdout("Game Sa"), :sleep(1s), :stdout("ved"), :sleep(24h)])
  with_bot(confirming, () => {
    process = start_command("{at_once} --saved Saved --save-wait 1h bot")
    expect process.wait_for_exit(8.5s) is none and Exec.signals.is_empty()
    expect process.wait_for_exit(1s) == 124
    expect process.stdout().ends_with("Game Saved")
    expect process.stderr().ends_with("and confirmed that it had. It was stopped.\n")
  })
}

test "a skipped line can confirm the save" {
  skipping = each("--ignore log:", `--state H{room}`)
  with_bot(asked_to_save([:stdout("log: Saved\n"), :sleep(24h)]), () => {
    result = run_command("{at_once} --saved Saved {skipping} bot")
    expect result.stderr.ends_with("and confirmed that it had. It was stopped.\n")
  })
}

test "a save that isn't confirmed gets the whole wait, and is reported" {
  with_bot(Script { ..asked_to_save([:sleep(24h)]), ignores_signals: true }, () => {
    process = start_command("{at_once} --saved Saved bot")
    expect process.wait_for_exit(9s) is none and Exec.signals.is_empty()
    expect process.wait_for_exit(5s) is none and Exec.signals == [:term]
    expect process.wait_for_exit(2s) == 124
    expect process.stderr()
      .ends_with("DID NOT CONFIRM it. It didn't stop in time, and was killed.\n")
  })
}

test "what was printed before the request doesn't confirm the save" {
  earlier = "Hall\n".repeat(14_000) + "Saved\n"
  with_bot(Script { steps: [:stdout(earlier), :read_until("save\n"), :sleep(24h)] }, () => {
    result = run_command("{at_once} --saved Saved bot")
    expect result.stderr.ends_with("DID NOT CONFIRM it. It was stopped.\n")
  })
}

test "however much is waiting, only what's printed after the request confirms it" {
  backlog = "Hall\n".repeat(each(2, 13_107, 40_000))
  cut = each(0..="Saved\n".size)
  steps: List<ScriptStep> = [
    :stdout(backlog + "Saved\n"[..cut]),
    :read_until("save\n"),
    :sleep(2s),
    :stdout("Saved\n"[cut..]),
    :sleep(24h),
  ]
  with_bot(Script { steps }, () => {
    process = start_command("{at_once} --saved Saved bot")
    expect process.wait_for_exit(1s) is none and Exec.signals.is_empty()
    expect process.wait_for_exit(1m) == 124
    expect process.stderr().contains("confirmed that it had") == (cut == 0)
    expect process.stdout() == backlog + "Saved\n"
  })
}

test "progress after the request to save comes too late" {
  with_bot(asked_to_save([:stdout("PROGRESS: lamp\n"), :sleep(24h)]), () => {
    expect run_command("{at_once} bot").exit_code == 124 and Exec.signals == [:term]
  })
}

test "a bot may exit when it's asked to save" {
  with_bot(Script { ..asked_to_save([:sleep(1s)]), code: 9 }, () => {
    result = run_command("{at_once} --save-line look --save-line save bot")
    expect result.exit_code == 124 and Exec.signals.is_empty()
    expect result.stderr.ends_with("with code 9 without confirming it. It ended by itself.\n")
    expect Exec.stdin_of(0) == "look\nsave\n"
  })
}

test "the request can be a signal" {
  with_bot(Script { ..playing(["Hall", "Hall"]), ignores_signals: true }, () => {
    expect run_command("{at_once} --save-signal usr1 bot").exit_code == 124
    expect Exec.signals.starts_with([:usr1, :term])
  })
}

test "Ctrl-C during the save still leaves the report" {
  with_bot(asked_to_save([:sleep(24h)]), () => {
    process = start_command("{at_once} bot")
    expect process.wait_for_exit(2s) is none
    process.signal(:int)
    expect process.wait_for_exit(2s) == 130
    expect process.stderr().contains("exact loop of 1 line,") and Exec.signals == [:term]
  })
}
