// These tests run the real main on a simulated machine, with a scripted bot.
import exec { Script, ScriptStep }
import server/scenarios { CommandResult, run_command, start_command }

with scenarios

fn with_bot(script: Script, scene: fn()) {
  scenarios.run(main, autostart: false, () => {
    Exec.only_scripts = true
    Exec.register("bot", script)
    scene()
  })
}

test "a bot's arguments, output and exit code pass through" {
  with_bot(Script { steps: [:stdout("Hall\n"), :sleep(1h), :stdout("Bye")], code: 3 }, () => {
    expect run_command("bot --grace x") == CommandResult { exit_code: 3, stdout: "Hall\nBye" }
    expect Exec.calls.last() == ["bot", "--grace", "x"]
  })
}

test "a bot that can't be started is reported" {
  with_bot(Script { runnable: false }, () => {
    expect run_command("bot")
      == CommandResult { exit_code: 126, stderr: "circles: bot isn't a program\n" }
    expect run_command("bat") == CommandResult {
      exit_code: 127,
      stderr: "circles: can't run bat: no such file or folder\n",
    }
  })
}

test "a signal stops the bot, by force if need be" {
  is_stubborn = each(false, true)
  with_bot(Script { steps: [:sleep(24h)], ignores_signals: is_stubborn }, () => {
    process = start_command("bot")
    expect process.wait_for_exit(1m) is none
    process.signal(:int)
    expect process.wait_for_exit(1m) == 130
    expect Exec.signals.first() == :term and Exec.signals.has(:kill) == is_stubborn
  })
}

test "the bot is stopped once nobody reads its output" {
  with_bot(Script { steps: [:sleep(1s), :stdout("Hall\n"), :sleep(24h)] }, () => {
    process = start_command("bot")
    process.close_output()
    expect process.wait_for_exit(1m) == 141
    expect Exec.signals == [:term]
  })
}
