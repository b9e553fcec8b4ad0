// What stops a bot without a verdict.
import exec { Script }
import unix
import server/scenarios { start_command }
import /src/main { with_bot }

with scenarios

test "a signal stops the bot with no request to save, by force if need be" {
  is_stubborn = each(false, true)
  (signal, exit_code) = each((unix.SignalKind.int, 130), (:term, 143), (:hup, 129))
  with_bot(Script { steps: [:sleep(24h)], ignores_signals: is_stubborn }, () => {
    process = start_command("bot")
    expect process.wait_for_exit(1m) is none
    process.signal(signal)
    expect process.wait_for_exit(1m) == exit_code
    expect Exec.stdin_of(0) == ""
    expect Exec.signals.first() == :term and Exec.signals.has(:kill) == is_stubborn
  })
}

test "the bot is stopped once nobody reads its output" {
  with_bot(Script { steps: [:sleep(1s), :stdout("Hall\n"), :sleep(24h)] }, () => {
    process = start_command("bot")
    process.close_output()
    expect process.wait_for_exit(1m) == 141
    expect Exec.signals == [:term]
  })
}
