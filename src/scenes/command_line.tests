// The options, and how the bot is started.
import exec { Script }
import server/scenarios { CommandResult, run_command }
import /src/main { this_program, with_bot }

with scenarios

const as_leader = "CIRCLES_IS_LEADER=1"

test "a bot's arguments, output and exit code pass through" {
  with_bot(Script { steps: [:stdout("Hall\n"), :sleep(1h), :stdout("Bye")], code: 3 }, () => {
    expect run_command("bot --grace x") == CommandResult { exit_code: 3, stdout: "Hall\nBye" }
    expect Exec.calls.last() == [this_program, "bot", "--grace", "x"]
  })
}

test "a bot that can't be started is reported" {
  with_bot(Script { runnable: false }, () => {
    expect run_command("{as_leader} bot --grace x")
      == CommandResult { exit_code: 126, stderr: "circles: bot isn't a program\n" }
    expect Exec.calls.last() == ["bot", "--grace", "x"]
    expect run_command("{as_leader} bat") == CommandResult {
      exit_code: 127,
      stderr: "circles: can't run bat: no such file or folder\n",
    }
  })
}

test "a wrong command line starts nothing" {
  arguments = each(
    "",
    "--repeats 1 bot",
    "--wander 0 bot",
    "--memory 0 bot",
    "--longest-loop 0 bot",
    "--strip colors bot",
    "--progress lamp bot",
    "--counter '#' bot",
    "--state room bot",
    `--state {room} bot`,
    "--state-gap 200 bot",
    `--state room={room} --state-gap=-1 bot`,
    "--ignore '' bot",
    "--ignore stats --ignore '  ' bot",
    "--patience=-1s bot",
    "--save-line s --save-signal usr1 bot",
  )
  with_bot(Script {}, () => {
    expect run_command(arguments).exit_code == 2 and Exec.calls.is_empty()
  })
}

test "a malformed --score is a wrong option" {
  pattern = each("Score:", `{score}`, `{score}/{most}`)
  with_bot(Script {}, () => {
    result = run_command("--score {pattern} bot")
    expect result.exit_code == 2 and result.stdout == "" and result.stderr.contains("braces")
    expect Exec.calls.is_empty()
  })
}
