// Helpers that run the real main on a simulated machine, with a scripted bot. The tests that use
// them are in scenes/, with a file for each subject.
import exec { Script, ScriptStep }
import server/scenarios { CommandResult, run_command, start_command }

with scenarios

pub const this_program = "/proc/self/exe"

// With these options, a loop's second lap gets a verdict.
pub const at_once = "--repeats 2 --patience 0s"

// The simulated machine has no job control, so the script plays the leader too. test/ has real
// ones.
pub fn with_bot(script: Script, scene: fn()) {
  ready: List<ScriptStep> = [:stderr("\n")]
  scenarios.run(main, autostart: false, () => {
    Exec.only_scripts = true
    Exec.register(this_program, Script { ..script, steps: ready + script.steps })
    Exec.register("bot", script)
    scene()
  })
}

// A bot that prints one of these lines each second, and then falls silent for a day.
pub fn playing(lines: [Text]) -> Script {
  var steps = List<ScriptStep>()
  for line in lines { steps += [:stdout("{line}\n"), :sleep(1s)] }
  Script { steps: steps + [:sleep(24h)] }
}

// Inside `with_bot`, runs the bot until it's stopped or ends, and returns the first line of the
// report.
pub fn headline(options: Str) -> Text {
  process = start_command("{options} bot")
  expect process.wait_for_exit(25h) is not none
  process.stderr().trim().lines().first() else "no report"
}

// Returns the result for a bot that prints these lines at once, and then exits.
pub fn replayed(options: Str, lines: [Text], repeats: Int = 3) -> CommandResult {
  output = lines.join("\n") + "\n"
  var result = CommandResult {}
  with_bot(Script { steps: [:stdout(output)] }, () => {
    result = run_command("--repeats {repeats} --patience 0s {options} bot")
  })

  expect result.stdout == output
  result
}

pub fn words(text: Str) -> List<Text> { text.words().map(word => copy word) }
