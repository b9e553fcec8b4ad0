// circles [OPTIONS] COMMAND [ARGUMENT...]
import cli
import io
import sockets
import ./bot { Bot }

// Runs COMMAND, and stops it if its output shows that it's going in circles.
data Options {
  grace: Wait = 5s,  // the time between SIGTERM and SIGKILL
  command: cli.Setting,
  arguments: cli.Rest,
}

Options is cli.Cli {
  grace as "--grace TIME"
  command as "COMMAND"
  arguments as "ARGUMENT"
}

type Wait = Duration where it >= 0s, "can't be negative"

// These follow timeout(1) and the shell.
const failure_code: u8 = 125
const not_runnable_code: u8 = 126
const not_found_code: u8 = 127
const closed_pipe_code: u8 = 141

fn run(options: Options) -> u8 {
  var running = Bot.start(options.command.setting(), options.arguments.texts()) catch failure {
    return report_start_failure(options.command.text(), failure)
  }

  while running.lost_output is none and running.relay() is not none {}
  exit_code = if running.lost_output is none { running.wait_for_exit() } else { none }
  if exit_code is none { _ = running.stop(options.grace) }
  if running.lost_output is some(e) { return report_lost_output(e) }
  exit_code else failure_code  // After a signal, main ends by that instead.
}

fn report_start_failure(program: Str, failure: bot.StartFailure) -> u8 {
  match failure {
    :not_runnable => io.report(not_runnable_code, "circles: {program} isn't a program")
    :failed(cause) => {
      code = if cause is :missing { not_found_code } else { not_runnable_code }
      io.report(code, "circles: can't run {program}: {cause}")
    }
  }
}

fn report_lost_output(e: io.Error) -> u8 {
  if e.reason is :closed { return closed_pipe_code }
  io.report(failure_code, "circles: the bot's output was lost: {e}")
}

fn main() -> u8 {
  options = cli.read<Options>("circles") catch e { return cli.report(e) }
  (exit_code, received) =
    sockets.until_signal([:int, :term, :hup], options.grace + 5s, () => run(options))
  if received is some(signal) { Signals.exit_with_signal(signal) }
  exit_code
}
