// circles [OPTIONS] COMMAND [ARGUMENT...]
import cli
import exec
import io
import sockets
import tasks
import ./bot { Bot }
import ./leader
import ./monitor { Monitor }
import ./options { Options }
import ./report
import ./saving
import ./spool
import ./stopwatch
import ./verdicts { Verdict }

const wandering_code: u8 = 123
const exact_loop_code: u8 = 124

// These follow timeout(1) and the shell.
const failure_code: u8 = 125
const not_runnable_code: u8 = 126
const not_found_code: u8 = 127
const closed_pipe_code: u8 = 141

// After a signal, this program ends once the bot's grace and this have passed, whatever it's doing.
const cleanup_time = 5s

// A slow reader keeps making a little room in a full spool, but still holds up whatever refills it
// within this time.
const refill_time = 500ms

fn run(options: Options) -> u8 {
  // The bot is only interrupted for a verdict on its latest output.
  claim before saving.ask(_, _) { last Monitor.feed returned some(_) }
  claim before intervene(_, verdict, _, _) {
    last Monitor.feed returned latest and identical(latest, some(verdict))
  }

  // It's judged by the numbers that the user gave, and no verdict is ignored.
  claim Bot.start called
  claim after Bot.start(_, _) returned _ { await_verdict called }
  claim before Monitor.feed(judge, _, _) { options.asks_for(judge.rules()) }
  claim after Monitor.feed(_, _, _) returned some(_) { intervene called }

  plan = options.save_plan()
  reserves_input = plan.request is :lines(_)
  var running = Bot.start(reserves_input, options.grace) catch failure {
    return report_start_failure(options.command.text(), failure)
  }

  var monitor = options.monitor()
  child = running.child.id()
  (found, _, _) = tasks.race(
    () => await_verdict(edit running, edit monitor),
    () => stopwatch.keep_ticking(),
    () => spool_after_exit(child),
  )
  exit_code = match found {
    some(verdict) => intervene(edit running, verdict, plan, options.grace)
    none => see_out(edit running, options.grace)
  }

  if spool.failure() is some(e) { report_lost_output(e) } else { exit_code }
}

// Any processes that the bot leaves have only their grace, so they mustn't spend it waiting for the
// reader. Returns if output is lost.
fn spool_after_exit(child: exec.ChildId) {
  if leader.await_bot_exit(child) { spool.open() }
  spool.wait_for_failure()
}

// Returns none if the bot's output ends or can't be passed on, or a signal arrives.
fn await_verdict(edit running: Bot, edit monitor: Monitor) -> Verdict? {
  proved require monitor.is_all_clear() and monitor.output() == running.printed

  // The monitor gets all that the bot has printed, once and in order, with the time of each chunk.
  claim monitor.output() == running.printed
  claim before Monitor.feed(_, _, now) { last stopwatch.tick returned now }

  // It keeps watching for as long as there's output to pass on.
  claim result is not none or last spool.failure returned some(_) or last Bot.relay returned none

  while spool.failure() is none and running.relay() is some(chunk) {
    if monitor.feed(chunk, stopwatch.tick()) is some(verdict) { return verdict }
  }

  none
}

fn intervene(edit running: Bot, verdict: Verdict, plan: saving.Plan, grace: Duration) -> u8 {
  claim before Bot.stop(_, _) { saving.ask returned _ }
  claim Bot.stop called
  claim any io.print_error(text) returned _ { text.contains(report.describe(verdict)) }

  asked_at = Clock.monotonic()
  outcome = saving.ask(edit running, plan)
  blames_reader = running.was_held_up_since(asked_at) and outcome is not :confirmed
  ending = running.stop(grace)
  excuse = if blames_reader { " A slow reader held it up." } else { "" }
  last_line = "{outcome.description()} {ending.description}{excuse}"

  // These come last, so that none of the bot's output scrolls them away.
  spool.flush()
  report_leftovers(running)
  io.print_error("\n{report.describe(verdict)}\n{last_line}")
  match verdict.finding {
    :exact(_) => exact_loop_code
    :wandering(_) => wandering_code
  }
}

// Returns the bot's own exit code, unless lost output or a signal means that it has to be stopped.
fn see_out(edit running: Bot, grace: Duration) -> u8 {
  own_code = if spool.failure() is none { running.wait_for_exit() } else { none }
  if own_code is none { _ = running.stop(grace) }
  is_cut_short =
    running.left_processes and running.was_held_up_since(Clock.monotonic() - refill_time)
  spool.flush()
  report_leftovers(running)
  if is_cut_short and spool.failure() is none {
    cause = "a slow reader was holding those processes up"
    io.print_error("circles: the bot's output was lost: {cause}")
    return failure_code
  }

  own_code else failure_code
}

fn lead(options: Options) -> u8 {
  save_signal = options.save_signal?.kind
  leader.run(options.command.setting(), options.arguments.texts(), save_signal) catch failure {
    report_start_failure(options.command.text(), failure)
  }
}

fn report_start_failure(program: Str, failure: leader.StartFailure) -> u8 {
  match failure {
    :not_runnable => io.report(not_runnable_code, "circles: {program} isn't a program")
    :failed(cause) => {
      code = if cause is :missing { not_found_code } else { not_runnable_code }
      io.report(code, "circles: can't run {program}: {cause}")
    }
  }
}

fn report_leftovers(ended: Bot) {
  if ended.left_processes {
    io.print_error("circles: the bot left processes running, and they were killed")
  }
}

fn report_lost_output(e: io.Error) -> u8 {
  if e.reason is :closed { return closed_pipe_code }
  io.report(failure_code, "circles: the bot's output was lost: {e}")
}

fn main() -> u8 {
  options = cli.read<Options>("circles") catch e { return cli.report(e) }
  if leader.is_this_process() { return lead(options) }

  time_after_signal = options.grace + cleanup_time
  (exit_code, received) = sockets.until_signal([:int, :term, :hup], time_after_signal, () => {
    // The wait for the reader has to leave a second for the report.
    spool.write_during(time_after_signal - 1s, () => run(options))
  })

  if received is some(signal) { Signals.exit_with_signal(signal) }
  exit_code
}
