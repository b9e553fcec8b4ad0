// circles [OPTIONS] COMMAND [ARGUMENT...]
import cli
import exec
import io
import sockets
import tasks
import ./bot { Bot }
import ./leader
import ./monitor { Monitor }
import ./options { Options }
import ./report
import ./saving
import ./spool
import ./stopwatch
import ./verdicts { Verdict }

const wandering_code: u8 = 123
const exact_loop_code: u8 = 124

// These follow timeout(1) and the shell.
const failure_code: u8 = 125
const not_runnable_code: u8 = 126
const not_found_code: u8 = 127
const closed_pipe_code: u8 = 141

// After a signal, this program ends once the bot's grace and this have passed, whatever it's doing.
const cleanup_time = 5s

// The reader can't have the last of that time, which is for the report.
const report_time = 1s

fn run(options: Options) -> u8 {
  // The bot is only interrupted for a verdict on its latest output.
  claim before saving.ask(_, _) { last Monitor.feed returned some(_) }
  claim before intervene(_, verdict, _, _) {
    last Monitor.feed returned latest and identical(latest, some(verdict))
  }

  // It's judged by the numbers that the user gave, and no verdict is ignored.
  claim Bot.start called
  claim after Bot.start(_, _) returned _ { await_verdict called }
  claim before Monitor.feed(judge, _, _) { options.asks_for(judge.rules()) }
  claim after Monitor.feed(_, _, _) returned some(_) { intervene called }

  plan = options.save_plan()
  reserves_input = plan.request is :lines(_)
  var running = Bot.start(reserves_input, options.grace) catch failure {
    return report_start_failure(options.command.text(), failure)
  }

  var monitor = options.monitor()
  child = running.child.id()
  (found, _, _, _) = tasks.race(
    () => await_verdict(edit running, edit monitor),
    () => stopwatch.keep_ticking(),
    () => buffer_after_exit(child),
    () => spool.wait_for_failure(),
  )
  exit_code = match found {
    some(verdict) => intervene(edit running, verdict, plan, options.grace)
    none => see_out(edit running, options.grace)
  }

  e = spool.failure() else return exit_code
  if e.reason is :closed { closed_pipe_code } else { report_lost_output("{e}") }
}

// Runs until the task is canceled, since the bot's leftover processes still have to be watched.
fn buffer_after_exit(child: exec.ChildId) {
  if leader.await_bot_exit(child) { spool.start_buffering() }
  _ = tasks.sleep(forever)
}

// Returns none if the bot's output ends or can't be passed on, or a signal arrives.
fn await_verdict(edit running: Bot, edit monitor: Monitor) -> Verdict? {
  proved require monitor.is_all_clear() and monitor.output() == running.printed

  // The monitor gets all that the bot has printed, once and in order, with the time of each chunk.
  claim monitor.output() == running.printed
  claim before Monitor.feed(_, _, now) { last stopwatch.tick returned now }

  // It keeps watching for as long as there's output to pass on.
  claim result is not none or last spool.failure returned some(_) or last Bot.relay returned none

  while spool.failure() is none and running.relay() is some(chunk) {
    if monitor.feed(chunk, stopwatch.tick()) is some(verdict) { return verdict }
  }

  none
}

fn intervene(edit running: Bot, verdict: Verdict, plan: saving.Plan, grace: Duration) -> u8 {
  claim before Bot.stop(_, _) { saving.ask returned _ }
  claim Bot.stop called
  claim any io.print_error(text) returned _ { text.contains(report.describe(verdict)) }

  asked_at = Clock.monotonic()
  outcome = saving.ask(edit running, plan)
  blames_reader = spool.had_holdup_since(asked_at) and outcome is not :confirmed
  ending = running.stop(grace)
  excuse = if blames_reader { " A slow reader held it up." } else { "" }
  last_line = "{outcome.description()} {ending.description}{excuse}"

  // These come last, so that none of the bot's output scrolls them away.
  spool.flush()
  report_leftovers(running)
  io.print_error("\n{report.describe(verdict)}\n{last_line}")
  match verdict.finding {
    :exact(_) => exact_loop_code
    :wandering(_) => wandering_code
  }
}

// Returns the bot's own exit code, unless lost output or a signal means that it has to be stopped.
fn see_out(edit running: Bot, grace: Duration) -> u8 {
  own_code = if spool.failure() is none { running.wait_for_exit() } else { none }
  if own_code is none { _ = running.stop(grace) }
  is_cut_short = running.left_processes and spool.had_holdup_just_now()
  spool.flush()
  report_leftovers(running)
  if is_cut_short and spool.failure() is none {
    return report_lost_output("a slow reader was holding those processes up")
  }

  own_code else failure_code
}

fn lead(options: Options) -> u8 {
  save_signal = options.save_signal?.kind
  leader.run(options.command.setting(), options.arguments.texts(), save_signal) catch failure {
    report_start_failure(options.command.text(), failure)
  }
}

fn report_start_failure(program: Str, failure: leader.StartFailure) -> u8 {
  match failure {
    :not_runnable => io.report(not_runnable_code, "circles: {program} isn't a program")
    :failed(cause) => {
      code = if cause is :missing { not_found_code } else { not_runnable_code }
      io.report(code, "circles: can't run {program}: {cause}")
    }
  }
}

fn report_leftovers(ended: Bot) {
  if ended.left_processes {
    io.print_error("circles: the bot left processes running, and they were killed")
  }
}

fn report_lost_output(cause: LogLine) -> u8 {
  io.report(failure_code, "circles: the bot's output was lost: {cause}")
}

fn main() -> u8 {
  options = cli.read<Options>("circles") catch e { return cli.report(e) }
  if leader.is_this_process() { return lead(options) }

  time_to_exit = options.grace + cleanup_time
  (exit_code, received) = sockets.until_signal([:int, :term, :hup], time_to_exit, () => {
    spool.write_during(time_to_read: time_to_exit - report_time, () => run(options))
  })

  if received is some(signal) { Signals.exit_with_signal(signal) }
  exit_code
}
