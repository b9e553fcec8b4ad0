// Runs the bot, passes on what it prints, and stops it.
import exec
import net
import tasks
import ./leader
import ./spool

const chunk_bytes = 65_536

// More than a terminal holds. A bot that never pauses would otherwise have an endless backlog.
const most_backlog_bytes = 1 << 20

// Dropping a Bot kills it, and every process that it has started.
pub type Bot {
  pub readonly child: exec.Child,  // Its leader, which exits as it does.
  output: net.ConnId,
  pub readonly left_processes: Bool = false,  // Whether any outlived it, and had to be killed.
  pub readonly printed: ProofOnly<List<u8>> = proof_only([]),  // All that has been read of it.
}

// Starts the bot that the command line names. Unless `reserves_input` keeps it for `send`, the bot
// reads this program's standard input. Whatever it leaves behind gets `grace` to finish.
pub fn Bot.start(reserves_input: Bool, grace: Duration) -> Bot {
  // On a pipe, most programs hold their output back until they have some kilobytes of it. So the
  // bot gets a terminal, which is set to pass on its bytes unchanged.
  var modes = exec.TerminalModes {}
  modes.set([:opost], false)
  (columns, rows) = if Terminal.size(:output) is :ok(width, height) {
    (width, height)
  } else {
    (80, 24)
  }

  options = exec.Start {
    input: if reserves_input { :pipe } else { :inherit },
    output: :terminal,
    terminal_modes: modes,
    columns,
    rows,
    group: :tree(grace),
    passes_inherited_fds: true,
  }

  child = leader.start(options)
  output = Exec.stream(child, :output) else panic("the output is a terminal")
  Bot { child, output }
}

// Waits for the bot to print something, copies that to standard output, and returns it. Returns
// none if its output has ended, the deadline has passed or the task is canceled.
pub fn Bot.relay(edit self, deadline: MonotonicTime = MonotonicTime.distant_future()) -> List<u8>? {
  if not spool.wait_for_room(deadline) { return none }
  time_left = deadline - Clock.monotonic()
  if time_left <= 0s or tasks.is_canceled() { return none }
  var chunk = List<u8>()
  :ok(_) =
    tasks.limit_waits(time_left, () => Net.read(@output, edit chunk, chunk_bytes)) else return none
  @printed = proof_only(@printed + chunk)
  spool.write(chunk)
  chunk
}

// Whether the bot itself has exited, though processes that it left may still be running.
pub fn Bot.has_exited(self) -> Bool { leader.has_bot_exited(@child) }

// Returns what the bot has printed already, without waiting. The caller has to pass it on.
pub fn Bot.read_backlog(edit self) -> List<u8> {
  var backlog = List<u8>()
  while backlog.size < most_backlog_bytes
    and Net.read_some(@output, edit backlog, chunk_bytes) is :ok(count)
    and count > 0 {}
  @printed = proof_only(@printed + backlog)
  backlog
}

// Relays its output until the bot and its descendants have ended, and returns its exit code as a
// shell would. Returns none if they haven't by the deadline, or the task is canceled.
pub fn Bot.wait_for_exit(
  edit self,
  deadline: MonotonicTime = MonotonicTime.distant_future(),
) -> u8? {
  while @relay(deadline) is not none {}

  // A slow reader may have kept us past the deadline, while the bot ended in good time.
  time_left = if Exec.has_ended(@child) { forever } else { deadline - Clock.monotonic() }
  tasks.limit_waits(time_left, () => @await_end())
}

// Waits for it to end, notes whether it left processes, and returns its exit code. Returns none if
// the wait is cut short.
fn Bot.await_end(edit self) -> u8? {
  @left_processes = try exec.wait_and_kill_leftovers(@child)

  // A wait that reaped it could print the runtime's own message about those processes.
  Exec.defer_reaping(@child, true)
  leader.exit_code(exec.wait_for_end(@child))
}

// Writes to the bot's input, and returns whether all of `text` went in by the deadline.
pub fn Bot.send(self, text: Str, deadline: MonotonicTime) -> Bool {
  if Exec.has_ended(@child) { return false }
  input = Exec.stream(@child, :input) else panic("its input was reserved")
  tasks.limit_waits(deadline - Clock.monotonic(), () => Net.write(input, text)) is :sent
}

// Has the leader send the bot its signal to save, and returns whether that worked.
pub fn Bot.signal_to_save(self) -> Bool {
  not Exec.has_ended(@child) and Exec.signal(@child, leader.save_request, group: false) is :done
}

pub table Ending | description: Str {
  stopped        | "It was stopped."
  killed         | "It didn't stop in time, and was killed."
  unstoppable    | "It was sent SIGKILL, but wasn't seen to end."
  exited         | "It ended by itself."
}

// Sends SIGTERM, and SIGKILL after `grace`, even if the task is canceled.
pub fn Bot.stop(edit self, grace: Duration) -> Ending {
  tasks.uncanceled(forever, () => {
    ending = @terminate(grace)

    // Its last words may still be in the terminal.
    spool.write(@read_backlog())
    ending
  })
}

fn Bot.terminate(edit self, grace: Duration) -> Ending {
  if Exec.has_ended(@child) {
    _ = @await_end()
    return :exited
  }

  // If this can't be sent, the kill below still follows.
  _ = Exec.signal(@child, :term, group: true)
  if @wait_for_exit(Clock.monotonic() + grace) is not none { return :stopped }
  if exec.stop(@child, :kill, 0s) is :timed_out { :unstoppable } else { :killed }
}
