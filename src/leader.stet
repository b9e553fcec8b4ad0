// The *leader* is a second copy of this program, which starts the bot and leads its session.
//
// When a session's leader exits, Linux sends SIGHUP to the job in its terminal's foreground. If a
// script led the session, its exit would end its helpers before they had had their grace. So the
// leader runs the bot as a job, as a shell would, and takes the terminal back before it exits.
import exec
import io
import net
import sockets
import system
import tasks
import unix

// Tells the leader to send the bot its signal to save. That may be SIGTERM, which the leader can't
// just pass on, since the one that stops the bot goes to both of them.
pub const save_request = unix.SignalKind.usr1

// The variable that makes this program a leader.
const marker = "CIRCLES_IS_LEADER"

pub type StartFailure = not_runnable | failed(system.FsError)

// Starts a leader, with this program's own command line, and waits until it has started the bot or
// has said why it can't. The leader's own errors come back by a pipe, and the bot's go with its
// output.
pub fn start(options: exec.Start) -> exec.Child {
  command = exec.any_program("/proc/self/exe", Env.args().map(word => "{word}"))
  settings: List<exec.EnvVar> = [exec.EnvVar { name: marker, value: "1" }]
  child = match exec.start(command, exec.Start { ..options, error: :pipe, settings }) {
    :started(started) => started
    :not_runnable => fail StartFailure.not_runnable
    :failed(cause) => fail StartFailure.failed(cause)
  }

  errors = errors_of(child)
  var message = List<u8>()
  tasks.uncanceled(forever, () => {
    while not message.ends_with("\n") and Net.read(errors, edit message, 4096) is :ok(_) {}
  })

  if not message.trim().is_empty() { io.print_error(message.trim().utf8_lossy()) }
  child
}

// Only the leader has this pipe open, so it ends when the bot exits, whatever that leaves running.
fn errors_of(child: exec.Child) -> net.ConnId {
  Exec.stream(child, :error) else panic("its errors go to a pipe")
}

// Returns true once this leader's bot has exited, or false if the task is canceled first.
pub fn await_bot_exit(child: exec.ChildId) -> Bool {
  var unwanted = List<u8>()
  while Net.read(errors_of(child), edit unwanted, 4096) is :ok(_) {}
  not tasks.is_canceled()
}

pub fn has_bot_exited(child: exec.Child) -> Bool {
  var unwanted = List<u8>()
  Net.read_some(errors_of(child), edit unwanted, 4096) is not :ok(_)
}

pub fn is_this_process() -> Bool { Env.get(marker) is not none }

// Runs the bot, and returns its exit code.
pub fn run(program: Setting, arguments: [Text], save_signal: unix.SignalKind?) -> u8 {
  options = exec.Start {
    input: :inherit,
    output: :inherit,
    error: :same_as_output,
    group: :new_group,
    passes_inherited_fds: true,
    settings: [exec.unset(marker)],
  }

  sockets.receive_signals([:term, save_request], signals => {
    // It's detached and never reaped, or the rest of its group would be killed when it exits.
    job = match exec.start_detached(exec.any_program(program, arguments), options) {
      :started(child) => child
      :not_runnable => fail StartFailure.not_runnable
      :failed(cause) => fail StartFailure.failed(cause)
    }

    Exec.defer_reaping(job, true)

    // A request to save has to fail if the bot has closed its input, so nobody else may hold that.
    if save_signal is none { Net.close(standard_stream(:input)) }
    in_foreground(job, () => {
      io.print_error("")  // An empty line tells `start` that the bot is running.
      await_exit(job, signals, save_signal)
    })
  })
}

fn standard_stream(which: exec.Stream) -> net.ConnId {
  match Exec.standard_stream(which) {
    :ok(stream) => stream
    :failed(cause) => fail StartFailure.failed(cause)
  }
}

fn in_foreground(job: exec.Child, wait: fn() -> u8) -> u8 {
  terminal = standard_stream(:output)

  // These fail if the job has ended already. If it used the terminal first, it has been paused.
  _ = Exec.set_foreground(terminal, job)
  _ = Exec.signal(job, :cont, group: true)
  code = wait()
  _ = Exec.reclaim_foreground(terminal)
  code
}

fn await_exit(job: exec.Child, signals: sockets.SignalQueue, save_signal: unix.SignalKind?) -> u8 {
  loop {
    (ending, received) = tasks.race(() => exec.wait_for_end(job), () => signals.next())
    if exit_code(ending) is some(code) { return code }

    // Its helpers are left out, since a signal that they don't expect would end them.
    if received == save_request and save_signal is some(kind) {
      _ = Exec.signal(job, kind, group: false)
    }
  }
}

// Returns a child's exit code as a shell would, or none if it wasn't seen to end.
pub fn exit_code(ending: exec.StopResult) -> u8? {
  match ending {
    :exited(code) => u8(code)
    :killed(signal) => u8(128 + signal)
    :gone | :timed_out => none
  }
}
