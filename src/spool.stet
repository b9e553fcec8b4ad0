// Writes to standard output. Output waits in the *spool*, and another task writes it out. Until
// the spool is opened, it holds just one chunk at a time, so the reader sets the pace.
//
// Only a signal may interrupt a write. The runtime takes one that's cut in two for lost output,
// even if the rest follows, and turns the exit code 0 into 101.
import io
import tasks
import ./stopwatch

// Once this much is waiting, the spool is full.
const most_waiting_bytes = 32 << 20

const piece_bytes = 65_536

// A pipe makes room for this much at a time. In a larger write, a slow reader would seem to pause.
const page_bytes = 4096

// A signal cancels a write, so that a stalled reader can't keep this program from ending. A reader
// that's still there gets this long to take more.
const longest_stall = 2s

const changed = tasks.Notify.new()

shared port Spool = Waiting { enter, stage, size, add, first_bytes, remove }
default Spool = Waiting {}

type Stage = closed | open | broken(io.Error) | ended

type Waiting { pieces: Deque<List<u8>> = Deque(), byte_count: Size = 0, current: Stage = :closed }

fn Waiting.enter(edit self, take stage: Stage) {
  @current = stage
  changed.wake_all()
}

fn Waiting.stage(self) -> Stage { @current }

fn Waiting.size(self) -> Size { @byte_count }

fn Waiting.add(edit self, chunk: [u8]) {
  // Small chunks are joined, or a bot that prints a byte at a time would take far more memory.
  if edit @pieces.last() is some(last) and last.size + chunk.size <= piece_bytes {
    last.extend(chunk)
  } else if not chunk.is_empty() {
    @pieces.push_back(copy chunk)
  }

  @byte_count += chunk.size
  changed.wake_all()
}

fn Waiting.first_bytes(self, most: Size) -> List<u8>? {
  piece = try @pieces.first()
  copy piece.first_items(most)
}

// Removes the start of the first piece, once that has been written.
fn Waiting.remove(edit self, count: Size) {
  @pieces[0].remove_range(0, count)
  if @pieces[0].is_empty() { @pieces.pop_front() }
  @byte_count -= count
  changed.wake_all()
}

// Unless the spool is open, this takes as long as the reader does.
pub fn write(chunk: [u8]) {
  if failure() is none { Spool.add(chunk) }

  // Without a turn for the writer, a flood would fill the spool however quick the reader was.
  if is_open() { _ = tasks.sleep(0s) } else { wait_for_writer(() => is_open()) }
}

// From now on, the reader can't hold anything up until the spool is full.
pub fn open() {
  if Spool.stage() is :closed { Spool.enter(:open) }
}

pub fn is_open() -> Bool { Spool.stage() is :open }

// Waits until the reader has taken everything, or output is lost.
pub fn flush() { wait_for_writer(() => false) }

// A signal doesn't end this wait, since `drain` then limits it.
fn wait_for_writer(may_leave: nonblocking fn() -> Bool) {
  _ = tasks.uncanceled(forever, () => {
    changed.wait_until(forever, () => Spool.size() == 0 or failure() is not none or may_leave())
  })
}

// Why output is no longer written, if it isn't.
pub fn failure() -> io.Error? {
  if Spool.stage() is :broken(e) { e } else { none }
}

// Returns once output is lost, or the task is canceled.
pub fn wait_for_failure() { _ = changed.wait_until(forever, () => failure() is not none) }

// Whether the reader leaves output waiting for more than an instant.
pub fn is_reader_behind() -> Bool { not changed.wait_until(20ms, () => Spool.size() == 0) }

pub fn is_full() -> Bool { is_open() and Spool.size() >= most_waiting_bytes }

// Whether the bot has to wait for the reader.
pub fn is_holding_up() -> Bool { is_full() or Spool.stage() is :closed and Spool.size() > 0 }

// Returns false if it's still full at the deadline, or the task is canceled.
pub fn wait_for_room(deadline: MonotonicTime) -> Bool {
  changed.wait_until(deadline - Clock.monotonic(), () => not is_full())
}

// Runs `work` beside the task that writes, and waits until the reader has taken everything. After a
// signal, the reader has `time_after_signal` for that.
pub fn write_during<R>(time_after_signal: Duration, work: fn() -> R) -> R {
  tasks.all(
    () => {
      result = work()
      Spool.enter(:ended)
      result
    },
    () => {
      drain(time_after_signal) catch e { Spool.enter(:broken(e)) }
    },
  ).0
}

fn drain(time_after_signal: Duration) {
  if write_until_ended(forever, page_bytes) { return }
  if not tasks.uncanceled(time_after_signal, () => write_until_ended(longest_stall, piece_bytes)) {
    fail io.error("standard output", :canceled)
  }
}

// Returns true once the spool has ended and is empty. Returns false if the reader has taken nothing
// for `stall`, or the task is canceled.
fn write_until_ended(stall: Duration, most_bytes: Size) -> Bool {
  while changed.wait_until(forever, () => Spool.size() > 0 or Spool.stage() is :ended) {
    piece = Spool.first_bytes(most_bytes) else return true
    written = tasks.limit_waits(stall, () => write_some(piece))
    if written == 0 { break }
    Spool.remove(written)
    stopwatch.tick()
  }

  false
}

// Returns how much it has written, which is all of `chunk` unless it's canceled or out of time.
fn write_some(chunk: [u8]) -> Size {
  match Stdout.write_unbuffered(chunk, more_ms: 0) {
    :done => chunk.size
    :torn(count) => count
    :canceled | :timed_out => 0
    :failed(cause) => fail io.error("standard output", cause)
    :malformed => fail io.error("standard output", :other)
  }
}
