// Writes to standard output, and decides how far a slow reader may delay the bot. Output waits in
// the *spool*, and another task writes it out.
//
// 1. At first the spool is *pacing*. It holds one chunk at a time, so the reader sets the bot's
//    pace, as it would in a pipeline.
// 2. Once the bot is asked to save, or exits, its processes have deadlines, and mustn't spend their
//    time waiting for the reader. So from then on the spool is *buffering*, until it's full.
// 3. A wait for room in a full spool is a *holdup*. If the bot then doesn't confirm its save, or
//    its leftover processes are killed, the reader is to blame.
//
// Only a signal may interrupt a write. The runtime takes one that's cut in two for lost output,
// even if the rest follows, and turns the exit code 0 into 101.
import io
import tasks
import ./stopwatch

// Once this much is waiting, the spool is full.
const most_waiting_bytes = 32 << 20

// A slow reader keeps making a little room in a full spool, but still holds up whatever refills it
// within this time.
const refill_time = 500ms

// A reader that's keeping up empties the spool within this time.
const catch_up_time = 20ms

const piece_bytes = 65_536

// A pipe makes room for this much at a time. In a larger write, a slow reader would seem to pause.
const page_bytes = 4096

// A signal cancels a write, so that a stalled reader can't keep this program from ending. A reader
// that's still there gets this long to take more.
const longest_stall = 2s

const changed = tasks.Notify.new()
const broke = tasks.Notify.new()  // Its waiter needn't wake for every chunk.

shared port Spool = Waiting {
  enter,
  stage,
  size,
  add,
  first_bytes,
  remove,
  note_holdup,
  last_holdup,
}

default Spool = Waiting {}

type Stage = pacing | buffering | broken(io.Error) | ended

type Waiting {
  pieces: Deque<List<u8>> = Deque(),
  byte_count: Size = 0,
  current: Stage = :pacing,
  held_up_until: MonotonicTime? = none,
}

fn Waiting.enter(edit self, take stage: Stage) {
  @current = stage
  changed.wake_all()
  if @current is :broken(_) { broke.wake_all() }
}

fn Waiting.stage(self) -> Stage { @current }

fn Waiting.size(self) -> Size { @byte_count }

fn Waiting.add(edit self, chunk: [u8]) {
  // Small chunks are joined, or a bot that prints a byte at a time would take far more memory.
  if edit @pieces.last() is some(last) and last.size + chunk.size <= piece_bytes {
    last.extend(chunk)
  } else if not chunk.is_empty() {
    @pieces.push_back(copy chunk)
  }

  @byte_count += chunk.size
  changed.wake_all()
}

fn Waiting.first_bytes(self, most: Size) -> List<u8>? {
  piece = try @pieces.first()
  copy piece.first_items(most)
}

// Removes the start of the first piece, once that has been written.
fn Waiting.remove(edit self, count: Size) {
  @pieces[0].remove_range(0, count)
  if @pieces[0].is_empty() { @pieces.pop_front() }
  @byte_count -= count
  changed.wake_all()
}

fn Waiting.note_holdup(edit self, end: MonotonicTime) { @held_up_until = end }

fn Waiting.last_holdup(self) -> MonotonicTime? { @held_up_until }

// While the spool is pacing, this takes as long as the reader does.
pub fn write(chunk: [u8]) {
  if failure() is none { Spool.add(chunk) }

  // Without a turn for the writer, a flood would fill the spool however quick the reader was.
  if is_buffering() { _ = tasks.sleep(0s) } else { wait_for_writer(() => is_buffering()) }
}

pub fn start_buffering() {
  if Spool.stage() is :pacing { Spool.enter(:buffering) }
}

fn is_buffering() -> Bool { Spool.stage() is :buffering }

fn is_full() -> Bool { is_buffering() and Spool.size() >= most_waiting_bytes }

// Whether the bot has to wait for the reader, at either stage.
pub fn is_bot_waiting() -> Bool { is_full() or Spool.stage() is :pacing and Spool.size() > 0 }

// Returns false if the spool is still full at the deadline, or when the task is canceled.
pub fn wait_for_room(deadline: MonotonicTime) -> Bool {
  if not is_full() { return true }
  has_room = changed.wait_until(deadline - Clock.monotonic(), () => not is_full())
  Spool.note_holdup(Clock.monotonic())
  has_room
}

pub fn had_holdup_since(time: MonotonicTime) -> Bool {
  Spool.last_holdup() is some(end) and end >= time
}

pub fn had_holdup_just_now() -> Bool { had_holdup_since(Clock.monotonic() - refill_time) }

// Gives the reader an instant to take everything, and returns whether it did.
pub fn wait_for_catch_up() -> Bool { changed.wait_until(catch_up_time, () => Spool.size() == 0) }

// Waits until the reader has taken everything, or output is lost.
pub fn flush() { wait_for_writer(() => false) }

// A signal doesn't end this wait, since `drain` then limits it.
fn wait_for_writer(may_leave: nonblocking fn() -> Bool) {
  _ = tasks.uncanceled(forever, () => {
    changed.wait_until(forever, () => Spool.size() == 0 or failure() is not none or may_leave())
  })
}

// Why output is no longer written, if it isn't.
pub fn failure() -> io.Error? {
  if Spool.stage() is :broken(e) { e } else { none }
}

// Returns once output is lost, or the task is canceled.
pub fn wait_for_failure() { _ = broke.wait_until(forever, () => failure() is not none) }

// Runs `work` beside the task that writes, and waits until the reader has taken everything. After a
// signal, the reader has `time_to_read` for that.
pub fn write_during<R>(time_to_read: Duration, work: fn() -> R) -> R {
  tasks.all(
    () => {
      result = work()
      Spool.enter(:ended)
      result
    },
    () => {
      drain(time_to_read) catch e { Spool.enter(:broken(e)) }
    },
  ).0
}

fn drain(time_to_read: Duration) {
  if write_until_ended(forever, page_bytes) { return }
  if not tasks.uncanceled(time_to_read, () => write_until_ended(longest_stall, piece_bytes)) {
    fail io.error("standard output", :canceled)
  }
}

// Returns true once the spool has ended and is empty. Returns false if the reader has taken nothing
// for `stall`, or the task is canceled.
fn write_until_ended(stall: Duration, most_bytes: Size) -> Bool {
  while changed.wait_until(forever, () => Spool.size() > 0 or Spool.stage() is :ended) {
    piece = Spool.first_bytes(most_bytes) else return true
    written = tasks.limit_waits(stall, () => write_some(piece))
    if written == 0 { break }
    Spool.remove(written)
    stopwatch.tick()
  }

  false
}

// Returns how much it has written, which is all of `chunk` unless it's canceled or out of time.
fn write_some(chunk: [u8]) -> Size {
  match Stdout.write_unbuffered(chunk, more_ms: 0) {
    :done => chunk.size
    :torn(count) => count
    :canceled | :timed_out => 0
    :failed(cause) => fail io.error("standard output", cause)
    :malformed => fail io.error("standard output", :other)
  }
}
