// Keeps the time that counts toward --patience. A *pause* is a stretch in which this program is
// suspended, or waits for a reader that takes nothing. The bot can't show its way out of a loop
// then, so only the start of one counts.
//
// Nothing announces SIGSTOP, so a pause is known by its lack of *ticks*. There's one whenever the
// reader takes some output, and they keep coming while nothing waits for it.
import exec
import net
import tasks
import ./spool

const tick_interval = 250ms
const most_per_pause = 1s

shared port Stopwatch = Count { advance_to }
default Stopwatch = Count {}

type Count {
  time: MonotonicTime = MonotonicTime.distant_past(),
  last_tick: MonotonicTime = MonotonicTime.distant_past(),
}
  claim @time <= @last_tick

fn Count.advance_to(edit self, now: MonotonicTime) -> MonotonicTime {
  spec passed = now - old @last_tick

  // No pause costs over a second, and none stops the time altogether.
  claim if passed >= 0s {
    result - old @time == if passed <= 1s { passed } else { 1s }
  }

  claim @time == result and @last_tick == now

  @time += min(now - @last_tick, most_per_pause)
  @last_tick = now
  @time
}

// Ends any pause, and returns the time that has counted, from an arbitrary start.
pub fn tick() -> ignorable MonotonicTime { Stopwatch.advance_to(Clock.monotonic()) }

// Runs until the task is canceled.
pub fn keep_ticking() {
  // A socket only wakes its writer once it's nearly empty, so its reader is watched from here.
  output = Exec.standard_stream(:output)
  var unread = 0
  while tasks.sleep(tick_interval) is :woke {
    was_unread = unread
    if output is :ok(stream) { unread = Net.unacked_bytes(stream) }
    if not spool.is_bot_waiting() or unread < was_unread { tick() }
  }
}
