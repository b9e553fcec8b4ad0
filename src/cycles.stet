// Finds the exact loops that a stream of lines ends in.
//
// For each period up to a limit, a Tracker counts how many of the latest lines equal the line that
// came that many before. So a line costs one comparison for each period, and only one lap's worth
// of lines is kept, however long a loop goes on.
part cycles_laws

pub type Period = Size where it >= 1

// The lines of `cycle`, printed `laps` times in a row.
pub data Loop { cycle: List<Text>, laps: Size }

// Whether each of the last `count` lines equals the one that came `period` lines before it.
pub spec fn echoes(lines: [Text], period: Int, count: Int) -> Bool {
  period >= 1
    and 0 <= count <= lines.size - period
    and every at in lines.size - count..lines.size { lines[at] == lines[at - period] }
}

// Whether `count` is the most lines that `echoes` is true of.
pub spec fn is_longest_echo(lines: [Text], period: Int, count: Int) -> Bool {
  before = lines.size - count - 1
  echoes(lines, period, count) and (before < period or lines[before] != lines[before - period])
}

// How many of the last lines equal the one that came `period` lines before.
pub spec fn echo_count(lines: [Text], period: Int) -> Int {
  claim if 1 <= period <= lines.size { is_longest_echo(lines, period, result) } else { result == 0 }

  last = lines.size - 1
  if not (1 <= period <= last) or lines[last] != lines[last - period] { return 0 }
  echo_count(lines[..last], period) + 1
}

// Whether `lines` end with `laps` copies of `cycle`.
pub spec fn ends_with_laps(lines: [Text], cycle: [Text], laps: Int) -> Bool {
  echoes(lines, cycle.size, (laps - 1) * cycle.size) and lines[lines.size - cycle.size..] == cycle
}

// Whether `lines` end with `laps` copies of some run of up to `longest` lines.
pub spec fn ends_with_some_laps(lines: [Text], laps: Int, longest: Int) -> Bool {
  any period in 1..=longest { echo_count(lines, period) >= (laps - 1) * period }
}

// Whether `cycle` is some shorter run of lines, written out two or more times.
pub spec fn has_shorter_unit(cycle: [Text]) -> Bool {
  any unit in 1..cycle.size {
    cycle.size % unit == 0 and echoes(cycle, unit, cycle.size - unit)
  }
}

// Whether the last line completes the second or a later lap of a loop of `period` lines.
pub spec fn completes_lap(lines: [Text], period: Int) -> Bool {
  run = echo_count(lines, period)
  run >= period >= 1 and run % period == 0 and not has_shorter_unit(lines[lines.size - period..])
}

// Whether the last line completes a lap of `found`, which has all of its laps counted.
pub spec fn is_completed(found: Loop, lines: [Text], longest: Int) -> Bool {
  period = found.cycle.size
  period <= longest
    and ends_with_laps(lines, found.cycle, found.laps)
    and not has_shorter_unit(found.cycle)
    and completes_lap(lines, period)
    and (found.laps - 1) * period == echo_count(lines, period)
}

// Whether `loops` are all those that the last line completes a lap of, shortest first.
pub spec fn are_completed(loops: [Loop], lines: [Text], longest: Int) -> Bool {
  are_real = every found in loops { is_completed(found, lines, longest) }
  misses_none = every period in 1..=longest {
    if completes_lap(lines, period) {
      any found in loops { found.cycle.size == period }
    }
  }

  are_in_order = every later in 0..loops.size {
    every earlier in 0..later { loops[earlier].cycle.size < loops[later].cycle.size }
  }

  are_real and misses_none and are_in_order
}

// Whether `lines` end anywhere in a loop of `period` lines that has had two laps.
pub spec fn is_in_loop(lines: [Text], period: Int) -> Bool {
  run = echo_count(lines, period)
  run >= period >= 1 and not has_shorter_unit(lines[lines.size - run - period..lines.size - run])
}

pub type Tracker {
  pub readonly longest: Period,
  recent: Deque<Text> = Deque(),  // The newest line is first.
  runs: List<Size> = [],          // `runs[period - 1]` lines echo at that period.
  pub readonly history: ProofOnly<List<Text>> = proof_only([]),
}
  claim @recent.size == @runs.size == min(@history.size, @longest)
  claim every back in 0..@recent.size { @recent[back] == @history[@history.size - 1 - back] }
  claim every back in 0..@runs.size { is_longest_echo(@history, back + 1, @runs[back]) }
  claim every back in 0..@runs.size { @runs[back] == echo_count(@history, back + 1) }

// Returns a Tracker of loops that have up to `longest` lines.
pub fn Tracker.new(longest: Period) -> Tracker {
  claim result.history.size == 0 and result.longest == longest

  Tracker { longest }
}

pub fn Tracker.push(edit self, line: Str) {
  claim @history == old @history + [line] and @longest == old @longest

  for back in 0..@runs.size {
    @runs[back] = if @recent[back] == line { @runs[back] + 1 } else { 0 }
  }

  @recent.push_front(line)
  if @runs.size < @longest { @runs.push(0) } else { @recent.pop_back() }
  @history = proof_only(@history + [line])
}

// Returns the loops that the latest line completed a lap of, shortest first. Each has had at least
// two laps. Laps are counted from where the loop was entered, so that's where its cycle begins.
pub fn Tracker.completed_loops(self) -> List<Loop> {
  claim are_completed(result, @history, @longest)

  var loops = List<Loop>()
  for back, run in @runs {
    period = back + 1
    if run >= period and run % period == 0 and not @repeats_within(period) {
      loops.push(Loop { cycle: @last_lines(period), laps: run / period + 1 })
    }
  }

  loops
}

// Whether the output ends with `laps` or more laps of some loop.
pub fn Tracker.has_laps(self, laps: Size) -> Bool {
  proved require laps >= 2
  claim result == ends_with_some_laps(@history, laps, @longest)

  for back, run in @runs {
    if run >= (laps - 1) * (back + 1) { return true }
  }

  false
}

// Whether the last `count` lines are made of a shorter unit.
fn Tracker.repeats_within(self, count: Size) -> Bool {
  require count <= @runs.size
  claim result == has_shorter_unit(@history[@history.size - count..])

  for unit in 1..count {
    if @runs[unit - 1] >= count - unit and count % unit == 0 { return true }
  }

  false
}

fn Tracker.last_lines(self, count: Size) -> List<Text> {
  require count <= @recent.size
  claim result == @history[@history.size - count..]

  List.filled_by(count, at => copy @recent[count - 1 - at])
}
