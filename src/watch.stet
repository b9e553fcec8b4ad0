// Decides when a bot has gone in circles for too long. A verdict only ever comes with a line of
// output, so silence can't cause one.
import ./cycles
import ./journal { Entry, Gain, Journal, Observation }

pub type Repeats = Int where 2 <= it <= 1 << 56

pub data Rules {
  repeats: Repeats,             // How many laps an exact loop is allowed.
  longest_loop: cycles.Period,  // The most lines that one lap can have.
  wander: Size,                 // How many familiar lines in a row are allowed.
  memory: Size,                 // How many lines back a familiar one may have been seen.
  patience: Duration,           // How long the bot has to get out, once it has used up either.
  context: Size,                // How many lines to keep of the way in.
}

// A run of `line_count` familiar lines, and how often it was in each state.
pub data Wandering { line_count: Size, visits: Map<Text, Int> }

pub type Finding = exact(cycles.Loop) | wandering(Wandering)

// `line_number` is that of the line that used up the allowance.
pub data Verdict { finding: Finding, entry: Entry, line_number: Int, last_gain: Gain? }

// The states of all the lines since the last new progress.
pub spec fn since_progress(log: [Observation]) -> [Text] {
  claim result.size <= log.size
  claim every at, state in result { state == log[log.size - result.size + at].state }

  seen = log.last() else return []
  earlier = log[..log.size - 1]
  if journal.is_progress(earlier, seen) { [] } else { since_progress(earlier) + [seen.state] }
}

pub type Watch { pub readonly rules: Rules, past: Journal, stretch: Stretch }
  claim is_kept_by(@past, @rules)
  claim @stretch.tracker.longest == @rules.longest_loop
  claim @stretch.tracker.history == since_progress(@past.log)

spec fn is_kept_by(past: Journal, rules: Rules) -> Bool {
  past.memory.span == rules.memory
    and past.reach == 2 * rules.longest_loop
    and past.context == rules.context
}

// All that counts against the allowance. New progress replaces it with an empty one.
type Stretch {
  tracker: cycles.Tracker,
  suspects: Map<Size, Suspect> = Map(),  // The latest loop of each period.
  streak: Streak? = none,
}

// The familiar lines since the last unfamiliar one.
type Streak { suspect: Suspect, wandering: Wandering = Wandering { line_count: 0, visits: Map() } }

// Some repetition that's under way. It's overdue once it has printed all that it's allowed to.
type Suspect { entry: Entry, overdue_since: MonotonicTime? = none }

pub fn Watch.new(rules: Rules) -> Watch {
  // The journal has to look back past the first two laps of any loop.
  past = Journal.new(rules.memory, 2 * rules.longest_loop, rules.context)
  Watch { rules, past, stretch: Stretch.new(rules) }
}

fn Stretch.new(rules: Rules) -> Stretch {
  Stretch { tracker: cycles.Tracker.new(rules.longest_loop) }
}

// Every line that it has observed.
pub spec fn Watch.log(self) -> [Observation] { @past.log }

pub fn Watch.observe(edit self, seen: Observation) -> Verdict? {
  spec is_progress = journal.is_progress((old self).log(), seen)
  claim @log() == (old self).log() + [seen] and @rules == old @rules

  // New progress resets the allowance.
  claim if is_progress {
    result is none
      and @stretch.tracker.history.size == 0
      and @stretch.suspects.is_empty()
      and @stretch.streak is none
  }

  // Regaining an item doesn't.
  claim if not is_progress {
    @stretch.tracker.history == old @stretch.tracker.history + [seen.state]
  }

  // A reported loop has really had its laps since the last progress, and has no shorter unit.
  claim if result is some(verdict) and verdict.finding is :exact(found) {
    found.laps >= @rules.repeats
      and cycles.ends_with_laps(since_progress(@log()), found.cycle, found.laps)
      and not cycles.has_shorter_unit(found.cycle)
  }

  novelty = @past.record(seen)
  if novelty is :progress {
    @stretch = Stretch.new(@rules)
    return none
  }

  @stretch.tracker.push(seen.state)
  if novelty is :familiar { @stretch.extend_streak(seen, @past) } else { @stretch.streak = none }
  (finding, entry) = try (@stretch.outlasting_loop(seen.time, @past, @rules)
    else @stretch.outlasting_streak(seen.time, @rules))
  Verdict { finding, entry, line_number: seen.line.number, last_gain: @past.last_gain }
}

// Returns the shortest loop that has outlasted its allowance. Every loop is followed, since a
// short one may keep starting and ending inside a longer one.
fn Stretch.outlasting_loop(
  edit self,
  now: MonotonicTime,
  past: Journal,
  rules: Rules,
) -> (Finding, Entry)? {
  proved require past.reach == 2 * @tracker.longest and @tracker.history.size <= past.log.size

  for found in @tracker.completed_loops() {
    period = found.cycle.size
    if found.laps == 2 {
      @suspects[period] = Suspect { entry: past.entry_of_last(2 * period) }
    }

    edit suspect = @suspects.get(period) else panic("every loop has a second lap")
    if found.laps >= rules.repeats and suspect.stays_overdue(now, rules.patience) {
      return (:exact(found), suspect.entry)
    }
  }

  none
}

fn Stretch.extend_streak(edit self, seen: Observation, past: Journal) {
  proved require past.reach >= 1 and past.log.size >= 1

  var streak = @streak.take() else Streak { suspect: Suspect { entry: past.entry_of_last(1) } }
  streak.wandering.line_count += 1
  streak.wandering.visits.increment(seen.state)
  @streak = streak
}

fn Stretch.outlasting_streak(edit self, now: MonotonicTime, rules: Rules) -> (Finding, Entry)? {
  edit streak = @streak else return none
  if streak.wandering.line_count < rules.wander { return none }
  if not streak.suspect.stays_overdue(now, rules.patience) { return none }

  // The lines of an exact loop are familiar too, but it has an allowance of its own. Two laps
  // wouldn't do here: output that never settles into one loop can end with two laps at every line,
  // and would never be stopped. With three, it can't.
  if @tracker.has_laps(3) { return none }
  (:wandering(streak.wandering), streak.suspect.entry)
}

// Notes that the suspect is overdue, and returns whether it has been for `patience`.
fn Suspect.stays_overdue(edit self, now: MonotonicTime, patience: Duration) -> Bool {
  since = @overdue_since else now
  @overdue_since = since
  now - since >= patience
}
