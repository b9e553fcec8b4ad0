// Decides when a bot has gone in circles for too long. A verdict only ever comes with a line of
// output, so silence can't cause one.
import ./cycles
import ./journal { Entry, Journal, Observation }
import ./verdicts { Finding, Rules, Verdict, Wandering, familiar_run, since_progress }

pub type Watch { pub readonly rules: Rules, past: Journal, stretch: Stretch }
  claim is_kept_by(@past, @rules)
  claim @stretch.tracker.longest == @rules.longest_loop
  claim @stretch.tracker.history == since_progress(@past.log)
  claim is_streak_of(@stretch.streak, @past.log, @rules)

spec fn is_kept_by(past: Journal, rules: Rules) -> Bool {
  past.memory.span == rules.memory
    and past.reach == 2 * rules.longest_loop
    and past.context == rules.context
}

// All that counts against the allowance. New progress replaces it with an empty one.
type Stretch {
  tracker: cycles.Tracker,
  suspects: Map<Size, Suspect> = Map(),  // The latest loop of each period.
  streak: Streak? = none,
}

// The familiar lines since the last unfamiliar one.
type Streak { suspect: Suspect, wandering: Wandering = Wandering { line_count: 0, visits: Map() } }

// Some repetition that's under way. It's overdue once it has printed all that it's allowed to.
type Suspect { entry: Entry, overdue_since: MonotonicTime? = none }

spec fn is_streak_of(streak: Streak?, log: [Observation], rules: Rules) -> Bool {
  run = familiar_run(log, rules.memory)
  Streak { suspect, wandering } = streak else return run.size == 0
  run.size > 0
    and verdicts.is_tally(wandering, run)
    and suspect.began_at(log, log.size - run.size, rules.wander, rules.context)
}

// Whether this is the suspect for lines that began at `log[first]`, with an allowance of lines.
spec fn Suspect.began_at(
  self,
  log: [Observation],
  first: Int,
  allowance: Int,
  context: Int,
) -> Bool {
  journal.is_way_in(@entry, log, first, context)
    and @overdue_since == verdicts.used_up_at(log, first, allowance)
}

pub fn Watch.new(rules: Rules) -> Watch {
  // The journal has to look back past the first two laps of any loop.
  past = Journal.new(rules.memory, 2 * rules.longest_loop, rules.context)
  Watch { rules, past, stretch: Stretch.new(rules) }
}

fn Stretch.new(rules: Rules) -> Stretch {
  Stretch { tracker: cycles.Tracker.new(rules.longest_loop) }
}

// Every line that it has observed.
pub spec fn Watch.log(self) -> [Observation] { @past.log }

pub fn Watch.observe(edit self, seen: Observation) -> Verdict? {
  spec is_progress = journal.is_progress((old self).log(), seen)
  claim @log() == (old self).log() + [seen] and @rules == old @rules

  // New progress resets the allowance.
  claim if is_progress {
    result is none
      and @stretch.tracker.history.size == 0
      and @stretch.suspects.is_empty()
      and @stretch.streak is none
  }

  // Regaining an item doesn't.
  claim if not is_progress {
    @stretch.tracker.history == old @stretch.tracker.history + [seen.state]
  }

  // A reported loop has really had its laps since the last progress, and has no shorter unit.
  claim if result is some(verdict) and verdict.finding is :exact(found) {
    found.laps >= @rules.repeats
      and cycles.ends_with_laps(since_progress(@log()), found.cycle, found.laps)
      and not cycles.has_shorter_unit(found.cycle)
  }

  // Reported wandering really happened, and began where it's said to.
  claim if result is some(verdict) and verdict.finding is :wandering(found) {
    verdicts.is_true_wandering(found, @log(), @rules)
      and journal.is_way_in(verdict.entry, @log(), @log().size - found.line_count, @rules.context)
  }

  novelty = @past.record(seen)
  if novelty is :progress {
    @stretch = Stretch.new(@rules)
    return none
  }

  @stretch.tracker.push(seen.state)
  if novelty is :familiar {
    extend_streak(edit @stretch.streak, seen, @past, @rules)
  } else {
    @stretch.streak = none
  }

  (finding, entry) =
    try (@stretch.outlasting_loop(seen.time, @past, @rules) else @outlasting_streak(seen.time))
  Verdict { finding, entry, line_number: seen.line.number, last_gain: @past.last_gain }
}

// Returns the shortest loop that has outlasted its allowance. Every loop is followed, since a
// short one may keep starting and ending inside a longer one.
fn Stretch.outlasting_loop(
  edit self,
  now: MonotonicTime,
  past: Journal,
  rules: Rules,
) -> (Finding, Entry)? {
  proved require past.reach == 2 * @tracker.longest and @tracker.history.size <= past.log.size

  for found in @tracker.completed_loops() {
    period = found.cycle.size
    if found.laps == 2 {
      @suspects[period] = Suspect { entry: past.entry_of_last(2 * period) }
    }

    edit suspect = @suspects.get(period) else panic("every loop has a second lap")
    if found.laps == rules.repeats { suspect.overdue_since = now }
    if found.laps >= rules.repeats and suspect.is_out_of_time(now, rules.patience) {
      return (:exact(found), suspect.entry)
    }
  }

  none
}

// Adds `seen`, which is a familiar line and the latest in the journal.
fn extend_streak(edit latest: Streak?, seen: Observation, past: Journal, rules: Rules) {
  proved require is_kept_by(past, rules)
    and past.log.size > 0
    and identical(past.log[past.log.size - 1], seen)
  proved require is_streak_of(latest, past.log[..past.log.size - 1], rules)
  proved require familiar_run(past.log, rules.memory)
    == familiar_run(past.log[..past.log.size - 1], rules.memory) + [seen.state]
  claim is_streak_of(latest, past.log, rules)

  var streak = latest.take() else Streak { suspect: Suspect { entry: past.entry_of_last(1) } }
  streak.wandering.line_count += 1
  streak.wandering.visits.increment(seen.state)
  if streak.wandering.line_count == rules.wander { streak.suspect.overdue_since = seen.time }
  latest = streak
}

fn Watch.outlasting_streak(self, now: MonotonicTime) -> (Finding, Entry)? {
  streak = try @stretch.streak
  if not streak.suspect.is_out_of_time(now, @rules.patience) { return none }

  // The lines of an exact loop are familiar too, but it has an allowance of its own. Two laps
  // wouldn't do here: output that never settles into one loop can end with two laps at every line,
  // and would never be stopped. With three, it can't.
  if @stretch.tracker.has_laps(3) { return none }
  (:wandering(streak.wandering), streak.suspect.entry)
}

fn Suspect.is_out_of_time(self, now: MonotonicTime, patience: Duration) -> Bool {
  @overdue_since is some(since) and now - since >= patience
}
