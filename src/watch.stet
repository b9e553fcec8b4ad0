// Decides when a bot has gone in circles for too long. A verdict only ever comes with a compared
// line, so neither silence nor a skipped line can cause one.
import ./cycles
import ./journal { Journal, Observation, compared }
import ./transcript { Mark }
import ./verdicts { Finding, Rules, Verdict, Wandering, familiar_run, since_progress }

pub type Watch { pub readonly rules: Rules, past: Journal, stretch: Stretch }
  claim is_kept_by(@past, @rules)
  claim @stretch.tracker.longest == @rules.longest_loop
  claim @stretch.tracker.history == since_progress(@past.log)
  claim is_streak_of(@stretch.streak, @past.log, @rules)
  claim every period in 1..=@rules.longest_loop {
    follows(@stretch.suspects, period, @past.log, @rules)
  }

spec fn is_kept_by(past: Journal, rules: Rules) -> Bool {
  past.memory.span == rules.memory
    and past.transcript.most_marks == 2 * rules.longest_loop
    and past.transcript.context == rules.context
}

// All that counts against the allowance. New progress replaces it with an empty one.
type Stretch {
  tracker: cycles.Tracker,
  suspects: Map<Size, Suspect> = Map(),  // The latest loop of each period.
  streak: Streak? = none,
}

// The familiar lines since the last unfamiliar one.
type Streak { suspect: Suspect, wandering: Wandering = Wandering { line_count: 0, visits: Map() } }

// Some repetition that's under way. It's overdue once it has printed all that it's allowed to.
type Suspect { start: Mark, overdue_since: MonotonicTime? = none }

// Whether `suspects` has the right one for any loop of `period` lines that the log ends in.
spec fn follows(
  suspects: Map<Size, Suspect>,
  period: Size,
  log: [Observation],
  rules: Rules,
) -> Bool {
  first = compared(log).size - verdicts.lines_in_loop(log, period)
  not cycles.is_in_loop(since_progress(log), period)
    or suspects.get(period) is some(suspect)
      and suspect.began_at(log, first, rules.repeats * period, rules.context)
}

spec fn is_streak_of(streak: Streak?, log: [Observation], rules: Rules) -> Bool {
  run = familiar_run(log, rules.memory)
  Streak { suspect, wandering } = streak else return run.size == 0
  run.size > 0
    and verdicts.is_tally(wandering, run)
    and suspect.began_at(log, compared(log).size - run.size, rules.wander, rules.context)
}

// Whether this is the suspect for the compared lines from `first` on, with an allowance of lines.
spec fn Suspect.began_at(
  self,
  log: [Observation],
  first: Int,
  allowance: Int,
  context: Int,
) -> Bool {
  transcript.is_mark_of(@start, log, first, context)
    and @overdue_since == verdicts.used_up_at(log, first, allowance)
}

pub fn Watch.new(rules: Rules) -> Watch {
  // The journal has to look back past the first two laps of any loop.
  past = Journal.new(rules.memory, 2 * rules.longest_loop, rules.context)
  Watch { rules, past, stretch: Stretch.new(rules) }
}

fn Stretch.new(rules: Rules) -> Stretch {
  Stretch { tracker: cycles.Tracker.new(rules.longest_loop) }
}

// Every line that it has observed.
pub spec fn Watch.log(self) -> [Observation] { @past.log }

pub fn Watch.observe(edit self, seen: Observation) -> Verdict? {
  spec is_progress = journal.is_progress((old self).log(), seen)
  claim @log() == (old self).log() + [seen] and @rules == old @rules

  // New progress resets the allowance.
  claim if is_progress {
    result is none
      and @stretch.tracker.history.size == 0
      and @stretch.suspects.is_empty()
      and @stretch.streak is none
  }

  // Regaining an item doesn't, and nor does a score that's no better than before.
  claim if not is_progress and seen.state() is some(state) {
    @stretch.tracker.history == old @stretch.tracker.history + [state]
  }

  // Any other skipped line leaves the laps, the familiar lines in a row and the timers alone.
  claim if not is_progress and seen.state() is none {
    result is none and identical(@stretch, old @stretch)
  }

  // A verdict comes just when one is due, and it's true.
  claim (result is not none) == verdicts.is_due(@log(), @rules)
  claim if result is some(verdict) { verdicts.is_true(verdict, @log(), @rules) }

  novelty = @past.record(seen)
  if novelty is :progress {
    @stretch = Stretch.new(@rules)
    return none
  }

  state = try seen.state()
  @stretch.tracker.push(state)
  if novelty is :familiar {
    extend_streak(edit @stretch.streak, state, seen.time, @past, @rules)
  } else {
    @stretch.streak = none
  }

  loops = @stretch.tracker.completed_loops()
  follow_loops(edit @stretch.suspects, loops, seen.time, @past, @rules)
  (finding, start) = try (@outlasting_loop(loops, seen.time) else @outlasting_streak(seen.time))
  skipped_count = @past.transcript.skipped_count - start.skipped_before
  Verdict {
    finding,
    way_in: start.way_in.lines(),
    first_line_number: start.line_number,
    last_line_number: seen.line.number,
    skipped_count,
    last_gain: @past.last_gain,
  }
}

// Whether the log's last line was compared, arrived at `now`, and had no new progress.
spec fn has_stalled(log: [Observation], now: MonotonicTime) -> Bool {
  log.last() is some(seen)
    and seen.state() is not none
    and seen.time == now
    and not journal.is_progress(before_last(log), seen)
}

// Counts the laps that the latest line completed. Every loop is followed, since a short one may
// keep starting and ending inside a longer one.
fn follow_loops(
  edit suspects: Map<Size, Suspect>,
  loops: [cycles.Loop],
  now: MonotonicTime,
  past: Journal,
  rules: Rules,
) {
  spec earlier = before_last(past.log)
  spec states = since_progress(past.log)
  proved require is_kept_by(past, rules) and has_stalled(past.log, now)
  proved require cycles.are_completed(loops, states, rules.longest_loop)
  proved require every period in 1..=rules.longest_loop {
    follows(suspects, period, earlier, rules)
  }

  claim every period in 1..=rules.longest_loop { follows(suspects, period, past.log, rules) }

  for at, found in loops {
    invariant every done in loops[..at] { follows(suspects, done.cycle.size, past.log, rules) }
    invariant every period: Size {
      (any done in loops[..at] { done.cycle.size == period })
        or identical(suspects.get(period), (old suspects).get(period))
    }

    follow_loop(edit suspects, found, now, past, rules)
  }

  prove every period in 1..=rules.longest_loop { follows(suspects, period, past.log, rules) } by {
    if not cycles.completes_lap(states, period) {
      mid_lap_needs_no_change(old suspects, period, past.log, now, rules)
    }
  }
}

fn follow_loop(
  edit suspects: Map<Size, Suspect>,
  found: cycles.Loop,
  now: MonotonicTime,
  past: Journal,
  rules: Rules,
) {
  spec earlier = before_last(past.log)
  proved require is_kept_by(past, rules) and has_stalled(past.log, now)
  proved require cycles.is_completed(found, since_progress(past.log), rules.longest_loop)
  proved require follows(suspects, found.cycle.size, earlier, rules)
  claim follows(suspects, found.cycle.size, past.log, rules)
  claim every other: Size {
    other == found.cycle.size or identical(suspects.get(other), (old suspects).get(other))
  }

  period = found.cycle.size
  spec states = since_progress(past.log)
  proof cycles.laps_are_alike(states, period)
  proof cycles.loop_goes_on(since_progress(earlier), states[states.size - 1], period)
  prove found.laps >= 2
  if found.laps == 2 {
    suspects[period] = Suspect { start: past.transcript.mark_of_last(2 * period) }
  }

  if found.laps == rules.repeats {
    // So this can't panic.
    prove suspects.has(period)
    edit suspect = suspects.get(period) else panic("every loop has a second lap")
    suspect.overdue_since = now
  }
}

proof fn mid_lap_needs_no_change(
  suspects: Map<Size, Suspect>,
  period: cycles.Period,
  log: [Observation],
  now: MonotonicTime,
  rules: Rules,
) {
  spec states = since_progress(log)

  require has_stalled(log, now)
  require follows(suspects, period, before_last(log), rules),
    not cycles.completes_lap(states, period)

  claim follows(suspects, period, log, rules)

  cycles.laps_are_alike(states, period)
  prove (rules.repeats - 1) * period % period == 0
}

spec fn before_last(log: [Observation]) -> [Observation] { log[..max(log.size - 1, 0)] }

// Returns the shortest of the loops that has outlasted its allowance.
fn Watch.outlasting_loop(self, loops: [cycles.Loop], now: MonotonicTime) -> (Finding, Mark)? {
  proved require cycles.are_completed(loops, since_progress(@log()), @rules.longest_loop)
  proved require @log().last() is some(seen) and seen.time == now
  claim if result is some((finding, start)) {
    finding is :exact(found)
      and verdicts.is_true_loop(found, @log(), @rules)
      and transcript.is_mark_of(
        start,
        @log(),
        compared(@log()).size - found.laps * found.cycle.size,
        @rules.context,
      )
  } else {
    every period in 1..=@rules.longest_loop { not verdicts.is_loop_due(@log(), @rules, period) }
  }

  for at, found in loops {
    invariant every done in loops[..at] {
      not verdicts.is_loop_due(@log(), @rules, done.cycle.size)
    }

    proof cycles.laps_are_alike(since_progress(@log()), found.cycle.size)
    prove cycles.is_completed(found, since_progress(@log()), @rules.longest_loop)
    prove follows(@stretch.suspects, found.cycle.size, @log(), @rules)

    // So this can't panic.
    prove @stretch.suspects.has(found.cycle.size)
    suspect = @stretch.suspects.get(found.cycle.size) else panic("every loop has a second lap")
    prove suspect.is_out_of_time(now, @rules.patience)
      == verdicts.is_loop_due(@log(), @rules, found.cycle.size)
    if suspect.is_out_of_time(now, @rules.patience) {
      prove found.laps >= @rules.repeats
      return (:exact(found), suspect.start)
    }
  }

  none
}

// Adds the latest line in the journal, which is a familiar one.
fn extend_streak(
  edit latest: Streak?,
  state: Str,
  now: MonotonicTime,
  past: Journal,
  rules: Rules,
) {
  spec earlier = before_last(past.log)
  proved require is_kept_by(past, rules) and has_stalled(past.log, now)
  proved require is_streak_of(latest, earlier, rules)
  proved require familiar_run(past.log, rules.memory)
    == familiar_run(earlier, rules.memory) + [state]
  claim is_streak_of(latest, past.log, rules)

  var streak = latest.take()
    else Streak { suspect: Suspect { start: past.transcript.mark_of_last(1) } }
  streak.wandering.line_count += 1
  streak.wandering.visits.increment(state)
  if streak.wandering.line_count == rules.wander { streak.suspect.overdue_since = now }
  latest = streak
}

fn Watch.outlasting_streak(self, now: MonotonicTime) -> (Finding, Mark)? {
  streak = try @stretch.streak
  if not streak.suspect.is_out_of_time(now, @rules.patience) { return none }

  // The lines of an exact loop are familiar too, but it has an allowance of its own. Two laps
  // wouldn't do here: output that never settles into one loop can end with two laps at every line,
  // and would never be stopped. With three, it can't, as `wandering_gets_a_verdict` proves.
  if @stretch.tracker.has_laps(3) { return none }
  (:wandering(streak.wandering), streak.suspect.start)
}

fn Suspect.is_out_of_time(self, now: MonotonicTime, patience: Duration) -> Bool {
  @overdue_since is some(since) and now - since >= patience
}
