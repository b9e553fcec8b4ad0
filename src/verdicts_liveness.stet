// A bot that goes in circles does get a verdict. These laws ask only for what anyone could see in
// the log, so that no fine point of `is_due` can leave a bot walking until morning.
part of verdicts

// Whether one of the lines in `log[first..end]` calls for a verdict.
pub spec fn is_due_within(log: [Observation], first: Int, end: Int, rules: Rules) -> Bool {
  any size in max(first, 0) + 1..=min(end, log.size) { is_due(log[..size], rules) }
}

pub spec fn is_in_time_order(log: [Observation]) -> Bool {
  every later in 0..log.size {
    every earlier in 0..later { log[earlier].time <= log[later].time }
  }
}

// Say that `log[first..end]` is a loop with no new progress, which has its laps, goes on for the
// patience, and then goes on to one lap's length. One of those last lines gets a verdict.
pub proof fn a_loop_gets_a_verdict(
  log: [Observation],
  first: Int,
  end: Int,
  period: Int,
  rules: Rules,
) {
  spec states = journal.states_of(log)
  spec used_up = first + rules.repeats * period - 1

  require is_in_time_order(log), period <= rules.longest_loop
  require cycles.is_periodic(states, first, end, period), has_no_progress(log, first, end)
  require used_up <= end - period, log[end - period].time - log[used_up].time >= rules.patience

  claim is_due_within(log, end - period, end, rules)

  decreases period

  // A lap ends at `stop`.
  stop = end - cycles.echo_count(since_progress(log[..end]), period) % period
  prove first + 2 * period <= used_up + 1 <= stop
  loop_is_counted(log, first, stop, end, period)
  loop_is_counted(log, first, first + period, stop, period)
  stall_is_counted(log, first, stop)
  stalled = since_progress(log[..stop])
  lap = stalled[stalled.size - period..]
  prove cycles.echo_count(stalled, period) % period == 0
  prove lap == states[stop - period..stop]

  // Either this loop is due there, or it's made of a shorter one, which is due by the end.
  prove if not cycles.has_shorter_unit(lap) { is_loop_due(log[..stop], rules, period) }
  prove every unit in 1..period {
    if period % unit == 0 and cycles.echoes(lap, unit, period - unit) {
      is_due_within(log, end - period, end, rules)
    }
  } by {
    prove every at in stop - period + unit..stop { states[at] == states[at - unit] } by {
      prove lap[at - stop + period] == lap[at - stop + period - unit]
    }

    cycles.unit_of_a_lap_spreads(states, first, end, period, stop - period, unit)
    prove 1 <= rules.repeats * unit <= rules.repeats * period
    a_loop_gets_a_verdict(log, first, end, unit, rules)
  }
}

pub spec fn has_no_progress(log: [Observation], first: Int, end: Int) -> Bool {
  0 <= first <= end <= log.size
    and every at in first..end { not journal.is_progress(log[..at], log[at]) }
}

proof fn stall_is_counted(log: [Observation], first: Int, end: Int) {
  require has_no_progress(log, first, end)

  spec stalled = since_progress(log[..end])
  claim stalled.size >= end - first
  claim stalled == journal.states_of(log)[end - stalled.size..end]
  claim if end > first {
    stalled == since_progress(log[..end - 1]) + [log[end - 1].state]
  }

  if end > first {
    prove log[..end][..end - 1] == log[..end - 1]
    stall_is_counted(log, first, end - 1)
  }
}

proof fn loop_is_counted(log: [Observation], first: Int, middle: Int, end: Int, period: Int) {
  require cycles.is_periodic(journal.states_of(log), first, end, period)
  require has_no_progress(log, first, end), first + period <= middle <= end
  claim lines_in_loop(log[..end], period) == lines_in_loop(log[..middle], period) + end - middle

  if end > middle {
    loop_is_counted(log, first, middle, end - 1, period)
    stall_is_counted(log, first, end)
    stalled = since_progress(log[..end])
    prove stalled[..stalled.size - 1] == since_progress(log[..end - 1])
    prove stalled[stalled.size - 1] == stalled[stalled.size - 1 - period]
  }
}
