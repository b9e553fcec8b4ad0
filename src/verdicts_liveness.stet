// A bot that goes in circles does get a verdict. These laws ask only for what anyone could see in
// the log, so that no fine point of `is_due` can leave a bot walking until morning.
part of verdicts

// Whether one of the lines in `log[first..end]` calls for a verdict.
pub spec fn is_due_within(log: [Observation], first: Int, end: Int, rules: Rules) -> Bool {
  any size in max(first, 0) + 1..=min(end, log.size) { is_due(log[..size], rules) }
}

pub spec fn is_in_time_order(log: [Observation]) -> Bool {
  every later in 0..log.size {
    every earlier in 0..later { log[earlier].time <= log[later].time }
  }
}

// Say that `log[first..end]` is a loop with no new progress, which has its laps, goes on for the
// patience, and then goes on to one lap's length. One of those last lines gets a verdict.
pub proof fn a_loop_gets_a_verdict(
  log: [Observation],
  first: Int,
  end: Int,
  period: Int,
  rules: Rules,
) {
  spec states = journal.states_of(log)
  spec used_up = first + rules.repeats * period - 1

  require is_in_time_order(log), period <= rules.longest_loop
  require cycles.is_periodic(states, first, end, period), has_no_progress(log, first, end)
  require used_up <= end - period, log[end - period].time - log[used_up].time >= rules.patience

  claim is_due_within(log, end - period, end, rules)

  decreases period

  // A lap ends at `stop`.
  stop = end - cycles.echo_count(since_progress(log[..end]), period) % period
  prove first + 2 * period <= used_up + 1 <= stop
  loop_is_counted(log, first, stop, end, period)
  stall_is_counted(log, first, stop)
  stalled = since_progress(log[..stop])
  lap = stalled[stalled.size - period..]
  prove lap == states[stop - period..stop]

  // Either this loop is due there, or it's made of a shorter one, which is due by the end.
  prove if not cycles.has_shorter_unit(lap) { is_loop_due(log[..stop], rules, period) }
  prove every unit in 1..period {
    if period % unit == 0 and cycles.echoes(lap, unit, period - unit) {
      is_due_within(log, end - period, end, rules)
    }
  } by {
    cycles.unit_of_a_lap_spreads(states, first, end, period, stop - period, unit)
    a_loop_gets_a_verdict(log, first, end, unit, rules)
  }
}

// Say that all the lines from `log[first]` on are familiar, with no new progress, and that any
// `pace` of them take as long as the patience. Whatever their order, one of them gets a verdict: at
// once, unless it ends three laps, and otherwise before the loops have had their own allowances.
pub proof fn wandering_gets_a_verdict(log: [Observation], first: Int, pace: Int, rules: Rules) {
  spec longest = rules.longest_loop
  spec overdue = first + rules.wander + pace
  spec loop_size = (rules.repeats + 1) * longest + pace

  require is_in_time_order(log), pace >= 0, is_all_familiar(log, first, log.size, rules.memory)
  require every at in first..log.size - pace {
    log[at + pace].time - log[at].time >= rules.patience
  }

  require overdue <= log.size

  claim is_due(log[..overdue], rules)
    or cycles.ends_with_some_laps(since_progress(log[..overdue]), 3, longest)
  claim if log.size >= overdue + longest * loop_size { is_due_within(log, first, log.size, rules) }

  states = journal.states_of(log)
  prove every end in overdue..=log.size {
    is_due(log[..end], rules) or cycles.ends_with_some_laps(since_progress(log[..end]), 3, longest)
  }

  // With no verdict, every line would end three laps. Those settle into one loop, which gets one.
  if log.size >= overdue + longest * loop_size and not is_due_within(log, first, log.size, rules) {
    prove every end in overdue..=log.size {
      cycles.shortest_triple(states, end, 1, longest) <= longest
    } by {
      laps_are_in_the_log(log, end, longest)
    }

    cycles.triples_settle(states, overdue, log.size, log.size, loop_size, longest)
    prove every end in overdue + loop_size..=log.size {
      every period in 1..=longest { not cycles.is_periodic(states, end - loop_size, end, period) }
    } by {
      if cycles.is_periodic(states, end - loop_size, end, period) {
        a_loop_gets_a_verdict(log, end - loop_size, end, period, rules)
      }
    }
  }
}

pub spec fn is_all_familiar(log: [Observation], first: Int, end: Int, memory: Int) -> Bool {
  0 <= first <= end <= log.size
    and every at in first..end { journal.novelty_of(log[..at], log[at], memory) is :familiar }
}

pub spec fn has_no_progress(log: [Observation], first: Int, end: Int) -> Bool {
  0 <= first <= end <= log.size
    and every at in first..end { not journal.is_progress(log[..at], log[at]) }
}

proof fn stall_is_counted(log: [Observation], first: Int, end: Int) {
  require has_no_progress(log, first, end)

  spec stalled = since_progress(log[..end])
  claim stalled.size >= end - first
  claim stalled == journal.states_of(log)[end - stalled.size..end]
  claim if end > first {
    stalled == since_progress(log[..end - 1]) + [compared(log)[end - 1].state]
  }

  if end > first { stall_is_counted(log, first, end - 1) }
}

proof fn loop_is_counted(log: [Observation], first: Int, middle: Int, end: Int, period: Int) {
  require cycles.is_periodic(journal.states_of(log), first, end, period)
  require has_no_progress(log, first, end), first + period <= middle <= end
  claim lines_in_loop(log[..end], period) == lines_in_loop(log[..middle], period) + end - middle

  if end > middle { loop_is_counted(log, first, middle, end - 1, period) }
}

proof fn laps_are_in_the_log(log: [Observation], end: Int, longest: Int) {
  require 0 <= end <= log.size, cycles.ends_with_some_laps(since_progress(log[..end]), 3, longest)

  spec states = journal.states_of(log)
  claim cycles.shortest_triple(states, end, 1, longest) <= longest

  stall_is_counted(log, end, end)
}
