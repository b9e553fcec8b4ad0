// A bot that goes in circles does get a verdict. These laws ask only for what anyone could see in
// the log, so that no fine point of `is_due` can leave a bot walking until morning. They count
// compared lines, which may have any number of skipped ones between them.
part of verdicts

// Whether one of the lines in `first..end` calls for a verdict.
pub spec fn is_due_within(log: [Observation], first: Int, end: Int, rules: Rules) -> Bool {
  any size in max(first, 0) + 1..=min(end, compared(log).size) { is_due(through(log, size), rules) }
}

pub spec fn is_in_time_order(log: [Observation]) -> Bool {
  every later in 0..log.size {
    every earlier in 0..later { log[earlier].time <= log[later].time }
  }
}

// Say that lines `first..end` are a loop with no new progress, which has its laps, goes on for the
// patience, and then goes on to one lap's length. One of those last lines gets a verdict.
pub proof fn a_loop_gets_a_verdict(
  log: [Observation],
  first: Int,
  end: Int,
  period: Int,
  rules: Rules,
) {
  spec lines = compared(log)
  spec states = journal.states_of(log)
  spec used_up = first + rules.repeats * period - 1

  require is_in_time_order(log), period <= rules.longest_loop
  require cycles.is_periodic(states, first, end, period), has_no_progress(log, first, end)
  require used_up <= end - period, lines[end - period].time - lines[used_up].time >= rules.patience

  claim is_due_within(log, end - period, end, rules)

  decreases period

  // A lap ends at `stop`.
  stop = end - cycles.echo_count(since_progress(through(log, end)), period) % period
  prove first + 2 * period <= used_up + 1 <= stop
  loop_is_counted(log, first, stop, end, period)
  stall_is_counted(log, first, stop)
  stalled = since_progress(through(log, stop))
  lap = stalled[stalled.size - period..]
  prove lap == states[stop - period..stop]

  // Either this loop is due there, or it's made of a shorter one, which is due by the end.
  prove if not cycles.has_shorter_unit(lap) { is_loop_due(through(log, stop), rules, period) }
  prove every unit in 1..period {
    if period % unit == 0 and cycles.echoes(lap, unit, period - unit) {
      is_due_within(log, end - period, end, rules)
    }
  } by {
    cycles.unit_of_a_lap_spreads(states, first, end, period, stop - period, unit)
    a_loop_gets_a_verdict(log, first, end, unit, rules)
  }
}

// Say that all the lines from `first` on are familiar, with no new progress, and that any `pace` of
// them take as long as the patience. Whatever their order, one of them gets a verdict: at once,
// unless it ends three laps, and otherwise before the loops have had their own allowances.
pub proof fn wandering_gets_a_verdict(log: [Observation], first: Int, pace: Int, rules: Rules) {
  spec lines = compared(log)
  spec longest = rules.longest_loop
  spec overdue = first + rules.wander + pace
  spec loop_size = (rules.repeats + 1) * longest + pace

  require is_in_time_order(log), pace >= 0, is_all_familiar(log, first, lines.size, rules.memory)
  require every at in first..lines.size - pace {
    lines[at + pace].time - lines[at].time >= rules.patience
  }

  require overdue <= lines.size

  claim is_due(through(log, overdue), rules)
    or cycles.ends_with_some_laps(since_progress(through(log, overdue)), 3, longest)
  claim if lines.size >= overdue + longest * loop_size {
    is_due_within(log, first, lines.size, rules)
  }

  states = journal.states_of(log)
  prove every end in overdue..=lines.size {
    is_due(through(log, end), rules)
      or cycles.ends_with_some_laps(since_progress(through(log, end)), 3, longest)
  } by {
    stall_is_counted(log, end, end)
    wandering_is_counted(log, first, end, rules.memory)
  }

  // With no verdict, every line would end three laps. Those settle into one loop, which gets one.
  if lines.size >= overdue + longest * loop_size
      and not is_due_within(log, first, lines.size, rules) {
    prove every end in overdue..=lines.size {
      cycles.shortest_triple(states, end, 1, longest) <= longest
    } by {
      laps_are_in_the_log(log, end, longest)
    }

    cycles.triples_settle(states, overdue, lines.size, lines.size, loop_size, longest)
    prove every end in overdue + loop_size..=lines.size {
      every period in 1..=longest { not cycles.is_periodic(states, end - loop_size, end, period) }
    } by {
      if cycles.is_periodic(states, end - loop_size, end, period) {
        a_loop_gets_a_verdict(log, end - loop_size, end, period, rules)
      }
    }
  }
}

pub spec fn is_all_familiar(log: [Observation], first: Int, end: Int, memory: Int) -> Bool {
  has_no_progress(log, first, end) and every at in first..end {
    position = compared(log)[at].position
    journal.novelty_of(log[..position], log[position], memory) is :familiar
  }
}

// Whether there's no new progress on lines `first..end`, or on a skipped line between them.
pub spec fn has_no_progress(log: [Observation], first: Int, end: Int) -> Bool {
  lines = compared(log)
  0 <= first <= end <= lines.size
    and (first == end or every at in lines[first].position..=lines[end - 1].position {
      not journal.is_progress(log[..at], log[at])
    })
}

proof fn stall_is_counted(log: [Observation], first: Int, end: Int) {
  require has_no_progress(log, first, end)

  spec stalled = since_progress(through(log, end))
  claim compared(through(log, end)) == compared(log)[..end]
  claim end == 0 or ends_compared(through(log, end))
  claim stalled.size >= end - first
  claim stalled == journal.states_of(log)[end - stalled.size..end]

  if end > 0 { journal.compared_lines_stay(log, end - 1) }
  if end > first + 1 {
    stall_is_counted(log, first, end - 1)
    runs_go_on(log, end, 0)
  }
}

proof fn wandering_is_counted(log: [Observation], first: Int, end: Int, memory: Int) {
  require is_all_familiar(log, first, end, memory)
  claim familiar_run(through(log, end), memory).size >= end - first

  if end > first + 1 {
    wandering_is_counted(log, first, end - 1, memory)
    runs_go_on(log, end, memory)
  }
}

// A compared line takes up where the one before it left off.
proof fn runs_go_on(log: [Observation], end: Int, memory: Int) {
  require has_no_progress(log, end - 2, end)

  spec line = compared(log)[end - 1]
  claim since_progress(through(log, end)) == since_progress(through(log, end - 1)) + [line.state]
  claim familiar_run(log[..line.position], memory) == familiar_run(through(log, end - 1), memory)

  journal.compared_lines_stay(log, end - 2)
  journal.compared_lines_stay(log, end - 1)
  skipped_lines_change_nothing(log, compared(log)[end - 2].position + 1, line.position, memory)
}

proof fn loop_is_counted(log: [Observation], first: Int, middle: Int, end: Int, period: Int) {
  require cycles.is_periodic(journal.states_of(log), first, end, period)
  require has_no_progress(log, first, end), first + period <= middle <= end
  claim lines_in_loop(through(log, end), period)
    == lines_in_loop(through(log, middle), period) + end - middle

  if end > middle {
    loop_is_counted(log, first, middle, end - 1, period)
    stall_is_counted(log, first, end)
    runs_go_on(log, end, 0)
  }
}

proof fn laps_are_in_the_log(log: [Observation], end: Int, longest: Int) {
  require 0 <= end <= compared(log).size
  require cycles.ends_with_some_laps(since_progress(through(log, end)), 3, longest)

  spec states = journal.states_of(log)
  claim cycles.shortest_triple(states, end, 1, longest) <= longest

  stall_is_counted(log, end, end)
}

proof fn skipped_lines_change_nothing(log: [Observation], from: Int, to: Int, memory: Int) {
  require 0 <= from <= to <= log.size
  require every at in from..to { not journal.is_progress(log[..at], log[at]) }

  claim compared(log[..to]).size >= compared(log[..from]).size
  claim if compared(log[..to]).size == compared(log[..from]).size {
    since_progress(log[..to]) == since_progress(log[..from])
      and familiar_run(log[..to], memory) == familiar_run(log[..from], memory)
  }

  if from < to { skipped_lines_change_nothing(log, from, to - 1, memory) }
}
