// What the bot's owner can count on, given that a verdict comes just when `is_due` says. These
// check that definition, which the code could otherwise share a mistake with.
part of verdicts

// After new progress at `log[at]`, there's no verdict until a whole allowance has been used again.
pub proof fn progress_restarts_the_allowance(log: [Observation], at: Int, rules: Rules) {
  require 0 <= at < log.size, journal.is_progress(log[..at], log[at]), is_due(log, rules)
  claim any used_up in at + min(rules.repeats, rules.wander)..log.size {
    log[log.size - 1].time - log[used_up].time >= rules.patience
  }

  runs_begin_after_progress(log, at, rules.memory)
}

// Regained items, however many and on whichever lines, don't move a verdict by a single line.
pub proof fn regaining_buys_no_time(log: [Observation], padded: [Observation], rules: Rules) {
  require only_regains_more(padded, log)
  claim is_due(padded, rules) == is_due(log, rules)

  // The laps, the familiar lines and the time when each allowance was used up are all the same.
  claim since_progress(padded) == since_progress(log)
  claim familiar_run(padded, rules.memory) == familiar_run(log, rules.memory)
  claim every first: Int {
    every allowance: Int {
      used_up_at(padded, first, allowance) == used_up_at(log, first, allowance)
    }
  }

  regaining_keeps_runs(log, padded, rules.memory)
}

// Whether `padded` is like `log`, but for lines that also declare items which the bot has had.
pub spec fn only_regains_more(padded: [Observation], log: [Observation]) -> Bool {
  padded.size == log.size and every at, seen in log {
    padded[at].state() == seen.state()
      and padded[at].time == seen.time
      and (every item in seen.items { padded[at].items.has(item) })
      and every item in padded[at].items {
        seen.items.has(item) or journal.has_gained(log[..at], item)
      }
  }
}

proof fn runs_begin_after_progress(log: [Observation], at: Int, memory: Int) {
  require 0 <= at < log.size, journal.is_progress(log[..at], log[at])
  claim since_progress(log).size < log.size - at and familiar_run(log, memory).size < log.size - at

  if at < log.size - 1 { runs_begin_after_progress(log[..log.size - 1], at, memory) }
}

proof fn regaining_keeps_runs(log: [Observation], padded: [Observation], memory: Int) {
  require only_regains_more(padded, log)
  claim every item: Item {
    journal.has_gained(padded, item) == journal.has_gained(log, item)
  }

  claim journal.states_of(padded) == journal.states_of(log)
  claim since_progress(padded) == since_progress(log)
  claim familiar_run(padded, memory) == familiar_run(log, memory)

  if log.size > 0 {
    last = log.size - 1
    regaining_keeps_runs(log[..last], padded[..last], memory)
  }
}
