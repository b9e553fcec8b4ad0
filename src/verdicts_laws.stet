// What the bot's owner can count on, given that a verdict comes just when `is_due` says. These
// check that definition, which the code could otherwise share a mistake with.
part of verdicts

// After new progress at `log[at]`, whether that line was compared or skipped, there's no verdict
// until the compared lines that follow it have used a whole allowance again.
pub proof fn progress_restarts_the_allowance(log: [Observation], at: Int, rules: Rules) {
  require 0 <= at < log.size, journal.is_progress(log[..at], log[at]), is_due(log, rules)

  spec first = compared(log[..at + 1]).size
  claim any used_up in first + min(rules.repeats, rules.wander) - 1..compared(log).size {
    log[log.size - 1].time - compared(log)[used_up].time >= rules.patience
  }

  runs_begin_after_progress(log, at, rules.memory)
}

// A line with no new item is progress just when one of its scores isn't the first of its kind, and
// is above all the others so far. So one that falls or stays the same never is.
pub proof fn only_a_higher_score_is_progress(log: [Observation], seen: Observation) {
  require every item in seen.items { journal.has_gained(log, item) }
  claim journal.is_progress(log, seen) == any at, score in seen.scores {
    earlier = scores_of(log) + seen.scores[..at]
    (any had in earlier { had.kind == score.kind })
      and every had in earlier { had.kind != score.kind or had.value < score.value }
  }
}

// Regained items, and scores that fall, stay the same or win back lost points, don't move a verdict
// by a single line, however many they are and whichever lines they're on.
pub proof fn regaining_buys_no_time(log: [Observation], padded: [Observation], rules: Rules) {
  require only_regains_more(padded, log)
  claim is_due(padded, rules) == is_due(log, rules)

  // The laps, the familiar lines and the time when each allowance was used up are all the same.
  claim since_progress(padded) == since_progress(log)
  claim familiar_run(padded, rules.memory) == familiar_run(log, rules.memory)
  claim every first: Int {
    every allowance: Int {
      used_up_at(padded, first, allowance) == used_up_at(log, first, allowance)
    }
  }

  regaining_keeps_runs(log, padded, rules.memory)
}

// Whether `padded` is like `log`, but for lines that also declare items which the bot has had, or
// differ in scores which it has reached.
pub spec fn only_regains_more(padded: [Observation], log: [Observation]) -> Bool {
  padded.size == log.size and every at, seen in log {
    padded[at].state() == seen.state()
      and padded[at].time == seen.time
      and scores.unreached(scores_of(log[..at]), padded[at].scores)
        == scores.unreached(scores_of(log[..at]), seen.scores)
      and (every item in seen.items { padded[at].items.has(item) })
      and every item in padded[at].items {
        seen.items.has(item) or journal.has_gained(log[..at], item)
      }
  }
}

// Ignored lines with nothing new, however many and wherever they fall, might as well not have been
// printed. Whatever line comes next has the same role either way, and the same need of a verdict.
pub proof fn ignored_lines_are_silence(log: [Observation], next: Observation, rules: Rules) {
  spec quiet = without_noise(log)
  claim journal.gap_size(quiet) == journal.gap_size(log)
  claim is_due(quiet + [next], rules) == is_due(log + [next], rules)
  claim if next.role is :ignored | :in_gap { not is_due(log + [next], rules) }

  noise_keeps_runs(log + [next], rules.memory)
}

// The log without its ignored lines, apart from those with new progress or a kind's first score.
pub spec fn without_noise(log: [Observation]) -> [Observation] {
  seen = log.last() else return []
  earlier = log[..log.size - 1]
  is_noise = seen.role is :ignored
    and (every item in seen.items { journal.has_gained(earlier, item) })
    and scores.unreached(scores_of(earlier), seen.scores).size == 0
  if is_noise { without_noise(earlier) } else { without_noise(earlier) + [seen] }
}

proof fn runs_begin_after_progress(log: [Observation], at: Int, memory: Int) {
  require 0 <= at < log.size, journal.is_progress(log[..at], log[at])

  spec later_count = compared(log).size - compared(log[..at + 1]).size
  claim since_progress(log).size <= later_count and familiar_run(log, memory).size <= later_count

  if at < log.size - 1 { runs_begin_after_progress(log[..log.size - 1], at, memory) }
}

proof fn regaining_keeps_runs(log: [Observation], padded: [Observation], memory: Int) {
  require only_regains_more(padded, log)
  claim every item: Item {
    journal.has_gained(padded, item) == journal.has_gained(log, item)
  }

  claim scores.have_same_bests(scores_of(padded), scores_of(log))
  claim compared(padded) == compared(log)
  claim since_progress(padded) == since_progress(log)
  claim familiar_run(padded, memory) == familiar_run(log, memory)

  if log.size > 0 {
    last = log.size - 1
    regaining_keeps_runs(log[..last], padded[..last], memory)
    earlier = scores_of(log[..last])
    scores.reached_scores_change_nothing(scores_of(padded[..last]), earlier, padded[last].scores)
    scores.reached_scores_change_nothing(earlier, earlier, log[last].scores)
  }
}

proof fn noise_keeps_runs(log: [Observation], memory: Int) {
  spec quiet = without_noise(log)
  claim every item: Item {
    journal.has_gained(quiet, item) == journal.has_gained(log, item)
  }

  claim scores.have_same_bests(scores_of(quiet), scores_of(log))
  claim journal.gap_size(quiet) == journal.gap_size(log)
  claim journal.states_of(quiet) == journal.states_of(log)
  claim compared(quiet).map(line => line.time) == compared(log).map(line => line.time)
  claim since_progress(quiet) == since_progress(log)
  claim familiar_run(quiet, memory) == familiar_run(log, memory)

  if log.last() is some(seen) {
    earlier = log[..log.size - 1]
    noise_keeps_runs(earlier, memory)
    had = scores_of(earlier)
    scores.reached_scores_change_nothing(scores_of(without_noise(earlier)), had, seen.scores)
    scores.reached_scores_change_nothing(had, had, seen.scores)
  }
}
