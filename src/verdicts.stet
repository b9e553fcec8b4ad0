// What a verdict says, when one is due, and what makes it true. The spec functions here read only
// the log of the whole run, and nothing that the watch keeps. Where they count lines, or index
// them by `first` and `end`, they mean the compared ones.
part verdicts_laws, verdicts_liveness

import ./cycles
import ./journal { Gain, Observation, compared, scores_of, through }
import ./lines { Line }
import ./progress { Item }
import ./scores
import ./transcript

pub type Repeats = Int where 2 <= it <= 1 << 56
pub type Count = Int where 1 <= it <= 1 << 56  // As a Size, its help would give two minimums.

pub data Rules {
  repeats: Repeats,             // How many laps an exact loop is allowed.
  longest_loop: cycles.Period,  // The most lines that one lap can have.
  wander: Count,                // How many familiar lines in a row are allowed.
  memory: Size,                 // How many lines back a familiar one may have been seen.
  patience: Duration,           // How long the bot has to get out, once it has used up either.
  context: Size,                // How many lines to keep of the way in.
  state_gap: Int,               // How many lines in a row may be skipped for having no value.
}

// A run of `line_count` familiar lines, and how often it was in each state.
pub data Wandering { line_count: Size, visits: Map<Text, Int> }

pub type Finding = exact(cycles.Loop) | wandering(Wandering)

// The repetition runs from its first line to the one that the verdict came with, and
// `skipped_count` is how many lines were skipped between those.
pub data Verdict {
  finding: Finding,
  way_in: List<Line>,
  first_line_number: Int,
  last_line_number: Int,
  skipped_count: Int,
  last_gain: Gain?,
}

// Whether the log's last line calls for a verdict.
pub spec fn is_due(log: [Observation], rules: Rules) -> Bool {
  if not ends_compared(log) { return false }
  is_wandering_due(log, rules)
    or any period in 1..=rules.longest_loop { is_loop_due(log, rules, period) }
}

pub spec fn ends_compared(log: [Observation]) -> Bool {
  log.last() is some(seen) and seen.state() is not none
}

pub spec fn is_wandering_due(log: [Observation], rules: Rules) -> Bool {
  has_outlasted(log, familiar_run(log, rules.memory).size, rules.wander, rules.patience)
    and not cycles.ends_with_some_laps(since_progress(log), 3, rules.longest_loop)
}

// Whether all that `verdict` says is so, of a log that ends with the line that it came with.
pub spec fn is_true(verdict: Verdict, log: [Observation], rules: Rules) -> Bool {
  (is_found, line_count) = match verdict.finding {
    :exact(found) => (is_true_loop(found, log, rules), found.laps * found.cycle.size)
    :wandering(found) => (is_true_wandering(found, log, rules), found.line_count)
  }

  first = compared(log).get(compared(log).size - line_count) else return false
  is_found
    and ends_compared(log)
    and transcript.is_way_in(verdict.way_in, log, first.position, rules.context)
    and verdict.first_line_number == log[first.position].line.number
    and verdict.last_line_number == log[log.size - 1].line.number
    and verdict.skipped_count == log[first.position..].size - line_count
    and journal.is_last_gain(verdict.last_gain, log)
}

// Whether the log ends with just so many laps of this loop, which has no shorter unit, and is the
// shortest that has outlasted its allowance.
pub spec fn is_true_loop(found: cycles.Loop, log: [Observation], rules: Rules) -> Bool {
  period = found.cycle.size
  found.laps >= rules.repeats
    and cycles.ends_with_laps(since_progress(log), found.cycle, found.laps)
    and not cycles.has_shorter_unit(found.cycle)
    and found.laps * period == lines_in_loop(log, period)
    and is_loop_due(log, rules, period)
    and every shorter in 1..period { not is_loop_due(log, rules, shorter) }
}

// Whether the last line ends a lap of a loop of `period` lines that has outlasted its allowance.
pub spec fn is_loop_due(log: [Observation], rules: Rules, period: Int) -> Bool {
  period <= rules.longest_loop
    and cycles.completes_lap(since_progress(log), period)
    and has_outlasted(log, lines_in_loop(log, period), rules.repeats * period, rules.patience)
}

// For how many lines the log has been in a loop of `period` lines, with no new progress.
pub spec fn lines_in_loop(log: [Observation], period: Int) -> Int {
  period + cycles.echo_count(since_progress(log), period)
}

// Whether the log ends with just this wandering, which has outlasted its allowance as no loop has.
pub spec fn is_true_wandering(found: Wandering, log: [Observation], rules: Rules) -> Bool {
  is_tally(found, familiar_run(log, rules.memory))
    and found.line_count >= rules.wander
    and is_wandering_due(log, rules)
    and every period in 1..=rules.longest_loop { not is_loop_due(log, rules, period) }
}

pub spec fn is_tally(found: Wandering, states: [Text]) -> Bool {
  found.line_count == states.size and every state: Text {
    if found.visits.get(state) is some(visits) {
      visits == states.count_of(state) and visits > 0
    } else {
      states.count_of(state) == 0
    }
  }
}

// Whether the last `line_count` lines used up an allowance of lines, and went on for `patience`.
pub spec fn has_outlasted(
  log: [Observation],
  line_count: Int,
  allowance: Int,
  patience: Duration,
) -> Bool {
  used_up_at(log, compared(log).size - line_count, allowance) is some(since)
    and log[log.size - 1].time - since >= patience
}

// When the lines from `first` on used up an allowance of lines, if they have.
pub spec fn used_up_at(log: [Observation], first: Int, allowance: Int) -> MonotonicTime? {
  last = first + allowance - 1
  if 0 <= last < compared(log).size { compared(log)[last].time } else { none }
}

// The states of all the lines since the last new progress.
pub spec fn since_progress(log: [Observation]) -> [Text] {
  spec all = compared(log)
  claim result.size <= all.size
  claim every at, state in result { state == all[all.size - result.size + at].state }

  seen = log.last() else return []
  earlier = log[..log.size - 1]
  if journal.is_progress(earlier, seen) { return [] }
  state = seen.state() else return since_progress(earlier)
  since_progress(earlier) + [state]
}

// The states of all the lines since the last that was unfamiliar or had new progress.
pub spec fn familiar_run(log: [Observation], memory: Int) -> [Text] {
  claim result.size <= compared(log).size

  seen = log.last() else return []
  earlier = log[..log.size - 1]
  if journal.novelty_of(earlier, seen, memory) is :progress | :unfamiliar { return [] }
  state = seen.state() else return familiar_run(earlier, memory)
  familiar_run(earlier, memory) + [state]
}
