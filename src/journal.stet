// Keeps what has to be known of the bot's past: its items, scores, latest states and latest lines.
//
// The claims are about the *log*, which has every line of the run, and exists only in proofs.
part journal_laws

import ./familiar
import ./lines { Line }
import ./progress { Item }
import ./scores { Score, Scoreboard }
import ./transcript { Transcript }

// A line, with the items and scores that it declares, and the time when it arrived.
pub data Observation {
  line: Line,
  role: Role,
  items: List<Item>,
  scores: List<Score>,
  time: MonotonicTime,
}

// How a line is judged. One that's *compared* has a state, and any other is *skipped*.
pub type Role =
  | values(Text)  // compared by the values that --state found
  | whole(Text)   // has no value, and is compared by its text without stamps
  | in_gap        // has no value, and is skipped
  | ignored

pub fn Observation.state(self) -> Str? {
  match @role {
    :values(state) | :whole(state) => state
    :in_gap | :ignored => none
  }
}

// New progress, and the line that declared it.
pub data Gain { what: Gained, line_number: Int }
pub type Gained = item(Item) | score(Score)

pub type Novelty = progress | skipped | unfamiliar | familiar

// A compared line, which is at `position` in the log.
pub spec data Compared { position: Int, state: Text, time: MonotonicTime }

// The lines that weren't skipped. Laps, allowances and the memory count these alone.
pub spec fn compared(log: [Observation]) -> [Compared] {
  claim every at, line in result { at <= line.position < log.size }
  claim every later in 0..result.size {
    every earlier in 0..later { result[earlier].position < result[later].position }
  }

  claim every line in result {
    log[line.position].state() == line.state and log[line.position].time == line.time
  }

  claim result.size == log.count(seen => seen.state() is not none)

  seen = log.last() else return []
  earlier = log[..log.size - 1]
  state = seen.state() else return compared(earlier)
  compared(earlier) + [Compared { position: earlier.size, state, time: seen.time }]
}

pub spec fn states_of(log: [Observation]) -> [Text] { compared(log).map(line => line.state) }

// How many lines in a row have had no value, leaving out the ignored ones.
pub spec fn gap_size(log: [Observation]) -> Int {
  claim result >= 0

  seen = log.last() else return 0
  match seen.role {
    :values(_) => 0
    :whole(_) | :in_gap => gap_size(log[..log.size - 1]) + 1
    :ignored => gap_size(log[..log.size - 1])
  }
}

// Whether just the first `limit` lines of each gap were skipped, and the rest compared whole.
pub spec fn limits_gaps(log: [Observation], limit: Int) -> Bool {
  every at, seen in log {
    if gap_size(log[..at]) < limit { seen.role is not :whole(_) } else { seen.role is not :in_gap }
  }
}

pub spec fn has_gained(log: [Observation], item: Item) -> Bool {
  any seen in log { seen.items.has(item) }
}

pub spec fn scores_of(log: [Observation]) -> [Score] { log.flat_map(seen => seen.scores) }

// How new `seen` is, coming after `log`.
pub spec fn novelty_of(log: [Observation], seen: Observation, memory: Int) -> Novelty {
  if is_progress(log, seen) { return :progress }
  state = seen.state() else return :skipped
  if familiar.is_among_last(states_of(log), memory, state) { :familiar } else { :unfamiliar }
}

pub spec fn is_progress(log: [Observation], seen: Observation) -> Bool {
  scores.last_new_best(scores_of(log), seen.scores) is not none
    or any item in seen.items { not has_gained(log, item) }
}

// Whether `gain` names the last line with new progress, and its last new best score, or else a new
// item. It's none if no line has any.
pub spec fn is_last_gain(gain: Gain?, log: [Observation]) -> Bool {
  seen = log.last() else return gain is none
  earlier = log[..log.size - 1]
  if not is_progress(earlier, seen) { return is_last_gain(gain, earlier) }
  Gain { what, line_number } = gain else return false
  line_number == seen.line.number and match scores.last_new_best(scores_of(earlier), seen.scores) {
    some(score) => what == :score(score)
    none => what is :item(item) and seen.items.has(item) and not has_gained(earlier, item)
  }
}

pub type Journal {
  pub readonly memory: familiar.Memory,
  collection: progress.Collection,
  scoreboard: Scoreboard,
  pub readonly last_gain: Gain? = none,
  pub readonly transcript: Transcript,
  pub readonly log: ProofOnly<List<Observation>> = proof_only([]),
}
  // No item is forgotten.
  claim every item: Item { @collection.items.has(item) == has_gained(@log, item) }
  claim @scoreboard.history == scores_of(@log)
  claim is_last_gain(@last_gain, @log)
  claim @memory.history == states_of(@log)
  claim @transcript.log == @log

pub fn Journal.new(memory: Size, most_marks: Int, context: Size) -> Journal {
  require most_marks >= 1

  Journal {
    memory: familiar.Memory.new(memory),
    collection: progress.Collection.new(),
    scoreboard: Scoreboard.new(),
    transcript: Transcript.new(most_marks, context),
  }
}

pub fn Journal.record(edit self, seen: Observation) -> Novelty {
  claim result == novelty_of(old @log, seen, @memory.span)
  claim @log == old @log + [seen]
  claim @transcript.most_marks == old @transcript.most_marks
    and @transcript.context == old @transcript.context
  claim @memory.span == old @memory.span

  @log = proof_only(@log + [seen])
  @transcript.add(seen)

  var novelty = Novelty.skipped
  if seen.state() is some(state) {
    novelty = if @memory.visit(state) { :familiar } else { :unfamiliar }
  }

  new_item = @collection.add(seen.items)

  // Most lines have no score, and the call alone would slow them down.
  new_best = if seen.scores.is_empty() { none } else { @scoreboard.add(seen.scores) }
  what: Gained = match (new_best, new_item) {
    (some(score), _) => :score(score)
    (none, some(item)) => :item(item)
    (none, none) => return novelty
  }

  @last_gain = Gain { what, line_number: seen.line.number }
  :progress
}
