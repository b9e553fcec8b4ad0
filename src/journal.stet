// Keeps what has to be known of the bot's past: its items, its latest states and its latest lines.
//
// The claims are about the *log*, which has every line of the run, and exists only in proofs.
import ./familiar
import ./lines { Line }
import ./progress { Item }

// A line, with the items that it declares, and the time when it arrived.
pub data Observation { line: Line, role: Role, items: List<Item>, time: MonotonicTime }

// How a line is judged. One that's *compared* has a state, and any other is *skipped*.
pub type Role =
  | whole(Text)  // compared by its text without stamps
  | ignored

pub fn Observation.state(self) -> Str? {
  match @role {
    :whole(state) => state
    :ignored => none
  }
}

pub data Gain { item: Item, line_number: Int }

// Where some repetition began, and the lines just before that.
pub data Entry { line_number: Int, lead_in: List<Line> }

pub type Novelty = progress | skipped | unfamiliar | familiar

// A compared line, which is at `position` in the log.
pub spec data Compared { position: Int, state: Text, time: MonotonicTime }

// The lines that weren't skipped. Laps, allowances and the memory count these alone.
pub spec fn compared(log: [Observation]) -> [Compared] {
  claim every at, line in result { at <= line.position < log.size }
  claim result.size <= log.size

  seen = log.last() else return []
  earlier = log[..log.size - 1]
  state = seen.state() else return compared(earlier)
  compared(earlier) + [Compared { position: earlier.size, state, time: seen.time }]
}

pub spec fn states_of(log: [Observation]) -> [Text] { compared(log).map(line => line.state) }

pub spec fn has_gained(log: [Observation], item: Item) -> Bool {
  any seen in log { seen.items.has(item) }
}

// How new `seen` is, coming after `log`.
pub spec fn novelty_of(log: [Observation], seen: Observation, memory: Int) -> Novelty {
  if is_progress(log, seen) { return :progress }
  state = seen.state() else return :skipped
  if familiar.is_among_last(states_of(log), memory, state) { :familiar } else { :unfamiliar }
}

pub spec fn is_progress(log: [Observation], seen: Observation) -> Bool {
  any item in seen.items { not has_gained(log, item) }
}

// Whether `gain` names the last line with a new item, and such an item. It's none if no line has.
pub spec fn is_last_gain(gain: Gain?, log: [Observation]) -> Bool {
  seen = log.last() else return gain is none
  earlier = log[..log.size - 1]
  if not is_progress(earlier, seen) { return is_last_gain(gain, earlier) }
  gain is some(Gain { item, line_number })
    and line_number == seen.line.number
    and seen.items.has(item)
    and not has_gained(earlier, item)
}

// Whether `entry` has the number of `compared(log)[first]`, and the last `context` lines before
// that one which weren't ignored.
pub spec fn is_way_in(entry: Entry, log: [Observation], first: Int, context: Int) -> Bool {
  Compared { position, .. } = compared(log).get(first) else return false
  entry.line_number == log[position].line.number
    and entry.lead_in == last_lines(unignored(log[..position]), context)
}

pub spec fn unignored(log: [Observation]) -> [Line] {
  seen = log.last() else return []
  earlier = unignored(log[..log.size - 1])
  if seen.role is :ignored { earlier } else { earlier + [seen.line] }
}

pub spec fn last_lines(all: [Line], count: Int) -> [Line] {
  all[all.size - min(max(count, 0), all.size)..]
}

pub type Journal {
  pub readonly reach: Int,  // How many lines ago an Entry may be.
  pub readonly context: Size,
  pub readonly memory: familiar.Memory,
  collection: progress.Collection,
  pub readonly last_gain: Gain? = none,
  transcript: Deque<Line> = Deque(),  // The latest compared lines, oldest first.
  pub readonly log: ProofOnly<List<Observation>> = proof_only([]),
}
  // No item is forgotten.
  claim every item: Item { @collection.items.has(item) == has_gained(@log, item) }
  claim is_last_gain(@last_gain, @log)
  claim @memory.history == states_of(@log)
  claim @reach >= 0 and @transcript.size == min(compared(@log).size, @reach + @context)
  claim every at in 0..@transcript.size {
    @transcript[at]
      == @log[compared(@log)[compared(@log).size - @transcript.size + at].position].line
  }

pub fn Journal.new(memory: Size, reach: Int, context: Size) -> Journal {
  require reach >= 0

  Journal {
    reach,
    context,
    memory: familiar.Memory.new(memory),
    collection: progress.Collection.new(),
  }
}

pub fn Journal.record(edit self, seen: Observation) -> Novelty {
  claim result == novelty_of(old @log, seen, @memory.span)
  claim @log == old @log + [seen]
  claim @reach == old @reach and @context == old @context and @memory.span == old @memory.span

  @log = proof_only(@log + [seen])
  var novelty = Novelty.skipped
  if seen.state() is some(state) {
    @transcript.push_back(seen.line)
    if @transcript.size > @reach + @context { @transcript.pop_front() }
    novelty = if @memory.visit(state) { :familiar } else { :unfamiliar }
  }

  if @collection.add(seen.items) is some(item) {
    @last_gain = Gain { item, line_number: seen.line.number }
    return :progress
  }

  novelty
}

pub fn Journal.entry_of_last(self, line_count: Size) -> Entry {
  proved require 1 <= line_count <= min(@reach, compared(@log).size)
  claim is_way_in(result, @log, compared(@log).size - line_count, @context)

  first = @transcript.size - line_count
  lead_in_size = min(first, @context)
  Entry {
    line_number: @transcript[first].number,
    lead_in: List.filled_by(lead_in_size, at => copy @transcript[first - lead_in_size + at]),
  }
}
