// Keeps what a report needs to know of the lines before any repetition that may yet be found.
import ./journal { Observation, compared }
import ./lines { Line }

// Where some repetition began, the lines just before that, and how many were skipped until then.
pub data Entry { line_number: Int, lead_in: List<Line>, skipped_before: Int }

// Whether `entry` is that of `compared(log)[first]`, with the last `context` lines before that one
// which weren't ignored.
pub spec fn is_way_in(entry: Entry, log: [Observation], first: Int, context: Int) -> Bool {
  start = compared(log).get(first) else return false
  entry.line_number == log[start.position].line.number
    and entry.lead_in == last_lines(unignored(log[..start.position]), context)
    and entry.skipped_before == start.position - first
}

pub spec fn unignored(log: [Observation]) -> [Line] {
  seen = log.last() else return []
  earlier = unignored(log[..log.size - 1])
  if seen.role is :ignored { earlier } else { earlier + [seen.line] }
}

pub spec fn last_lines(all: [Line], count: Int) -> [Line] {
  all[all.size - min(max(count, 0), all.size)..]
}

// Where a compared line is among all those that were ever kept, and how many were skipped before
// it.
type Mark { index: Int, skipped_before: Int }

// Only the last `context` lines of a gap can be in a way in, so no more are kept, however long it
// is.
pub type Transcript {
  pub readonly reach: Int,  // How many compared lines ago an Entry may be.
  pub readonly context: Size,
  kept: Deque<Line> = Deque(),   // Oldest first.
  dropped_count: Int = 0,        // How many have left the front of `kept`.
  gap: Deque<Line> = Deque(),    // Lines with no value since the last compared one.
  marks: Deque<Mark> = Deque(),  // One for each compared line within reach.
  pub readonly skipped_count: Int = 0,
  pub readonly log: ProofOnly<List<Observation>> = proof_only([]),
}
  claim @skipped_count == @log.size - compared(@log).size
  claim @reach >= 1 and @marks.size == min(compared(@log).size, @reach)

pub fn Transcript.new(reach: Int, context: Size) -> Transcript {
  require reach >= 1

  Transcript { reach, context }
}

pub fn Transcript.add(edit self, seen: Observation) {
  claim @log == old @log + [seen] and @reach == old @reach and @context == old @context

  @log = proof_only(@log + [seen])
  if seen.state() is none {
    @skipped_count += 1
    if seen.role is :in_gap { @gap.push_back(seen.line) }
    if @gap.size > @context { @gap.pop_front() }
    return
  }

  while @gap.pop_front() is some(line) { @kept.push_back(line) }
  @marks.push_back(Mark { index: @dropped_count + @kept.size, skipped_before: @skipped_count })
  @kept.push_back(seen.line)
  if @marks.size > @reach { @marks.pop_front() }
  while @marks[0].index - @dropped_count > @context {
    @kept.pop_front()
    @dropped_count += 1
  }
}

// Returns the way into the last `line_count` compared lines.
pub fn Transcript.entry_of_last(self, line_count: Size) -> Entry {
  proved require 1 <= line_count <= min(@reach, compared(@log).size)
  claim is_way_in(result, @log, compared(@log).size - line_count, @context)

  Mark { index, skipped_before } = @marks[@marks.size - line_count]
  first = index - @dropped_count
  lead_in_size = min(first, @context)
  Entry {
    line_number: @kept[first].number,
    lead_in: List.filled_by(lead_in_size, at => copy @kept[first - lead_in_size + at]),
    skipped_before,
  }
}
