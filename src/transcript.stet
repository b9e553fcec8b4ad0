// Keeps what a report needs to know of the lines before any repetition that may yet be found.
import ./journal { Observation, compared }
import ./lines { Line }

// Where some repetition began, the lines just before that, and how many were skipped until then.
pub data Entry { line_number: Int, lead_in: List<Line>, skipped_before: Int }

// Whether `entry` is that of `compared(log)[first]`, with the last `context` lines before that one
// which weren't ignored.
pub spec fn is_way_in(entry: Entry, log: [Observation], first: Int, context: Int) -> Bool {
  start = compared(log).get(first) else return false
  entry.line_number == log[start.position].line.number
    and entry.lead_in == last_lines(unignored(log[..start.position]), context)
    and entry.skipped_before == start.position - first
}

pub spec fn unignored(log: [Observation]) -> [Line] {
  seen = log.last() else return []
  earlier = unignored(log[..log.size - 1])
  if seen.role is :ignored { earlier } else { earlier + [seen.line] }
}

pub spec fn last_lines(all: [Line], count: Int) -> [Line] {
  all[all.size - min(max(count, 0), all.size)..]
}

// A compared line's place among all that were ever kept, and how many were skipped before it.
type Mark { index: Int, skipped_before: Int }

// Only the last `context` lines of a gap can be in a way in, so no more of it is kept.
pub type Transcript {
  pub readonly reach: Int,  // How many compared lines ago an Entry may be.
  pub readonly context: Size,
  kept: Deque<Line> = Deque(),   // Oldest first.
  dropped_count: Int = 0,        // How many have left the front of `kept`.
  gap: Deque<Line> = Deque(),    // Lines with no value since the last compared one.
  marks: Deque<Mark> = Deque(),  // One for each compared line within reach.
  pub readonly skipped_count: Int = 0,
  pub readonly log: ProofOnly<List<Observation>> = proof_only([]),
}
  claim @skipped_count == @log.size - compared(@log).size
  claim @reach >= 1 and min(compared(@log).size, @reach) <= @marks.size <= compared(@log).size
  claim every at in 0..@marks.size {
    is_mark_of(
      @marks[at],
      @kept,
      @dropped_count,
      @log,
      compared(@log).size - @marks.size + at,
      @context,
    )
  }
  // Each later mark has brought at most its own line and its way in.
  claim every at in 0..@marks.size {
    @dropped_count + @kept.size - 1 - @marks[at].index <= (@marks.size - 1 - at) * (@context + 1)
  }
  claim every later in 0..@marks.size {
    every earlier in 0..later { @marks[earlier].index < @marks[later].index }
  }
  claim leads_on(@kept, @gap, unignored(@log), @context)

// Whether `mark` is that of `compared(log)[first]`, which is kept along with its way in.
spec fn is_mark_of(
  mark: Mark,
  kept: Deque<Line>,
  dropped_count: Int,
  log: [Observation],
  first: Int,
  context: Int,
) -> Bool {
  opaque

  start = compared(log).get(first) else return false
  at = mark.index - dropped_count
  0 <= at < kept.size
    and kept[at] == log[start.position].line
    and ends_alike(kept, at, unignored(log[..start.position]), context)
    and mark.skipped_before == start.position - first
}

// Whether `kept` and then `gap` end with the way in to whatever line follows `all`.
spec fn leads_on(kept: Deque<Line>, gap: Deque<Line>, all: [Line], context: Int) -> Bool {
  gap.size <= min(context, all.size)
    and ends_alike(gap, gap.size, all, gap.size)
    and ends_alike(kept, kept.size, all[..all.size - gap.size], context - gap.size)
}

// Whether the last `count` lines before `kept[end]` are the last `count` of `all`.
spec fn ends_alike(kept: Deque<Line>, end: Int, all: [Line], count: Int) -> Bool {
  size = min(all.size, count)
  0 <= end <= kept.size
    and min(end, count) == size
    and every at in end - size..end { kept[at] == all[all.size - end + at] }
}

pub fn Transcript.new(reach: Int, context: Size) -> Transcript {
  require reach >= 1

  Transcript { reach, context }
}

pub fn Transcript.add(edit self, seen: Observation) {
  claim @log == old @log + [seen] and @reach == old @reach and @context == old @context

  // What's kept doesn't grow with the number of skipped lines.
  claim @gap.size <= @context and @kept.size <= max(old @kept.size, @reach * (@context + 1))

  @log = proof_only(@log + [seen])
  if seen.state() is none {
    @skipped_count += 1
    if seen.role is :in_gap { @gap.push_back(seen.line) }
    if @gap.size > @context { drop_first(edit @gap, 1) }
    return
  }

  move_all(edit @gap, edit @kept)
  @marks.push_back(Mark { index: @dropped_count + @kept.size, skipped_before: @skipped_count })
  @kept.push_back(seen.line)
  @forget_old_lines()
}

// Drops the marks that are out of reach, and the lines that only their ways in needed.
fn Transcript.forget_old_lines(edit self) {
  proved require @marks.size > 0
  claim @log == old @log and @reach == old @reach and @context == old @context
  claim @marks.size <= @reach and @kept.size <= @marks.size * (@context + 1)

  drop_first(edit @marks, max(@marks.size - @reach, 0))
  spare_count = max(@marks[0].index - @dropped_count - @context, 0)
  drop_first(edit @kept, spare_count)
  @dropped_count += spare_count
}

fn move_all(edit from: Deque<Line>, edit to: Deque<Line>) {
  claim from.is_empty() and to.size == (old to).size + (old from).size
  claim every at in 0..to.size {
    to[at] == if at < (old to).size { (old to)[at] } else { (old from)[at - (old to).size] }
  }

  while from.pop_front() is some(line) { to.push_back(line) }
}

fn drop_first<T: Copy>(edit items: Deque<T>, count: Int) {
  proved require 0 <= count <= items.size
  claim items.size == (old items).size - count
  claim every at in 0..items.size { identical(items[at], (old items)[at + count]) }

  for _ in 0..count { items.pop_front() }
}

// Returns the way into the last `line_count` compared lines.
pub fn Transcript.entry_of_last(self, line_count: Size) -> Entry {
  proved require 1 <= line_count <= min(@reach, compared(@log).size)
  claim is_way_in(result, @log, compared(@log).size - line_count, @context)

  Mark { index, skipped_before } = @marks[@marks.size - line_count]
  first = index - @dropped_count
  lead_in_size = min(first, @context)
  Entry {
    line_number: @kept[first].number,
    lead_in: List.filled_by(lead_in_size, at => copy @kept[first - lead_in_size + at]),
    skipped_before,
  }
}
