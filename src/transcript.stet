// Keeps what a report needs to know of the lines before any repetition that may yet be found.
import ./journal { Observation, compared }
import ./lines { Line }
import ./trail { Trail, last_lines }

// Where some repetition began, the lines just before that, and how many were skipped until then.
pub data Entry { line_number: Int, lead_in: List<Line>, skipped_before: Int }

// Whether `entry` is that of `compared(log)[first]`, with the last `context` lines before that one
// which weren't ignored.
pub spec fn is_way_in(entry: Entry, log: [Observation], first: Int, context: Int) -> Bool {
  start = compared(log).get(first) else return false
  entry.line_number == log[start.position].line.number
    and entry.lead_in == last_lines(unignored(log[..start.position]), context)
    and entry.skipped_before == start.position - first
}

pub spec fn unignored(log: [Observation]) -> [Line] {
  seen = log.last() else return []
  earlier = unignored(log[..log.size - 1])
  if seen.role is :ignored { earlier } else { earlier + [seen.line] }
}

// An Entry that's cheap to copy, since its way in hasn't been written out.
pub data Mark { line_number: Int, lead_in: Trail, skipped_before: Int }

// Whether `mark` is that of `compared(log)[first]`.
pub spec fn is_mark_of(mark: Mark, log: [Observation], first: Int, context: Int) -> Bool {
  start = compared(log).get(first) else return false
  mark.line_number == log[start.position].line.number
    and mark.lead_in.history == unignored(log[..start.position])
    and mark.lead_in.span == context
    and mark.skipped_before == start.position - first
}

// This takes time for each line of the way in, so it's left until there's a verdict.
pub fn Mark.entry(self) -> Entry {
  Entry { line_number: @line_number, lead_in: @lead_in.lines(), skipped_before: @skipped_before }
}

// What's kept doesn't grow with the number of skipped lines, since each Trail's size is limited.
pub type Transcript {
  pub readonly reach: Int,  // How many compared lines ago a Mark may be.
  pub readonly context: Size,
  lead_in: Trail,                // The way in to whatever line comes next.
  marks: Deque<Mark> = Deque(),  // One for each compared line within reach.
  pub readonly skipped_count: Int = 0,
  pub readonly log: ProofOnly<List<Observation>> = proof_only([]),
}
  claim @skipped_count == @log.size - compared(@log).size
  claim @lead_in.history == unignored(@log) and @lead_in.span == @context
  claim @reach >= 1 and @marks.size == min(compared(@log).size, @reach)
  claim every at in 0..@marks.size {
    is_mark_of(@marks[at], @log, compared(@log).size - @marks.size + at, @context)
  }

pub fn Transcript.new(reach: Int, context: Size) -> Transcript {
  require reach >= 1

  Transcript { reach, context, lead_in: Trail.new(context) }
}

pub fn Transcript.add(edit self, seen: Observation) {
  claim @log == old @log + [seen] and @reach == old @reach and @context == old @context

  @log = proof_only(@log + [seen])
  if seen.state() is none {
    @skipped_count += 1
  } else {
    if @marks.size == @reach { @marks.pop_front() }
    line_number = seen.line.number
    @marks.push_back(Mark { line_number, lead_in: @lead_in, skipped_before: @skipped_count })
  }

  if seen.role is not :ignored { @lead_in.push(seen.line) }
}

// Returns where the last `line_count` compared lines began.
pub fn Transcript.mark_of_last(self, line_count: Size) -> Mark {
  proved require 1 <= line_count <= min(@reach, compared(@log).size)
  claim is_mark_of(result, @log, compared(@log).size - line_count, @context)

  @marks[@marks.size - line_count]
}
