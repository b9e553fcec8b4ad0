// Keeps what a report needs to know of where a repetition began, for any that may yet be found.
// Its *way in* is the last `context` lines before it, apart from ignored ones.
import ./journal { Observation, compared }
import ./lines { Line }
import ./trail { Trail, last_lines }

// Whether `way_in` is that of the line at `log[position]`.
pub spec fn is_way_in(way_in: [Line], log: [Observation], position: Int, context: Int) -> Bool {
  way_in == last_lines(unignored(log[..position]), context)
}

pub spec fn unignored(log: [Observation]) -> [Line] {
  seen = log.last() else return []
  earlier = unignored(log[..log.size - 1])
  if seen.role is :ignored { earlier } else { earlier + [seen.line] }
}

// A compared line at which a repetition may begin, with its way in, and how many lines had been
// skipped until then. It's cheap to copy.
pub data Mark { line_number: Int, way_in: Trail, skipped_before: Int }

// Whether `mark` is that of `compared(log)[first]`.
pub spec fn is_mark_of(mark: Mark, log: [Observation], first: Int, context: Int) -> Bool {
  start = compared(log).get(first) else return false
  mark.line_number == log[start.position].line.number
    and mark.way_in.history == unignored(log[..start.position])
    and mark.way_in.context == context
    and mark.skipped_before == start.position - first
}

// What's kept doesn't grow with the number of skipped lines, since each Trail's size is limited.
pub type Transcript {
  pub readonly most_marks: Int,  // How many of the latest compared lines have one.
  pub readonly context: Size,
  way_in: Trail,  // The way in to whatever line comes next.
  marks: Deque<Mark> = Deque(),
  pub readonly skipped_count: Int = 0,
  pub readonly log: ProofOnly<List<Observation>> = proof_only([]),
}
  claim @skipped_count == @log.size - compared(@log).size
  claim @way_in.history == unignored(@log) and @way_in.context == @context
  claim @most_marks >= 1 and @marks.size == min(compared(@log).size, @most_marks)
  claim every at in 0..@marks.size {
    is_mark_of(@marks[at], @log, compared(@log).size - @marks.size + at, @context)
  }

pub fn Transcript.new(most_marks: Int, context: Size) -> Transcript {
  require most_marks >= 1

  Transcript { most_marks, context, way_in: Trail.new(context) }
}

pub fn Transcript.add(edit self, seen: Observation) {
  claim @log == old @log + [seen] and @most_marks == old @most_marks and @context == old @context

  @log = proof_only(@log + [seen])
  if seen.state() is none {
    @skipped_count += 1
  } else {
    if @marks.size == @most_marks { @marks.pop_front() }
    line_number = seen.line.number
    @marks.push_back(Mark { line_number, way_in: @way_in, skipped_before: @skipped_count })
  }

  if seen.role is not :ignored { @way_in.push(seen.line) }
}

// Returns where the last `line_count` compared lines began.
pub fn Transcript.mark_of_last(self, line_count: Size) -> Mark {
  proved require 1 <= line_count <= min(@most_marks, compared(@log).size)
  claim is_mark_of(result, @log, compared(@log).size - line_count, @context)

  @marks[@marks.size - line_count]
}
