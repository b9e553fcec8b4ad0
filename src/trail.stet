// Keeps the latest lines for a way in, in a form that's copied in constant time however many there
// are. Every repetition needs a copy as it begins, and hardly any is ever read.
import ./lines { Line }

// Lines from the newest back. Copies of a chain share its links.
type Chain = empty | link(Frozen<Link>)
type Link { line: Line, earlier: Chain }

spec fn lines_of(chain: Chain) -> [Line] {
  :link(link) = chain else return []
  lines_of(link.earlier) + [link.line]
}

pub spec fn last_lines(all: [Line], count: Int) -> [Line] {
  all[all.size - min(max(count, 0), all.size)..]
}

// A shared chain can't lose its oldest link. So there are two, and a full `newer` replaces `older`.
pub type Trail {
  pub readonly context: Size,  // How many lines it gives back.
  older: Chain = :empty,
  newer: Chain = :empty,
  newer_size: Size = 0,
  pub readonly history: ProofOnly<List<Line>> = proof_only([]),
}
  claim @newer_size <= min(@context, @history.size)
  claim lines_of(@newer) == last_lines(@history, @newer_size)
  claim lines_of(@older) == last_lines(@history[..@history.size - @newer_size], @context)
  // What's kept doesn't grow with the number of lines.
  claim lines_of(@older).size + lines_of(@newer).size <= 2 * @context

pub fn Trail.new(context: Size) -> Trail { Trail { context } }

pub fn Trail.push(edit self, line: Line) {
  claim @history == old @history + [line] and @context == old @context

  @history = proof_only(@history + [line])
  if @context == 0 { return }
  if @newer_size == @context {
    @older = replace(edit @newer, :empty)
    @newer_size = 0
  }

  @newer = :link(Frozen.of(Link { line, earlier: replace(edit @newer, :empty) }))
  @newer_size += 1
}

// Returns the last `context` lines, oldest first. This takes time for each, so it's left until
// there's a verdict.
pub fn Trail.lines(self) -> List<Line> {
  claim result == last_lines(@history, @context)

  latest(@older, @context - @newer_size) + latest(@newer, @newer_size)
}

fn latest(chain: Chain, count: Size) -> List<Line> {
  claim result == last_lines(lines_of(chain), count)

  var found = List<Line>(), rest = chain
  while found.size < count and rest is :link(link) {
    invariant found.size <= count and lines_of(rest) + found.reversed() == lines_of(chain)

    found.push(link.line)
    rest = link.earlier
  }

  found.reverse()
  found
}
