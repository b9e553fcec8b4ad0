// Keeps the latest lines, in a form that's copied in constant time however many there are. Every
// repetition needs a copy as it begins, and hardly any is ever read.
import ./lines { Line }

// Lines from the newest back. Copies of a chain share its links.
type Chain = empty | link(Frozen<Link>)
type Link { line: Line, earlier: Chain }

spec fn lines_of(chain: Chain) -> [Line] {
  :link(link) = chain else return []
  lines_of(link.earlier) + [link.line]
}

pub spec fn last_lines(all: [Line], count: Int) -> [Line] {
  all[all.size - min(max(count, 0), all.size)..]
}

// A shared chain can't lose its oldest link. So there are two, and a full `newer` replaces `older`.
pub type Trail {
  pub readonly span: Size,  // How many lines back it reaches.
  older: Chain = :empty,
  newer: Chain = :empty,
  newer_size: Size = 0,
  pub readonly history: ProofOnly<List<Line>> = proof_only([]),
}
  claim @newer_size <= min(@span, @history.size)
  claim lines_of(@newer) == last_lines(@history, @newer_size)
  claim lines_of(@older) == last_lines(@history[..@history.size - @newer_size], @span)
  // What's kept doesn't grow with the number of lines.
  claim lines_of(@older).size + lines_of(@newer).size <= 2 * @span

pub fn Trail.new(span: Size) -> Trail { Trail { span } }

pub fn Trail.push(edit self, line: Line) {
  claim @history == old @history + [line] and @span == old @span

  @history = proof_only(@history + [line])
  if @span == 0 { return }
  if @newer_size == @span {
    @older = replace(edit @newer, :empty)
    @newer_size = 0
  }

  @newer = :link(Frozen.of(Link { line, earlier: replace(edit @newer, :empty) }))
  @newer_size += 1
}

// Returns the last `span` lines, oldest first.
pub fn Trail.lines(self) -> List<Line> {
  claim result == last_lines(@history, @span)

  latest(@older, @span - @newer_size) + latest(@newer, @newer_size)
}

fn latest(chain: Chain, count: Size) -> List<Line> {
  claim result == last_lines(lines_of(chain), count)

  var found = List<Line>(), rest = chain
  while found.size < count and rest is :link(link) {
    invariant found.size <= count and lines_of(rest) + found.reversed() == lines_of(chain)

    found.push(link.line)
    rest = link.earlier
  }

  found.reverse()
  found
}
