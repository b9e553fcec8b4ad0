// Decides whether a line is compared or skipped, and finds its state, items and scores.
import ./journal { Observation, Role }
import ./lines { Line }
import ./progress { Pattern }
import ./stamps { Stripper }

pub type Reader {
  line_stripper: Stripper,
  item_stripper: Stripper,
  progress_patterns: List<Pattern>,
  score_patterns: List<Pattern>,
  state_patterns: List<Pattern>,
  ignored: List<Text>,
}

pub fn Reader.new(
  level: stamps.Level,
  counter_labels: [stamps.Label],
  progress_patterns: [Pattern],
  score_patterns: [Pattern],
  state_patterns: [Pattern],
  ignored: [Text],
) -> Reader {
  Reader {
    line_stripper: Stripper.new(level, counter_labels),
    // An item or a value is often a number, such as a score, so it never loses all of its numbers.
    item_stripper: Stripper.new(if level is :numbers { :counters } else { level }, counter_labels),
    progress_patterns: if progress_patterns.is_empty() {
      [Pattern.usual()]
    } else {
      copy progress_patterns
    },
    score_patterns,
    state_patterns,
    ignored,
  }
}

// A line with no value is skipped if `gap_has_room`.
pub inline fn Reader.read(
  self,
  take line: Line,
  time: MonotonicTime,
  gap_has_room: Bool,
) -> Observation {
  claim result.line == line and result.time == time
  claim if gap_has_room { result.role is not :whole(_) } else { result.role is not :in_gap }

  role = @role_of(line.text, gap_has_room)
  items = @progress_patterns.flat_map(pattern => pattern.items_in(line.text, @item_stripper))
  scores = @score_patterns.flat_map(pattern => pattern.scores_in(line.text))
  Observation { line, role, items, scores, time }
}

fn Reader.role_of(self, line: Str, gap_has_room: Bool) -> Role {
  if @ignored.any(text => mentions(line, text)) { return :ignored }
  values = @state_patterns.flat_map(pattern => pattern.items_in(line, @item_stripper))
  if not values.is_empty() {
    return :values(values.map(value => "{value.kind}={value.name}").join(", "))
  }

  if gap_has_room { :in_gap } else { :whole(@line_stripper.strip_line(line)) }
}

// A line has lost any white space at its end, which `text` may ask for.
fn mentions(line: Str, text: Str) -> Bool { line.contains(text) or line.ends_with(text.trim_end()) }
