// Decides whether a line is compared or skipped, and finds its state and its items.
import ./journal { Observation, Role }
import ./lines { Line }
import ./progress { Pattern }
import ./stamps { Stripper }

pub type Reader {
  line_stripper: Stripper,
  item_stripper: Stripper,
  patterns: List<Pattern>,
  ignored: List<Text>,
}

pub fn Reader.new(
  level: stamps.Level,
  counter_labels: [stamps.Label],
  patterns: [Pattern],
  ignored: [Text],
) -> Reader {
  Reader {
    line_stripper: Stripper.new(level, counter_labels),
    // An item is often a number, such as a score, so it never loses all of its numbers.
    item_stripper: Stripper.new(if level is :numbers { :counters } else { level }, counter_labels),
    patterns: if patterns.is_empty() { [Pattern.usual()] } else { copy patterns },
    ignored,
  }
}

pub fn Reader.read(self, take line: Line, time: MonotonicTime) -> Observation {
  claim result.line == line and result.time == time

  role = @role_of(line.text)
  items = @patterns.flat_map(pattern => pattern.items_in(line.text, @item_stripper))
  Observation { line, role, items, time }
}

fn Reader.role_of(self, line: Str) -> Role {
  if @ignored.any(text => mentions(line, text)) { return :ignored }
  :whole(@line_stripper.strip_line(line))
}

// A line has lost any white space at its end, which `text` may ask for.
fn mentions(line: Str, text: Str) -> Bool { line.contains(text) or line.ends_with(text.trim_end()) }
