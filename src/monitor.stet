// Takes a bot's output from raw bytes to a verdict.
import ./journal { Observation }
import ./lines
import ./progress { Pattern }
import ./stamps { Stripper }
import ./verdicts { Rules, Verdict }
import ./watch { Watch }

pub type Monitor {
  splitter: lines.Splitter,
  line_stripper: Stripper,
  item_stripper: Stripper,
  patterns: List<Pattern>,
  watch: Watch,
}

pub fn Monitor.new(
  rules: Rules,
  level: stamps.Level,
  counter_labels: [Text],
  patterns: [Pattern],
) -> Monitor {
  Monitor {
    splitter: lines.Splitter.new(),
    line_stripper: Stripper.new(level, counter_labels),
    // An item is often a number, such as a score, so it never loses all of its numbers.
    item_stripper: Stripper.new(if level is :numbers { :counters } else { level }, counter_labels),
    patterns: if patterns.is_empty() { [Pattern.usual()] } else { copy patterns },
    watch: Watch.new(rules),
  }
}

// Takes the next chunk of output, which arrived at `now`.
pub fn Monitor.feed(edit self, chunk: [u8], now: MonotonicTime) -> Verdict? {
  // Silence alone is never reported as a loop, however long it has lasted.
  claim if chunk.is_empty() { result is none }

  for line in @splitter.feed(chunk) {
    state = @line_stripper.strip_line(line.text)
    items = @patterns.flat_map(pattern => pattern.items_in(line.text, @item_stripper))
    if @watch.observe(Observation { line, state, items, time: now }) is some(verdict) {
      return verdict
    }
  }

  none
}
