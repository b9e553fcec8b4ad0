// Decides whether a line is compared or skipped, and finds its state, items and scores.
import ./journal { Observation, Role }
import ./lines { Line }
import ./patterns { Pattern }
import ./progress
import ./scores
import ./stamps { Stripper }

// What the user has said about the bot's lines.
pub data Settings {
  strip: stamps.Level = :counters,
  counter_labels: List<stamps.Label> = [],
  progress_patterns: List<Pattern> = [progress.usual_pattern()],
  score_patterns: List<Pattern> = [],
  state_patterns: List<Pattern> = [],
  ignored: List<Text> = [],
}

pub type Reader {
  settings: Settings,
  line_stripper: Stripper,
  name_stripper: Stripper,  // For items and for a state's values.
}

pub fn Reader.new(take settings: Settings) -> Reader {
  // A name often differs only by a number, as in "Room 12", so it never loses all of them.
  name_level: stamps.Level = if settings.strip is :numbers { :counters } else { settings.strip }
  Reader {
    line_stripper: Stripper.new(settings.strip, settings.counter_labels),
    name_stripper: Stripper.new(name_level, settings.counter_labels),
    settings,
  }
}

// A line with no value is skipped if `gap_has_room`.
pub inline fn Reader.read(
  self,
  take line: Line,
  time: MonotonicTime,
  gap_has_room: Bool,
) -> Observation {
  claim result.line == line and result.time == time
  claim if gap_has_room { result.role is not :whole(_) } else { result.role is not :in_gap }

  role = @role_of(line.text, gap_has_room)
  items = @settings.progress_patterns.flat_map(
    pattern => progress.items_in(line.text, pattern, @name_stripper)
  )
  given = @settings.score_patterns.flat_map(pattern => scores.scores_in(line.text, pattern))
  Observation { line, role, items, scores: given, time }
}

fn Reader.role_of(self, line: Str, gap_has_room: Bool) -> Role {
  if @settings.ignored.any(text => mentions(line, text)) { return :ignored }
  if @values_in(line) is some(values) { return :values(values) }
  if gap_has_room { :in_gap } else { :whole(@line_stripper.strip_line(line)) }
}

// Returns them as in `room=Hall, hp=3`, or none if there are none.
fn Reader.values_in(self, line: Str) -> Text? {
  var values = ""
  for pattern in @settings.state_patterns {
    pattern.each_name(line, @name_stripper, name => {
      if not values.is_empty() { values.add(", ") }
      values.add("{pattern.kind}={name}")
    })
  }

  if values.is_empty() { none } else { values }
}

// A line has lost any white space at its end, which `text` may ask for.
fn mentions(line: Str, text: Str) -> Bool { line.contains(text) or line.ends_with(text.trim_end()) }
