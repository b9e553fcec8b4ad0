// Words a verdict for the person who reads it in the morning.
import printf
import ./journal { Gain }
import ./verdicts { Verdict }

const most_states_shown = 10

pub fn describe(verdict: Verdict) -> Text {
  // It gives the verdict's own line numbers, and its way in.
  claim result.contains("(lines {verdict.first_line_number} to {verdict.last_line_number})")
  claim result.contains(way_in(verdict))

  span = "lines {verdict.first_line_number} to {verdict.last_line_number}"
  (headline, details) = match verdict.finding {
    :exact(found) => (
      "exact loop of {found.cycle.size.with_noun("line", "lines")}, repeated {found.laps} times",
      "The loop:\n" + found.cycle.map(state => row("", state)).join(""),
    )
    :wandering(found) => (
      "wandering among {found.visits.size.with_noun("familiar state", "familiar states")}",
      "Visits to each:\n" + most_visited(found.visits),
    )
  }

  remarks = skipped(verdict.skipped_count) + last_progress(verdict.last_gain)
  "circles: {headline} ({span})\n{remarks}\n{way_in(verdict)}\n{details}"
}

fn skipped(count: Int) -> Text {
  if count == 0 {
    ""
  } else {
    "Skipped in that span: {count.with_noun("line", "lines")}.\n"
  }
}

fn last_progress(last_gain: Gain?) -> Text {
  gain = last_gain else return "It never declared any progress.\n"
  what = match gain.what {
    :item(item) => "{item.kind} \"{printable(item.name)}\""
    :score(score) => "{score.kind} \"{score.value}\""
  }

  "Its last new progress was {what}, at line {gain.line_number}.\n"
}

fn way_in(verdict: Verdict) -> Text {
  // Each line of the way in is shown once and in order, beside its own number.
  claim result
    == "How it got there:\n".bytes
      + verdict.way_in.flat_map(line => row("{line.number}", line.text).into_bytes())
      + row("{verdict.first_line_number}", "(the repetition begins)").bytes

  var text = "How it got there:\n"
  for line in verdict.way_in { text += row("{line.number}", line.text) }
  text + row("{verdict.first_line_number}", "(the repetition begins)")
}

fn most_visited(visits: Map<Text, Int>) -> Text {
  var text = ""
  for entry in visits.entry_list().sorted_by(each => -each.value).first_items(most_states_shown) {
    text += row("{entry.value}x", entry.key)
  }

  if visits.size > most_states_shown {
    text += row("", "(and {visits.size - most_states_shown} more)")
  }

  text
}

fn row(label: Str, text: Str) -> Text { "{label.pad_start(8)}  {printable(text)}\n" }

fn printable(text: Str) -> Text { printf.replace_control_chars(text.replace("\t", " ")) }
