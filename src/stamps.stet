// Strips *stamps*, which are the timestamps and counters that make the same event read differently
// each time. Other numbers stay, since "Room 12" and "Room 13" are different places.
import unicode
import ./numerals { digits, has_shape }
import ./words { ends_with_letter, ends_with_word }

// What to strip. Each level includes those before it.
pub type Level = times | counters | numbers

const time_mark = "<time>"
const number_mark = "<n>"

const usual_labels: List<Label> = [
  "attempt", "count", "counter", "cycle", "elapsed", "frame", "frames", "iter", "iteration", "lap",
  "loop", "move", "moves", "retry", "round", "seq", "step", "steps", "tick", "ticks", "time",
  "timestamp", "try", "ts", "turn", "turns",
]

const label_separators = ascii_set(" \t:=#\"'\\")
const leading_punctuation = ascii_set(" \t[]()<>#:|+-")
const closing_punctuation = ascii_set(" \t])>:|,-")
const no_space_after = ascii_set(`[({<#="'/`)
const no_space_before = ascii_set(`])}>:;,.!?%"'/\`)

// A word that comes before a counter. With only separators, it would match almost anywhere.
pub type Label = Text where not bare_label(it).is_empty(), "needs a word, such as 'turn'"

pub type Stripper { level: Level, labels: List<Label> }

// A number after one of `extra_labels` is a counter, as one after "turn" is.
pub fn Stripper.new(level: Level = :counters, extra_labels: [Label] = []) -> Stripper {
  Stripper { level, labels: usual_labels + extra_labels.map(label => Label(bare_label(label))) }
}

pub fn Stripper.strip_line(self, line: Str) -> Text { @strip(line, @level, starts_line: true) }

// Strips the name in a pattern's hole. One that's only a counter, such as "round 2", keeps its
// numbers, since they are all that tells it apart. Unless the name `starts_line`, a number isn't a
// stamp just for coming first.
pub fn Stripper.strip_name(self, name: Str, starts_line: Bool) -> Text {
  stripped = @strip(name, @level, starts_line)
  if not stripped.contains(number_mark) { return stripped }
  numbered = @strip(name, :times, starts_line)
  if @is_only_counter(numbered) { numbered } else { stripped }
}

// Whether `text` begins with a label and has no other word, apart from the marks of timestamps.
fn Stripper.is_only_counter(self, text: Str) -> Bool {
  bare = after_leading_times(text).replace(time_mark, "")
  @labels.any(label => {
    bare.first_bytes(label.size).equals_no_case_ascii(label)
      and not bare[label.size..].chars.any(unicode.is_letter)
  })
}

// Skips any timestamps' marks at the start of `text`, with the punctuation that sets them off.
fn after_leading_times(text: Str) -> Str {
  var rest = text
  while rest.cut_text(time_mark) is (before, some(after))
      and before.skip(0, leading_punctuation) == before.size {
    rest = after[after.skip(0, closing_punctuation)..]
  }

  rest
}

fn Stripper.strip(self, text: Str, level: Level, starts_line: Bool) -> Text {
  // A number is leading if the line has only stamps and punctuation before it.
  var stripped = "", rest = text, is_leading = starts_line
  while rest.find_in(digits) is some(at) {
    is_leading = is_leading and rest.skip(0, leading_punctuation) == at

    // Where every number is a stamp, its sign goes with it.
    drops_sign = level is :numbers and numerals.ends_with_sign(text[..text.size - rest.size + at])
    stripped.add(rest[..if drops_sign { at - 1 } else { at }])
    rest = rest[at..]
    if @stamp(stripped, rest, level, is_leading) is some((mark, size)) {
      rest = rest[size..].trim_start()
      add_mark(edit stripped, mark, rest)
    } else {
      size = rest.skip(0, digits)
      stripped.add(rest[..size])
      rest = rest[size..]
      is_leading = false
    }
  }

  stripped + rest
}

// If `rest`, which begins with a digit, begins with a stamp, returns its mark and its size.
fn Stripper.stamp(self, before: Str, rest: Str, level: Level, is_leading: Bool) -> (Text, Size)? {
  is_labeled = @ends_with_label(before)
  after_time = numerals.after_date(rest)
    else numerals.after_clock(rest, needs_seconds: not is_leading and not is_labeled)
    else (if ends_with_letter(before) { none } else { numerals.after_duration(rest) })
    else (if is_leading { numerals.after_bare_time(rest) } else { none })
  if after_time is some(after) { return (time_mark, rest.size - after.size) }

  after = numerals.after_number(rest)
  is_stripped = match level {
    :times => false
    :counters => is_labeled and not has_shape(after, ",9")  // "move 3,4" names a place.
      or is_leading and is_line_counter(before, after)
    :numbers => true
  }

  if is_stripped { (number_mark, rest.size - after.size) } else { none }
}

fn Stripper.ends_with_label(self, text: Str) -> Bool {
  bare = bare_label(text)

  // The last byte is a quick way to rule out most of them.
  last = bare.bytes.last()?.lower_ascii() else return false
  @labels.any(label => label[label.size - 1].lower_ascii() == last and ends_with_word(bare, label))
}

fn bare_label(text: Str) -> Str {
  last = text.bytes.find_last_where(byte => not label_separators.has(byte)) else return ""
  text[..last + 1]
}

// Whether a leading number is written as in `[42]`, `#42` or `42:`, with any padding.
fn is_line_counter(padded_before: Str, padded_after: Str) -> Bool {
  (before, after) = (padded_before.trim_end(), padded_after.trim_start())
  before.ends_with("[") and after.starts_with("]")
    or before.ends_with("#")
    or after.starts_with(":") and not has_shape(after, ":9")
}

// A number in a column loses a space each time that it gains a digit, until it has none. So a mark
// is spaced by what's on either side of it, and not as its stamp was.
fn add_mark(edit text: Text, mark: Str, after: Str) {
  text.truncate(text.trim_end().size)
  if text.bytes.last() is some(last) and not no_space_after.has(last) { text.push(' ') }
  text.add(mark)
  if after.get(0) is some(next) and not no_space_before.has(next) { text.push(' ') }
}
