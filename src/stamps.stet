// Strips *stamps*, which are the timestamps and counters that make the same event read differently
// each time. Other numbers stay, since "Room 12" and "Room 13" are different places.
import unicode

// What to strip. Each level includes those before it.
pub type Level = times | counters | numbers

const time_mark = "<time>"
const number_mark = "<n>"
const most_commas = 6  // A 64-bit counter has no more.

const usual_labels: List<Label> = [
  "attempt", "count", "counter", "cycle", "elapsed", "frame", "frames", "iter", "iteration", "lap",
  "loop", "move", "moves", "retry", "round", "seq", "step", "steps", "tick", "ticks", "time",
  "timestamp", "try", "ts", "turn", "turns",
]

const digits = ascii_set("0123456789")
const label_separators = ascii_set(" \t:=#\"'\\")
const leading_punctuation = ascii_set(" \t[]()<>#:|+-")
const closing_punctuation = ascii_set(" \t])>:|,-")
const no_space_after = ascii_set(`[({<#="'/`)
const no_space_before = ascii_set(`])}>:;,.!?%"'/\`)

// A word that comes before a counter. With only separators, it would match almost anywhere.
pub type Label = Text where not bare_label(it).is_empty(), "needs a word, such as 'turn'"

pub type Stripper { level: Level, labels: List<Label> }

// A number after one of `extra_labels` is a counter, as one after "turn" is.
pub fn Stripper.new(level: Level = :counters, extra_labels: [Label] = []) -> Stripper {
  Stripper { level, labels: usual_labels + extra_labels.map(label => Label(bare_label(label))) }
}

pub fn Stripper.strip_line(self, line: Str) -> Text { @strip(line, @level, starts_line: true) }

// Strips an item's name. One that's only a counter, such as "round 2", keeps its numbers, since
// they are the progress. Unless the name `starts_line`, a number isn't a stamp just for coming
// first.
pub fn Stripper.strip_name(self, name: Str, starts_line: Bool) -> Text {
  stripped = @strip(name, @level, starts_line)
  if not stripped.contains(number_mark) { return stripped }
  numbered = @strip(name, :times, starts_line)
  if @is_only_counter(numbered) { numbered } else { stripped }
}

// Whether `text` begins with a label and has no other word, apart from the marks of timestamps.
fn Stripper.is_only_counter(self, text: Str) -> Bool {
  words = after_leading_times(text).replace(time_mark, "")
  @labels.any(label => {
    words.first_bytes(label.size).equals_no_case_ascii(label)
      and not words[label.size..].chars.any(unicode.is_letter)
  })
}

// Skips any timestamps' marks at the start of `text`, with the punctuation that sets them off.
fn after_leading_times(text: Str) -> Str {
  var rest = text
  while rest.cut_text(time_mark) is (before, some(after))
      and before.skip(0, leading_punctuation) == before.size {
    rest = after[after.skip(0, closing_punctuation)..]
  }

  rest
}

fn Stripper.strip(self, text: Str, level: Level, starts_line: Bool) -> Text {
  // A number is leading if the line has only stamps and punctuation before it.
  var stripped = "", rest = text, is_leading = starts_line
  while rest.find_in(digits) is some(at) {
    is_leading = is_leading and rest.skip(0, leading_punctuation) == at
    stripped.add(rest[..at])
    rest = rest[at..]
    if level is :numbers and ends_with_sign(text[..text.size - rest.size]) { _ = stripped.pop() }
    if @stamp(stripped, rest, level, is_leading) is some((mark, size)) {
      rest = rest[size..].trim_start()
      add_mark(edit stripped, mark, rest)
    } else {
      size = rest.skip(0, digits)
      stripped.add(rest[..size])
      rest = rest[size..]
      is_leading = false
    }
  }

  stripped + rest
}

// If `rest`, which begins with a digit, begins with a stamp, returns its mark and its size.
fn Stripper.stamp(self, before: Str, rest: Str, level: Level, is_leading: Bool) -> (Text, Size)? {
  is_labeled = @ends_with_label(before)
  after_time = after_date(rest)
    else after_clock(rest, needs_seconds: not is_leading and not is_labeled)
    else (if ends_with_letter(before) { none } else { after_duration(rest) })
    else (if is_leading { after_bare_time(rest) } else { none })
  if after_time is some(after) { return (time_mark, rest.size - after.size) }

  after = after_number(rest)
  is_stripped = match level {
    :times => false
    :counters => is_labeled and not has_shape(after, ",9")  // "move 3,4" names a place.
      or is_leading and is_line_counter(before, after)
    :numbers => true
  }

  if is_stripped { (number_mark, rest.size - after.size) } else { none }
}

fn Stripper.ends_with_label(self, text: Str) -> Bool {
  words = bare_label(text)

  // The last byte is a quick way to rule out most of them.
  last = words.bytes.last()?.lower_ascii() else return false
  @labels.any(label => label[label.size - 1].lower_ascii() == last and ends_with_word(words, label))
}

// Whether `text` ends with `word`, in any case, and not just with the end of a longer word.
pub fn ends_with_word(text: Str, word: Str) -> Bool {
  text.last_bytes(word.size).equals_no_case_ascii(word)
    and not ends_with_letter(text[..text.size - word.size])
}

fn bare_label(text: Str) -> Str {
  last = text.bytes.find_last_where(byte => not label_separators.has(byte)) else return ""
  text[..last + 1]
}

// Whether a leading number is written as in `[42]`, `#42` or `42:`, with any padding.
fn is_line_counter(padded_before: Str, padded_after: Str) -> Bool {
  (before, after) = (padded_before.trim_end(), padded_after.trim_start())
  before.ends_with("[") and after.starts_with("]")
    or before.ends_with("#")
    or after.starts_with(":") and not has_shape(after, ":9")
}

// A number in a column loses a space each time that it gains a digit, until it has none. So a mark
// is spaced by what's on either side of it, and not as its stamp was.
fn add_mark(edit text: Text, mark: Str, after: Str) {
  text.truncate(text.trim_end().size)
  if text.bytes.last() is some(last) and not no_space_after.has(last) { text.push(' ') }
  text.add(mark)
  if after.get(0) is some(next) and not no_space_before.has(next) { text.push(' ') }
}

// The functions below return what follows the thing that they name, or none if `text` doesn't
// begin with one.

// 2027-01-07, 2027/01/07 or 07/01/2027, with any time of day that follows
fn after_date(text: Str) -> Str? {
  rest = try after_shape(text, ["9999-99-99", "9999/99/99", "99/99/9999"])
  clock = after_shape(rest, ["T", " "]) else return rest
  after_clock(clock, needs_seconds: false) else rest
}

// 20:33:09, 20:33:09.125+01:00 or 8:33 pm. A bare 20:33 may be a place on a grid.
fn after_clock(text: Str, needs_seconds: Bool) -> Str? {
  after_minutes = try after_shape(text, ["99:99", "9:99"])
  var rest = after_minutes
  if after_shape(rest, [":99"]) is some(after_seconds) {
    rest = after_fraction(after_seconds, [".9", ",9"])
    rest = after_shape(rest, ["Z", "+99:99", "-99:99", "+9999", "-9999"]) else rest
  }

  rest = after_unit(rest, [" am", " pm", " AM", " PM", "am", "pm", "AM", "PM"]) else rest
  is_bare = rest.size == after_minutes.size
  if has_shape(rest, "9") or is_bare and needs_seconds { none } else { rest }
}

// 12ms, 0.53s or 1h2m3s. A bare 30m may be a distance.
fn after_duration(text: Str) -> Str? {
  var rest = after_number(text)
  for unit in ["h9", "m9"] {
    if has_shape(rest, unit) { rest = after_number(rest[1..]) }
  }

  after_unit(rest, ["s", "ms", " ms", "us", "µs", "ns"])
}

// Unix time, such as 1799353989, or seconds to three or more places, such as 12.345
fn after_bare_time(text: Str) -> Str? {
  whole = text.skip(0, digits)
  if whole >= 10 or has_shape(text[whole..], ".999") { after_number(text) } else { none }
}

// 42, 1,024 or 0.5
fn after_number(text: Str) -> Str {
  var rest = text[text.skip(0, digits)..]

  // With no limit, a row such as 255,128,255 would be read to its end from each of its numbers.
  for _ in 0..most_commas {
    if not has_shape(rest, ",999") or has_shape(rest, ",9999") { break }
    rest = rest[4..]
  }

  after_fraction(rest, [".9"])
}

fn after_fraction(text: Str, starts: [Str]) -> Str {
  rest = after_shape(text, starts) else return text
  rest[rest.skip(0, digits)..]
}

fn after_unit(text: Str, units: [Str]) -> Str? {
  rest = try after_shape(text, units)
  if rest.get(0) is some(next) and (next.is_letter() or next.is_digit()) { none } else { rest }
}

fn after_shape(text: Str, shapes: [Str]) -> Str? {
  shape = try shapes.first_where(each => has_shape(text, each))
  text[shape.size..]
}

// Whether `text` begins with `shape`, in which 9 stands for any digit.
fn has_shape(text: Str, shape: Str) -> Bool {
  if text.size < shape.size { return false }
  for at, wanted in shape.bytes {
    if text[at] != wanted and not (wanted == '9' and text[at].is_digit()) { return false }
  }

  true
}

// After a letter or a digit, as in `A-1` or `3-4`, a `-` or `+` isn't the next number's sign.
fn ends_with_sign(text: Str) -> Bool {
  before = text.strip_suffix("-") else text.strip_suffix("+") else return false
  last = before.last_bytes(4).chars.last() else return true
  not unicode.is_letter(last) and not unicode.is_digit(last)
}

// Only letters that have a case count, since scripts such as Chinese put no spaces between words.
fn ends_with_letter(text: Str) -> Bool {
  text.last_bytes(4).chars.last() is some(last) and unicode.is_lower(unicode.lower_char(last))
}
