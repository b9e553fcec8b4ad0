// Recognizes the ways in which dates, times and numbers are written. An `after_` function returns
// what follows the thing that it names. If that's optional, it's none when `text` doesn't begin
// with one.
import unicode

pub const digits = ascii_set("0123456789")

const most_commas = 6  // A 64-bit counter has no more.

// 2027-01-07, 2027/01/07 or 07/01/2027, with any time of day that follows
pub fn after_date(text: Str) -> Str? {
  rest = try after_shape(text, ["9999-99-99", "9999/99/99", "99/99/9999"])
  clock = after_shape(rest, ["T", " "]) else return rest
  after_clock(clock, needs_seconds: false) else rest
}

// 20:33:09, 20:33:09.125+01:00 or 8:33 pm. A bare 20:33 may be a place on a grid.
pub fn after_clock(text: Str, needs_seconds: Bool) -> Str? {
  after_minutes = try after_shape(text, ["99:99", "9:99"])
  var rest = after_minutes
  if after_shape(rest, [":99"]) is some(after_seconds) {
    rest = after_fraction(after_seconds, [".9", ",9"])
    rest = after_shape(rest, ["Z", "+99:99", "-99:99", "+9999", "-9999"]) else rest
  }

  rest = after_unit(rest, [" am", " pm", " AM", " PM", "am", "pm", "AM", "PM"]) else rest
  is_bare = rest.size == after_minutes.size
  if has_shape(rest, "9") or is_bare and needs_seconds { none } else { rest }
}

// 12ms, 0.53s or 1h2m3s. A bare 30m may be a distance.
pub fn after_duration(text: Str) -> Str? {
  var rest = after_number(text)
  for unit in ["h9", "m9"] {
    if has_shape(rest, unit) { rest = after_number(rest[1..]) }
  }

  after_unit(rest, ["s", "ms", " ms", "us", "µs", "ns"])
}

// Unix time, such as 1799353989, or seconds to three or more places, such as 12.345
pub fn after_bare_time(text: Str) -> Str? {
  whole = text.skip(0, digits)
  if whole >= 10 or has_shape(text[whole..], ".999") { after_number(text) } else { none }
}

// 42, 1,024 or 0.5. `text` has to begin with a digit.
pub fn after_number(text: Str) -> Str {
  var rest = text[text.skip(0, digits)..]

  // With no limit, a row such as 255,128,255 would be read to its end from each of its numbers.
  for _ in 0..most_commas {
    if not has_shape(rest, ",999") or has_shape(rest, ",9999") { break }
    rest = rest[4..]
  }

  after_fraction(rest, [".9"])
}

// Skips a fraction that begins with one of `starts`, if there is one.
fn after_fraction(text: Str, starts: [Str]) -> Str {
  rest = after_shape(text, starts) else return text
  rest[rest.skip(0, digits)..]
}

fn after_unit(text: Str, units: [Str]) -> Str? {
  rest = try after_shape(text, units)
  if rest.get(0) is some(next) and (next.is_letter() or next.is_digit()) { none } else { rest }
}

fn after_shape(text: Str, shapes: [Str]) -> Str? {
  shape = try shapes.first_where(each => has_shape(text, each))
  text[shape.size..]
}

// Whether `text` begins with `shape`, in which 9 stands for any digit.
pub fn has_shape(text: Str, shape: Str) -> Bool {
  if text.size < shape.size { return false }
  for at, wanted in shape.bytes {
    if text[at] != wanted and not (wanted == '9' and text[at].is_digit()) { return false }
  }

  true
}

// After a letter or a digit, as in `A-1` or `3-4`, a `-` or `+` isn't the next number's sign.
pub fn ends_with_sign(text: Str) -> Bool {
  before = text.strip_suffix("-") else text.strip_suffix("+") else return false
  last = before.last_bytes(4).chars.last() else return true
  not unicode.is_letter(last) and not unicode.is_digit(last)
}
