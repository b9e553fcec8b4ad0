// The patterns of --progress, --state and --score, and where they match in a line.
import ./stamps
import ./words

// Written as in `You take the {item}.` The braces are its *hole*, and the word in them is the
// `kind` of thing that fills it. One that `is_deniable` doesn't match straight after the word "no".
pub data Pattern { before: Text, kind: Text, after: Text, is_deniable: Bool = false }
  where not (before.is_empty() and after.is_empty())

pub Pattern is Shown {
  fn text(self) -> Text { "{@before}\{{@kind}}{@after}" }
}

pub Pattern is FromText {
  misfit = "must have some text and one name in braces, as in 'You take the \{item}.'"

  fn read(text: Str) -> Pattern? {
    (before, kind, after) = try cut_at_hole(text)
    if cut_at_hole(after) is not none { return none }
    if before.is_empty() and after.is_empty() { return none }
    Pattern { before, kind, after }
  }
}

const word_gaps = ascii_set(" _-")
const kind_letters = ascii_set_where(c => c is 'a'..='z' | 'A'..='Z' | '_')

// Cuts at the first `{word}`. Any other brace is plain text, so a pattern can match JSON.
fn cut_at_hole(text: Str) -> (Str, Str, Str)? {
  for at, byte in text.bytes {
    if byte != '{' { continue }
    end = text.skip(at + 1, kind_letters)
    if end > at + 1 and text.get(end) == '}' {
      return (text[..at], text[at + 1..end], text[end + 1..])
    }
  }

  none
}

// Passes on the *name* in each match's hole, from left to right, unless it's empty. Names lose
// their stamps, or "lamp (turn 9)" would be different on every turn.
pub inline fn Pattern.each_name(self, line: Str, stripper: stamps.Stripper, handle: fn(take Text)) {
  text = @text_to_search(line) else return
  var from = 0
  while @hole_start(text, from) is some(start) and @hole_end(text, start) is some(end) {
    name = stripper.strip_name(text[start..end].trim(), starts_line: @before.is_empty())
    if not name.is_empty() { handle(name) }
    from = end + @after.size
  }
}

// A line has lost any white space at its end, so this puts back what the pattern asks for. Returns
// none if there can't be a match, since most lines have none and needn't be copied.
pub fn Pattern.text_to_search(self, line: Str) -> Text? {
  if line.contains(@before) { line + @after[@after.trim_end().size..] } else { none }
}

// Returns where the next hole starts, which is just after a `before` that isn't denied.
pub fn Pattern.hole_start(self, text: Str, from: Int) -> Int? {
  var rest = text[from..]
  loop {
    at = try rest.find_bytes(@before)
    is_denied = @is_deniable and words.ends_with_word(rest[..at].trim_end_chars(word_gaps), "no")
    rest = rest[at + @before.size..]
    if not is_denied { return text.size - rest.size }
  }
}

// Returns where a hole that reaches as far as `from` ends, or none if `after` never comes.
pub fn Pattern.hole_end(self, text: Str, from: Int) -> Int? {
  if @after.is_empty() { text.size } else { from + try text[from..].find_bytes(@after) }
}
