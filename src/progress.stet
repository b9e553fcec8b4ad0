// Finds the progress that a line declares, and remembers what the bot has had before.
import ./scores { Score }
import ./stamps

// Something gained, such as the item "lamp" or the level "3".
pub data Item { kind: Text, name: Text }

// How a line declares progress, written as in `You take the {item}.` One that `is_deniable` doesn't
// match straight after the word "no".
pub type Pattern { before: Text, kind: Text, after: Text, is_deniable: Bool = false }
  where not (before.is_empty() and after.is_empty())

pub Pattern is Shown {
  fn text(self) -> Text { "{@before}\{{@kind}}{@after}" }
}

pub Pattern is FromText {
  misfit = "must have some text and one name in braces, as in 'You take the \{item}.'"

  fn read(text: Str) -> Pattern? {
    (before, kind, after) = try cut_at_hole(text)
    if cut_at_hole(after) is not none { return none }
    if before.is_empty() and after.is_empty() { return none }
    Pattern { before, kind, after }
  }
}

pub fn Pattern.usual() -> Pattern {
  Pattern { before: "PROGRESS:", kind: "item", after: "", is_deniable: true }
}

const word_gaps = ascii_set(" _-")
const kind_letters = ascii_set_where(c => c is 'a'..='z' | 'A'..='Z' | '_')

// Cuts at the first `{word}`. Any other brace is plain text, so a pattern can match JSON.
fn cut_at_hole(text: Str) -> (Str, Str, Str)? {
  for at, byte in text.bytes {
    if byte != '{' { continue }
    end = text.skip(at + 1, kind_letters)
    if end > at + 1 and text.get(end) == '}' {
      return (text[..at], text[at + 1..end], text[end + 1..])
    }
  }

  none
}

// Returns every item that `line` declares. Their names are stripped, or "lamp (turn 9)" would be
// new on every turn.
pub fn Pattern.items_in(self, line: Str, stripper: stamps.Stripper) -> List<Item> {
  var items = List<Item>()
  @each_match(
    line,
    _ => 0,
    found => {
      name = stripper.strip_name(found, starts_line: @before.is_empty())
      if not name.is_empty() { items.push(Item { kind: @kind, name }) }
    },
  )

  items
}

// Returns every score that `line` gives. Nothing is stripped, since a score may look like a stamp.
// A hole can't end inside its number, or in the white space before that.
pub fn Pattern.scores_in(self, line: Str) -> List<Score> {
  var given = List<Score>(), unseen_size = Size.largest()
  @each_match(
    line,
    rest => {
      // Each space in a row may begin a hole, so the row is only passed over once.
      unpadded = rest.last_bytes(unseen_size).trim_start()
      unseen_size = unpadded.size
      if scores.number_size(unpadded) is some(size) { rest.size - unpadded.size + size } else { 0 }
    },
    found => {
      if scores.leading_number(found) is some(value) { given.push(Score { kind: @kind, value }) }
    },
  )

  given
}

// Passes on the text in the hole of each match, from left to right. Given the line from a hole's
// start, `least_size` says how much of it the hole takes before `after` can end it.
inline fn Pattern.each_match(self, line: Str, least_size: fn(Str) -> Size, handle: fn(Str)) {
  // Most lines have no match, and needn't be copied.
  if not line.contains(@before) { return }

  // A line has lost any white space at its end, which the pattern may ask for.
  padded = line + @after[@after.trim_end().size..]
  var rest = padded[..]
  while @first_match(rest, least_size) is some((found, after)) {
    handle(found)
    rest = after
  }
}

// Returns the text in the hole, and what follows the match.
fn Pattern.first_match(self, text: Str, least_size: fn(Str) -> Size) -> (Str, Str)? {
  rest = try @after_opening(text)
  least = least_size(rest)
  end = if @after.is_empty() { rest.size } else { least + try rest[least..].find_bytes(@after) }
  (rest[..end].trim(), rest[end + @after.size..])
}

// Returns what follows the first `before` in `text` that isn't denied.
fn Pattern.after_opening(self, text: Str) -> Str? {
  var rest = text
  loop {
    at = try rest.find_bytes(@before)
    is_denied = @is_deniable and stamps.ends_with_word(rest[..at].trim_end_chars(word_gaps), "no")
    rest = rest[at + @before.size..]
    if not is_denied { return rest }
  }
}

// Every item that the bot has ever had. Nothing is forgotten, so nothing is new twice.
pub type Collection { pub readonly items: Set<Item> = Set() }

pub fn Collection.new() -> Collection { Collection {} }

// Adds the items, and returns the last of them that was new.
pub fn Collection.add(edit self, gained: [Item]) -> Item? {
  claim (result is none) == every item in gained { (old @items).has(item) }
  claim if result is some(item) { gained.has(item) and not (old @items).has(item) }
  claim every item: Item {
    @items.has(item) == ((old @items).has(item) or gained.has(item))
  }

  var newest: Item? = none
  for item in gained {
    if @items.add(item) { newest = item }
  }

  newest
}
