// Reads scores, and remembers the best that the bot has had.

const most_digits = 18
const digits = ascii_set("0123456789")

// A number that the game keeps, such as the score 1200 or the gold 3.
pub data Score { kind: Text, value: Int }

// Returns the whole number that `text` begins with, which may have commas between its thousands.
pub fn leading_number(text: Str) -> Int? {
  unsigned = text.trim_prefix("-")
  var end = unsigned.skip(0, digits)
  if end == 0 { return none }
  while unsigned.get(end) == ',' and unsigned.skip(end + 1, digits) == end + 4 { end += 4 }

  written = unsigned[..end].replace(",", "")
  if written.size > most_digits { return none }
  magnitude = written.parse_digits(10) else panic("18 digits fit in an Int")
  if text.starts_with("-") { -magnitude } else { magnitude }
}

// The best score of each kind. Beating the latest one isn't enough, or a bot could lose and regain
// the same points all night.
pub type Scoreboard { bests: Map<Text, Int> = Map() }

pub fn Scoreboard.new() -> Scoreboard { Scoreboard {} }

// Adds the scores in order, and returns the last of them that beat the best of its kind.
pub fn Scoreboard.add(edit self, given: [Score]) -> Score? {
  var latest: Score? = none
  for score in given {
    edit best = @bests.get_or_insert(score.kind, score.value)
    if score.value > best {
      best = score.value
      latest = score
    }
  }

  latest
}
