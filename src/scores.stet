// Reads scores, and remembers the best that the bot has had.
part scores_laws

import ./patterns { Pattern }

const most_digits = 18
const digits = ascii_set("0123456789")
const spaces = ascii_set_where(byte => byte.is_space())

// A number that the game keeps, such as the score 1200 or the gold 3.
pub data Score { kind: Text, value: Int }

// Returns every score that `line` gives, from left to right. Nothing is stripped, since a score may
// look like a stamp.
pub fn scores_in(line: Str, pattern: Pattern) -> List<Score> {
  var given = List<Score>(), from = 0, number_start = 0
  text = pattern.text_to_search(line) else return given
  while pattern.hole_start(text, from) is some(start) {
    // Each space in a row may start a hole, so this never goes back over one.
    number_start = text.skip(max(start, number_start), spaces)
    var number = leading_number(text[number_start..])

    // A hole can't end inside its number, or in the white space before that.
    least_end = if number is some(found) { number_start + found.size } else { start }
    end = pattern.hole_end(text, least_end) else break

    // But one that ends before a digit can cut `1,2005` to `1,200`, which is a longer number.
    if text.get(end) is some('0'..='9') { number = leading_number(text[number_start..end]) }
    if number?.value is some(value) { given.push(Score { kind: pattern.kind, value }) }
    from = end + pattern.after.size
  }

  given
}

// A whole number that's written in `size` bytes. It has no value if it has too many digits.
type Number { size: Size, value: Int? }

// Reads the number that `text` begins with, which may have commas between its thousands.
fn leading_number(text: Str) -> Number? {
  start = if text.starts_with("-") { 1 } else { 0 }
  var size = text.skip(start, digits)
  if size == start { return none }
  while text.get(size) == ',' and text.skip(size + 1, digits) == size + 4 { size += 4 }

  var magnitude = 0, digit_count = 0
  for byte in text.bytes[start..size] {
    digit = byte.to_digit(10) else continue
    digit_count += 1
    if digit_count > most_digits { return Number { size, value: none } }
    magnitude = 10 * magnitude + digit
  }

  Number { size, value: if start == 0 { magnitude } else { -magnitude } }
}

pub spec fn has_reached(earlier: [Score], score: Score) -> Bool {
  any had in earlier { had.kind == score.kind and had.value >= score.value }
}

// A kind's first score is only the starting point. A later one has to beat all before it, and not
// just the latest, or a bot could lose and regain the same points all night.
pub spec fn is_new_best(earlier: [Score], score: Score) -> Bool {
  not has_reached(earlier, score) and any had in earlier { had.kind == score.kind }
}

// The last of `given` that's a new best, when they come in order after `earlier`.
pub spec fn last_new_best(earlier: [Score], given: [Score]) -> Score? {
  claim (result is not none) == any at, score in given { is_new_best(earlier + given[..at], score) }

  score = given.last() else return none
  before = given[..given.size - 1]
  if is_new_best(earlier + before, score) { score } else { last_new_best(earlier, before) }
}

// The best score of each kind.
pub type Scoreboard {
  bests: Map<Text, Int> = Map(),
  pub readonly history: ProofOnly<List<Score>> = proof_only([]),
}
  claim every kind, value in @bests { @history.has(Score { kind, value }) }
  claim every had in @history { @bests.get(had.kind) is some(best) and best >= had.value }

pub fn Scoreboard.new() -> Scoreboard { Scoreboard {} }

// Adds the scores in order, and returns the last of them that beat the best of its kind.
pub fn Scoreboard.add(edit self, given: [Score]) -> Score? {
  claim result == last_new_best(old @history, given)
  claim @history == old @history + given

  var latest: Score? = none
  for at, score in given {
    invariant latest == last_new_best(old @history, given[..at])
    invariant @history == old @history + given[..at]

    if @add_one(score) { latest = score }
  }

  latest
}

fn Scoreboard.add_one(edit self, score: Score) -> Bool {
  claim result == is_new_best(old @history, score)
  claim @history == old @history + [score]

  @history = proof_only(@history + [score])
  edit best = @bests.get_or_insert(score.kind, score.value)
  if score.value <= best { return false }
  best = score.value
  true
}
