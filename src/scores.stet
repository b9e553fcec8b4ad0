// Reads scores, and remembers the best that the bot has had.
part scores_laws

const most_digits = 18
const digits = ascii_set("0123456789")

// A number that the game keeps, such as the score 1200 or the gold 3.
pub data Score { kind: Text, value: Int }

// Returns the size of the whole number that `text` begins with, which may have commas between its
// thousands.
pub fn number_size(text: Str) -> Size? {
  start = if text.starts_with("-") { 1 } else { 0 }
  var end = text.skip(start, digits)
  if end == start { return none }
  while text.get(end) == ',' and text.skip(end + 1, digits) == end + 4 { end += 4 }
  end
}

// Returns the whole number that `text` begins with, unless it has too many digits.
pub fn leading_number(text: Str) -> Int? {
  size = try number_size(text)
  written = text[..size].trim_prefix("-").replace(",", "")
  if written.size > most_digits { return none }
  magnitude = written.parse_digits(10) else panic("18 digits fit in an Int")
  if text.starts_with("-") { -magnitude } else { magnitude }
}

pub spec fn has_reached(earlier: [Score], score: Score) -> Bool {
  any had in earlier { had.kind == score.kind and had.value >= score.value }
}

// A kind's first score is only the starting point. A later one has to beat all before it, and not
// just the latest, or a bot could lose and regain the same points all night.
pub spec fn is_new_best(earlier: [Score], score: Score) -> Bool {
  not has_reached(earlier, score) and any had in earlier { had.kind == score.kind }
}

// The last of `given` that's a new best, when they come in order after `earlier`.
pub spec fn last_new_best(earlier: [Score], given: [Score]) -> Score? {
  claim (result is not none) == any at, score in given { is_new_best(earlier + given[..at], score) }

  score = given.last() else return none
  before = given[..given.size - 1]
  if is_new_best(earlier + before, score) { score } else { last_new_best(earlier, before) }
}

// The best score of each kind.
pub type Scoreboard {
  bests: Map<Text, Int> = Map(),
  pub readonly history: ProofOnly<List<Score>> = proof_only([]),
}
  claim every kind, value in @bests { @history.has(Score { kind, value }) }
  claim every had in @history { @bests.get(had.kind) is some(best) and best >= had.value }

pub fn Scoreboard.new() -> Scoreboard { Scoreboard {} }

// Adds the scores in order, and returns the last of them that beat the best of its kind.
pub fn Scoreboard.add(edit self, given: [Score]) -> Score? {
  claim result == last_new_best(old @history, given)
  claim @history == old @history + given

  var latest: Score? = none
  for at, score in given {
    invariant latest == last_new_best(old @history, given[..at])
    invariant @history == old @history + given[..at]

    if @add_one(score) { latest = score }
  }

  latest
}

fn Scoreboard.add_one(edit self, score: Score) -> Bool {
  claim result == is_new_best(old @history, score)
  claim @history == old @history + [score]

  @history = proof_only(@history + [score])
  edit best = @bests.get_or_insert(score.kind, score.value)
  if score.value <= best { return false }
  best = score.value
  true
}
