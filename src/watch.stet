// Decides when a bot has gone in circles for too long. A verdict only ever comes with a line of
// output, so silence can't cause one.
import ./cycles
import ./familiar
import ./lines { Line }
import ./progress { Item }

pub type Repeats = Int where 2 <= it <= 1 << 56

pub data Rules {
  repeats: Repeats,             // How many laps an exact loop is allowed.
  longest_loop: cycles.Period,  // The most lines that one lap can have.
  wander: Size,                 // How many familiar lines in a row are allowed.
  memory: Size,                 // How many lines back a familiar one may have been seen.
  patience: Duration,           // How long the bot has to get out, once it has used up either.
  context: Size,                // How many lines to keep of the way in.
}

// A line, with its `state`, which is its text without stamps, and the items that it declares.
pub data Observation { line: Line, state: Text, items: List<Item> }

pub data Gain { item: Item, line_number: Int }

// Where some repetition began, and the lines just before that.
pub data Entry { line_number: Int, lead_in: List<Line> }

// A run of `line_count` familiar lines, and how often it was in each state.
pub data Wandering { line_count: Size, visits: Map<Text, Int> }

pub type Finding = exact(cycles.Loop) | wandering(Wandering)

// `line_number` is that of the line that used up the allowance.
pub data Verdict { finding: Finding, entry: Entry, line_number: Int, last_gain: Gain? }

pub type Watch {
  rules: Rules,
  collection: progress.Collection,
  memory: familiar.Memory,
  last_gain: Gain? = none,
  transcript: Deque<Line> = Deque(),  // The latest lines, oldest first.
  stretch: Stretch,
}

// All that counts against the allowance. New progress replaces it with an empty one.
type Stretch {
  tracker: cycles.Tracker,
  suspects: Map<Size, Suspect> = Map(),  // The latest loop of each period.
  streak: Streak? = none,
}

// The familiar lines since the last unfamiliar one.
type Streak { suspect: Suspect, wandering: Wandering = Wandering { line_count: 0, visits: Map() } }

// Some repetition that's under way. It's overdue once it has printed all that it's allowed to.
type Suspect { entry: Entry, overdue_since: MonotonicTime? = none }

pub fn Watch.new(rules: Rules) -> Watch {
  Watch {
    rules,
    collection: progress.Collection.new(),
    memory: familiar.Memory.new(rules.memory),
    stretch: Stretch.new(rules),
  }
}

fn Stretch.new(rules: Rules) -> Stretch {
  Stretch { tracker: cycles.Tracker.new(rules.longest_loop) }
}

// The states of all the lines since the last new progress.
spec fn Watch.since_progress(self) -> [Text] { @stretch.tracker.history }

pub fn Watch.observe(edit self, seen: Observation, now: MonotonicTime) -> Verdict? {
  spec is_progress = any item in seen.items { not (old @collection.items).has(item) }

  // New progress resets the allowance.
  claim if is_progress {
    result is none
      and @since_progress().size == 0
      and @stretch.suspects.is_empty()
      and @stretch.streak is none
  }

  // Regaining an item doesn't, and no item is forgotten.
  claim if not is_progress {
    @since_progress() == (old self).since_progress() + [seen.state]
  }

  claim every item: Item {
    @collection.items.has(item) == ((old @collection.items).has(item) or seen.items.has(item))
  }

  // A reported loop has really had its laps since the last progress, and has no shorter unit.
  claim if result is some(verdict) and verdict.finding is :exact(found) {
    found.laps >= @rules.repeats
      and cycles.ends_with_laps(@since_progress(), found.cycle, found.laps)
      and not cycles.has_shorter_unit(found.cycle)
  }

  claim @rules == old @rules

  line_number = seen.line.number
  @transcribe(seen.line)
  is_familiar = @memory.visit(seen.state)
  if @collection.add(seen.items) is some(item) {
    @last_gain = Gain { item, line_number }
    @stretch = Stretch.new(@rules)
    return none
  }

  @stretch.tracker.push(seen.state)
  if is_familiar { @extend_streak(seen.state) } else { @stretch.streak = none }
  (finding, entry) = try (@outlasting_loop(now) else @outlasting_streak(now))
  Verdict { finding, entry, line_number, last_gain: @last_gain }
}

// Keeps enough lines to look back past the first two laps of any loop.
fn Watch.transcribe(edit self, line: Line) {
  @transcript.push_back(line)
  if @transcript.size > 2 * @rules.longest_loop + @rules.context { @transcript.pop_front() }
}

// Returns the shortest loop that has outlasted its allowance. Every loop is followed, since a
// short one may keep starting and ending inside a longer one.
fn Watch.outlasting_loop(edit self, now: MonotonicTime) -> (Finding, Entry)? {
  for found in @stretch.tracker.completed_loops() {
    period = found.cycle.size
    if found.laps == 2 {
      @stretch.suspects[period] = Suspect { entry: @entry_of_last(2 * period) }
    }

    edit suspect = @stretch.suspects.get(period) else panic("every loop has a second lap")
    if found.laps >= @rules.repeats and suspect.stays_overdue(now, @rules.patience) {
      return (:exact(found), suspect.entry)
    }
  }

  none
}

fn Watch.extend_streak(edit self, state: Str) {
  var streak = @stretch.streak.take() else Streak { suspect: Suspect { entry: @entry_of_last(1) } }
  streak.wandering.line_count += 1
  streak.wandering.visits.increment(state)
  @stretch.streak = streak
}

fn Watch.outlasting_streak(edit self, now: MonotonicTime) -> (Finding, Entry)? {
  edit streak = @stretch.streak else return none
  if streak.wandering.line_count < @rules.wander { return none }
  if not streak.suspect.stays_overdue(now, @rules.patience) { return none }

  // The lines of an exact loop are familiar too, but it has an allowance of its own. Two laps
  // wouldn't do here: output that never settles into one loop can end with two laps at every line,
  // and would never be stopped. With three, it can't.
  if @stretch.tracker.has_laps(3) { return none }
  (:wandering(streak.wandering), streak.suspect.entry)
}

// Notes that the suspect is overdue, and returns whether it has been for `patience`.
fn Suspect.stays_overdue(edit self, now: MonotonicTime, patience: Duration) -> Bool {
  since = @overdue_since else now
  @overdue_since = since
  now - since >= patience
}

fn Watch.entry_of_last(self, line_count: Size) -> Entry {
  first = @transcript.size - line_count
  lead_in_size = min(first, @rules.context)
  Entry {
    line_number: @transcript[first].number,
    lead_in: List.filled_by(lead_in_size, at => copy @transcript[first - lead_in_size + at]),
  }
}
