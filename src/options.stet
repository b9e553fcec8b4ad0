// The command line. The comments on Options are its --help.
import cli
import unix
import ./monitor { Monitor }
import ./patterns { Pattern }
import ./progress
import ./reading { Reader }
import ./saving
import ./stamps
import ./verdicts { Count }

const usual_gap = 200

// Runs COMMAND, and stops it if its output shows that it's going in circles.
pub data Options {
  progress: List<Pattern>,          // how a line declares progress (default 'PROGRESS: {item}')
  score: List<Pattern>,             // where a line's score is, as in 'Score: {score}'
  ignore: List<Phrase>,             // skip every line that contains this text
  state: List<Pattern>,             // where a line's state is, as in 'room={room} '
  state_gap: Gap?,                  // lines in a row with no state to skip (200 by default)
  strip: stamps.Level = :counters,  // what to ignore when lines are compared
  counter: List<stamps.Label>,      // a word that comes before a counter, as "turn" does
  repeats: verdicts.Repeats = 20,   // laps allowed to an exact loop
  wander: Count = 2000,             // familiar lines allowed in a row
  patience: Wait = 30s,             // time to get out, once either allowance is used up
  longest_loop: Count = 200,        // most lines in one lap of an exact loop
  memory: Count = 10_000,           // how many lines back a familiar one may have been seen
  context: Size = 10,               // lines to show of the way in
  save_line: List<Text>,            // a line of input that makes the bot save (default 'save')
  save_signal: SaveSignal?,         // ask it to save by this signal instead
  saved: Phrase?,                   // what the bot prints once it has saved
  save_wait: Timeout = 10s,         // time that it gets to save
  grace: Wait = 5s,                 // time between SIGTERM and SIGKILL
  command: cli.Setting,
  arguments: cli.Rest,
}
  where save_line.is_empty() or save_signal is none, "give --save-line or --save-signal, not both",
    state_gap is none or not state.is_empty(), "--state-gap needs --state"

pub Options is cli.Cli {
  progress as "--progress PATTERN"
  score as "--score PATTERN"
  ignore as "--ignore TEXT"
  state as "--state PATTERN"
  strip as "--strip"
  counter as "--counter WORD"
  patience as "--patience TIME"
  save_line as "--save-line TEXT"
  save_signal as "--save-signal"
  saved as "--saved TEXT"
  save_wait as "--save-wait TIME"
  grace as "--grace TIME"
  command as "COMMAND"
  arguments as "ARGUMENT"
}

pub type Gap = Int where it >= 0
pub type Wait = Duration where it >= 0s, "can't be negative"
pub type Timeout = Duration where it > 0s, "has to be more than 0s"
pub type Phrase = Text where not it.is_blank(), "can't be blank"

pub table SaveSignal | kind: unix.SignalKind {
  usr1               | :usr1
  usr2               | :usr2
  hup                | :hup
  int                | :int
  term               | :term
}

pub fn Options.save_plan(self) -> saving.Plan {
  request: saving.Request = match @save_signal {
    some(_) => :signal
    none => :lines(if @save_line.is_empty() { ["save"] } else { @save_line })
  }

  // Lines lose their trailing spaces, so the text that's looked for in them has to as well.
  saving.Plan { request, confirmation: @saved.map(text => copy text.trim_end()), wait: @save_wait }
}

pub spec fn Options.asks_for(self, rules: verdicts.Rules) -> Bool {
  rules.repeats == @repeats
    and rules.longest_loop == @longest_loop
    and rules.wander == @wander
    and rules.memory == @memory
    and rules.patience == @patience
    and rules.context == @context
    and rules.state_gap == if @state.is_empty() { 0 } else { @state_gap else usual_gap }
}

pub fn Options.monitor(self) -> Monitor {
  rules = verdicts.Rules {
    repeats: @repeats,
    longest_loop: @longest_loop,
    wander: @wander,
    memory: @memory,
    patience: @patience,
    context: @context,
    // Without --state no line has a value, and all are compared whole.
    state_gap: if @state.is_empty() { 0 } else { @state_gap else usual_gap },
  }

  settings = reading.Settings {
    strip: @strip,
    counter_labels: @counter,
    progress_patterns: if @progress.is_empty() { [progress.usual_pattern()] } else { @progress },
    score_patterns: @score,
    state_patterns: @state,
    ignored: @ignore,
  }

  Monitor.new(rules, Reader.new(settings))
}
