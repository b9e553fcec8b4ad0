// The command line. The comments on Options are its --help.
import cli
import ./monitor { Monitor }
import ./progress
import ./stamps
import ./watch

// Runs COMMAND, and stops it if its output shows that it's going in circles.
pub data Options {
  progress: List<progress.Pattern>,  // how a line declares progress (default 'PROGRESS: {item}')
  strip: stamps.Level = :counters,   // what to ignore when lines are compared
  counter: List<Label>,              // a word that comes before a counter, as "turn" does
  repeats: watch.Repeats = 20,       // laps allowed to an exact loop
  wander: Count = 2000,              // familiar lines allowed in a row
  patience: Wait = 30s,              // time to get out, once either allowance is used up
  longest_loop: Count = 200,         // most lines in one lap of an exact loop
  memory: Count = 10_000,            // how many lines back a familiar one may have been seen
  context: Size = 10,                // lines to show of the way in
  grace: Wait = 5s,                  // time between SIGTERM and SIGKILL
  command: cli.Setting,
  arguments: cli.Rest,
}

pub Options is cli.Cli {
  progress as "--progress PATTERN"
  strip as "--strip"
  counter as "--counter WORD"
  patience as "--patience TIME"
  grace as "--grace TIME"
  command as "COMMAND"
  arguments as "ARGUMENT"
}

pub type Count = Size where it >= 1
pub type Wait = Duration where it >= 0s, "can't be negative"
pub type Label = Text where not it.is_blank(), "can't be blank"

pub fn Options.monitor(self) -> Monitor {
  rules = watch.Rules {
    repeats: @repeats,
    longest_loop: @longest_loop,
    wander: @wander,
    memory: @memory,
    patience: @patience,
    context: @context,
  }

  Monitor.new(rules, @strip, @counter, @progress)
}
