// Asks the bot for a saved game, and gives it time to make one.
import ./bot { Bot }
import ./lines
import ./spool

// How the bot is asked: by lines on its standard input, or by a signal.
pub type Request = lines(List<Text>) | signal

// `confirmation` is text that the bot prints once it has saved.
pub data Plan { request: Request, confirmation: Text?, wait: Duration }

// `unchecked` means that there was no confirmation to look for.
pub type Outcome = confirmed | unconfirmed | unchecked | undelivered | exited(u8)

pub fn ask(edit running: Bot, plan: Plan) -> Outcome {
  deadline = Clock.monotonic() + plan.wait
  spool.start_buffering()

  // The verdict may have waited for a slow reader until the bot was no longer there to ask.
  may_be_late = running.has_exited() and spool.failure() is none

  // The backlog can't confirm the save. It's passed on afterward, so that no more can build up.
  backlog = running.read_backlog()
  is_delivered = match plan.request {
    :lines(texts) => running.send(texts.join("\n") + "\n", deadline)
    :signal => running.signal_to_save()
  }

  spool.write(backlog)
  if not is_delivered {
    // Its leftover processes then get the time that they'd have had with a quicker reader.
    if may_be_late and not spool.wait_for_catch_up() { _ = running.wait_for_exit(deadline) }
    return :undelivered
  }

  if plan.confirmation is some(text) and await_text(edit running, text, deadline) {
    return :confirmed
  }

  if running.wait_for_exit(deadline) is some(code) { return :exited(code) }
  if plan.confirmation is none { :unchecked } else { :unconfirmed }
}

fn await_text(edit running: Bot, text: Str, deadline: MonotonicTime) -> Bool {
  // This starts afresh, so that nothing which was read before the request can confirm it.
  var splitter = lines.Splitter.new()
  while running.relay(deadline) is some(chunk) {
    if completes(edit splitter, chunk, text) { return true }
  }

  // If the spool was full at the deadline, it may be waiting in the terminal.
  backlog = running.read_backlog()
  spool.write(backlog)
  completes(edit splitter, backlog, text)
}

// Feeds `chunk` to `splitter`, and returns whether that has brought all of `text`.
fn completes(edit splitter: lines.Splitter, chunk: [u8], text: Str) -> Bool {
  splitter.feed(chunk).any(line => line.text.contains(text)) or splitter.unfinished().contains(text)
}

pub fn Outcome.description(self) -> Text {
  match self {
    :confirmed => "The bot was asked to save, and confirmed that it had."
    :unconfirmed => "The bot was asked to save, but DID NOT CONFIRM it."
    :unchecked => "The bot was asked to save. To check that it does, use --saved."
    :undelivered => "The bot COULD NOT BE ASKED to save."
    :exited(code) => "The bot was asked to save, and exited with code {code} without confirming it."
  }
}
