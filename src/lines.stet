// Turns a program's output into the lines that a person would see in it.
import system

// A longer line is taken in pieces of this size, so that output with no line breaks can't use up
// the memory.
const piece_bytes = 16_384

const escape: u8 = 0x1b
const bell: u8 = 0x07

// `number` counts line feeds, so it finds the line in a log of the output.
pub data Line { number: Int, text: Text }

// How far into an escape sequence (ECMA-48) the output is.
type Mode =
  | text     // in none
  | opened   // just past its escape byte
  | control  // in a color or a cursor movement
  | title    // in a window title
  | other

table next_mode(mode: Mode, byte: u8) -> Mode {
  _                 | '\n' or '\r' => :text
  _                 | lines.escape => :opened
  :opened           | '['          => :control
  :opened           | ']'          => :title
  :opened or :other | '0'..=0xff   => :text
  :opened           | _            => :other
  :control          | '@'..=0xff   => :text
  :title            | lines.bell   => :text
  _                 | _            => mode
}

// Takes output in chunks that may end anywhere. Escape sequences are dropped as they arrive, since
// the end of a piece could otherwise cut one in two, and make text of its second half.
pub type Splitter { pending: List<u8> = [], mode: Mode = :text, number: Int = 1 }

pub fn Splitter.new() -> Splitter { Splitter {} }

// Returns the lines that `chunk` completes, apart from blank ones. A carriage return ends a line
// too, since that's how a status line is redrawn.
pub fn Splitter.feed(edit self, chunk: [u8]) -> List<Line> {
  var lines = List<Line>()
  for byte in chunk {
    is_break = byte is '\n' | '\r'
    if @mode is :text and byte != escape and not is_break { @pending.push(byte) }
    @mode = next_mode(@mode, byte)
    if is_break or @pending.size == piece_bytes {
      text = @unfinished()
      if not text.is_empty() { lines.push(Line { number: @number, text }) }
      @pending.clear()
    }

    if byte == '\n' { @number += 1 }
  }

  lines
}

// Returns the text of the line that hasn't ended yet.
pub fn Splitter.unfinished(self) -> Text {
  // Unlike a lossy decoding, this keeps different invalid bytes different.
  system.decode_file_name(@pending.trim_end())
}
