// Turns a program's output into the lines that a person would see in it.
part lines_laws

import system

// A longer line is taken in pieces of this size, so that output with no line breaks can't use up
// the memory.
const piece_bytes = 16_384

const escape: u8 = 0x1b
const bell: u8 = 0x07
const delete: u8 = 0x7f
const spaces = ascii_set(" \t\n\r\u{c}")

// `number` counts line feeds, so it finds the line in a log of the output.
pub data Line { number: Int, text: Text }

// How far into an escape sequence (ECMA-48) the output is.
type Mode =
  | text     // in none
  | opened   // just past its escape byte
  | control  // in a color or a cursor movement
  | string   // in a window title, a picture or another string that's meant for the terminal
  | other

table next_mode(mode: Mode, byte: u8) -> Mode {
  _                 | '\n' or '\r'                           => :text
  _                 | lines.escape                           => :opened
  :opened           | '['                                    => :control
  :opened           | ']' or 'P' or 'X' or '^' or '_' or 'k' => :string
  :opened or :other | '0'..=0xff                             => :text
  :opened           | _                                      => :other
  :control          | '@'..=0xff                             => :text
  :string           | lines.bell                             => :text
  _                 | _                                      => mode
}

// Control characters aren't shown, but a tab or a form feed is white space.
fn is_shown(byte: u8) -> Bool { byte >= ' ' and byte != delete or byte is '\t' | '\u{c}' }

// A Line as claims see it, with no limit on its number or its size.
pub spec data SpecLine { number: Int, text: List<u8> }

pub spec fn Line.as_spec(self) -> SpecLine { SpecLine { number: @number, text: @text.bytes } }

// The lines that `output` has finished, apart from blank ones.
pub spec fn lines_in(output: [u8]) -> [SpecLine] { reading(output).finished }

// The text of a line that has these bytes, which needn't be valid UTF-8.
pub spec fn spec_text(bytes: [u8]) -> [u8] { system.escaped_name(bytes.trim_end_chars(spaces)) }

spec data Reading { finished: List<SpecLine>, pending: List<u8>, mode: Mode }

// Reads the whole output at once. A line's number comes from the line feeds before its end.
spec fn reading(output: [u8]) -> Reading {
  byte = output.last() else return Reading { finished: [], pending: [], mode: :text }
  earlier = output[..output.size - 1]
  before = reading(earlier)
  mode = next_mode(before.mode, byte)
  is_break = byte == '\n' or byte == '\r'
  is_text = before.mode is :text and is_shown(byte)
  pending = if is_text { before.pending + [byte] } else { before.pending }
  if not is_break and pending.size != piece_bytes { return Reading { ..before, pending, mode } }

  text = spec_text(pending)
  if text.size == 0 { return Reading { ..before, pending: [], mode } }
  line = SpecLine { number: 1 + earlier.count_of('\n'), text }
  Reading { finished: before.finished + [line], pending: [], mode }
}

// Takes output in chunks that may end anywhere. Escape sequences are dropped as they arrive, since
// the end of a piece could otherwise cut one in two, and make text of its second half.
pub type Splitter {
  pending: List<u8> = [],
  mode: Mode = :text,
  number: Int = 1,
  pub readonly output: ProofOnly<List<u8>> = proof_only([]),
}
  claim @pending == reading(@output).pending and @mode == reading(@output).mode
  claim @number == 1 + @output.count_of('\n')

pub fn Splitter.new() -> Splitter { Splitter {} }

// Returns the lines that `chunk` completes, apart from blank ones. A carriage return ends a line
// too, since that's how a status line is redrawn.
pub fn Splitter.feed(edit self, chunk: [u8]) -> List<Line> {
  claim @output == old @output + chunk
  claim lines_in(@output) == lines_in(old @output) + result.map(line => line.as_spec())

  var lines = List<Line>()
  for byte in chunk {
    if @push(byte) is some(line) { lines.push(line) }
  }

  lines
}

// Returns the line that `byte` completes, unless it's blank.
inline fn Splitter.push(edit self, byte: u8) -> Line? {
  claim @output == old @output + [byte]
  claim if result is some(line) {
    lines_in(@output) == lines_in(old @output) + [line.as_spec()]
  } else {
    lines_in(@output) == lines_in(old @output)
  }

  @output = proof_only(@output + [byte])
  is_break = byte is '\n' | '\r'
  if @mode is :text and is_shown(byte) {
    @pending.push(byte)
  } else {
    @mode = next_mode(@mode, byte)
  }

  if not is_break and @pending.size != piece_bytes { return none }

  line = Line { number: @number, text: text_of(@pending) }
  @pending.clear()
  if byte == '\n' { @number += 1 }
  if line.text.is_empty() { none } else { line }
}

// Returns the text of the line that hasn't ended yet.
pub fn Splitter.unfinished(self) -> Text { text_of(@pending) }

fn text_of(bytes: [u8]) -> Text {
  claim result == spec_text(bytes)

  // Unlike a lossy decoding, this keeps different invalid bytes different.
  system.decode_file_name(bytes.trim_end())
}
