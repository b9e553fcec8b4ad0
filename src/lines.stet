// Turns a program's output into the lines that a person would see in it.
import system

// A longer line is taken in pieces of this size, so that output with no line breaks can't use up
// the memory.
const piece_bytes = 16_384

const escape: u8 = 0x1b
const bell: u8 = 0x07

// `number` counts line feeds, so it finds the line in a log of the output.
pub data Line { number: Int, text: Text }

// Takes output in chunks that may end anywhere.
pub type Splitter { pending: List<u8> = [], number: Int = 1 }

pub fn Splitter.new() -> Splitter { Splitter {} }

// Returns the lines that `chunk` completes, apart from blank ones. A carriage return ends a line
// too, since that's how a status line is redrawn.
pub fn Splitter.feed(edit self, chunk: [u8]) -> List<Line> {
  var lines = List<Line>()
  for byte in chunk {
    is_break = byte is '\n' | '\r'
    if not is_break { @pending.push(byte) }
    if is_break or @pending.size == piece_bytes {
      text = @unfinished()
      if not text.is_empty() { lines.push(Line { number: @number, text }) }
      @pending.clear()
    }

    if byte == '\n' { @number += 1 }
  }

  lines
}

// Returns the text of the line that hasn't ended yet.
pub fn Splitter.unfinished(self) -> Text {
  // Unlike a lossy decoding, this keeps different invalid bytes different.
  system.decode_file_name(without_escapes(@pending).trim_end())
}

// Removes colors, cursor movements and window titles.
fn without_escapes(bytes: [u8]) -> List<u8> {
  var plain = List<u8>(), rest = bytes
  while rest.find(escape) is some(at) {
    plain.extend(rest[..at])
    rest = after_escape(rest[at + 1..])
  }

  plain.extend(rest)
  plain
}

// Given what follows an escape byte, returns what follows its whole sequence (ECMA-48).
fn after_escape(bytes: [u8]) -> [u8] {
  match bytes {
    ['[', ..] => after_first(bytes[1..], byte => byte >= '@')
    [']', ..] => {
      end = bytes.find_where(byte => byte == bell or byte == escape) else bytes.size
      if bytes.get(end) == bell { bytes[end + 1..] } else { bytes[end..] }
    }
    else => after_first(bytes, byte => byte >= '0')
  }
}

fn after_first(bytes: [u8], is_last: fn(u8) -> Bool) -> [u8] {
  if bytes.find_where(is_last) is some(at) { bytes[at + 1..] } else { bytes[bytes.size..] }
}
