// What counts as silence, and what as a line. These are stated without `reading` or `next_mode`, so
// they check those two.
part of lines

// Whether `output` is empty or ends with a line break.
pub spec fn is_between_lines(output: [u8]) -> Bool {
  output.size == 0 or output[output.size - 1] is '\n' | '\r'
}

// Whether `output` has only spaces, control characters and colors. It may end inside a color.
pub spec fn is_silence(output: [u8]) -> Bool {
  byte = output.last() else return true
  earlier = output[..output.size - 1]
  is_silence(earlier)
    and (byte <= ' '
      or byte == 0x7f
      or ends_inside_color(output)
      or byte == 'm' and ends_inside_color(earlier))
}

// Whether `output` ends with an escape byte, a bracket, and any digits and separators.
spec fn ends_inside_color(output: [u8]) -> Bool {
  byte = output.last() else return false
  earlier = output[..output.size - 1]
  if byte == '[' { return earlier.last() == escape }
  byte is '0'..='9' | ';' | ':' and ends_inside_color(earlier)
}

// Blank lines and colors add no line, however many there are.
pub proof fn silence_has_no_lines(before: [u8], silence: [u8]) {
  require is_between_lines(before), is_silence(silence)
  claim lines_in(before + silence) == lines_in(before)

  reads_silence(before, silence)
}

// The same is true of a chunk, if the silence began before it.
pub proof fn silent_chunk_has_no_lines(heard: [u8], chunk: [u8], start: Int) {
  spec output = heard + chunk

  require 0 <= start <= heard.size, is_between_lines(output[..start]), is_silence(output[start..])

  claim lines_in(output) == lines_in(heard)

  if chunk.size > 0 {
    shorter = heard + chunk[..chunk.size - 1]
    silent_chunk_has_no_lines(heard, chunk[..chunk.size - 1], start)
    silence_has_no_lines(output[..start], output[start..])
    silence_has_no_lines(shorter[..start], shorter[start..])
  }
}

// An ordinary line is read as it was printed, with the number that it has in a log of the output.
pub proof fn ordinary_line_is_kept(before: [u8], text: [u8]) {
  require is_between_lines(before), is_ordinary(text), any byte in text { not byte.is_space() }
  claim lines_in(before + text + ['\n'])
    == lines_in(before) + [SpecLine { number: 1 + before.count_of('\n'), text: spec_text(text) }]

  reads_ordinary(before, text)
  prove spec_text(text).size > 0
}

// Whether `text` fits in one piece, and has no control character but a tab or a form feed.
pub spec fn is_ordinary(text: [u8]) -> Bool {
  text.size < piece_bytes
    and every byte in text { byte is '\t' | '\u{c}' | ' '..='~' | 0x80..=0xff }
}

proof fn reads_silence(before: [u8], silence: [u8]) {
  require is_between_lines(before), is_silence(silence)

  spec after = reading(before + silence)
  claim after.finished == lines_in(before) and every byte in after.pending { byte.is_space() }
  claim if silence.last() == escape { after.mode is :opened }
  claim if ends_inside_color(silence) { after.mode is :control }

  if silence.last() is some(byte) {
    earlier = silence[..silence.size - 1]
    reads_silence(before, earlier)
    pending = reading(before + earlier).pending
    if byte.is_space() { spaces_are_blank(pending + [byte]) }
  }
}

proof fn spaces_are_blank(text: [u8]) {
  require every byte in text { byte.is_space() }
  claim spec_text(text).size == 0
}

proof fn reads_ordinary(before: [u8], text: [u8]) {
  require is_between_lines(before), is_ordinary(text)
  claim reading(before + text) == Reading { finished: lines_in(before), pending: text, mode: :text }

  if text.size > 0 {
    earlier = text[..text.size - 1]
    reads_ordinary(before, earlier)
  }
}
