fn split(output: [u8]) -> List<Text> {
  var splitter = Splitter.new()
  splitter.feed(output).map(line => "{line.number} {line.text}")
}

expect split("Hall\nAttic\nCel") == ["1 Hall", "2 Attic"]
expect split("Hall\r\n\r\n  \nAttic  \r\n") == ["1 Hall", "4 Attic"]
expect split("north\rsouth\rdone\n") == ["1 north", "1 south", "1 done"]

test "colors and titles are dropped" {
  expect split("\u{1b}[1;31mHall\u{1b}(B\u{1b}[m\n") == ["1 Hall"]
  expect split("\u{1b}]0;turn 1\u{7}Hall\u{1b}]0;turn 2\u{1b}\\ door\n") == ["1 Hall door"]
  expect split("\u{1b}[2J\nHall\u{1b}[3\nAttic\u{1b}\n") == ["2 Hall", "3 Attic"]
}

test "the color reset of tmux, screen and the Linux console is dropped whole" {
  expect split("\u{1b}[1mPROGRESS\u{1b}[m\u{f}: lamp\n") == ["1 PROGRESS: lamp"]
}

fn expect_unseen(bytes: [u8]) {
  expect split(concat([bytes, "\nHa", bytes, "ll\n"])) == ["2 Hall"]
}

test "no control character is text, but for white space" {
  byte = u8(each(0..0x80))
  if (byte < ' ' or byte == 0x7f) and byte != escape and not byte.is_space() {
    expect_unseen([byte])
  }
}

test "no string that's meant for the terminal is text" {
  opening = each("]", "P", "X", "^", "_", "k")
  expect_unseen("\u{1b}{opening}{each("", "Ga=d;AAAA", "é 1")}\u{1b}\\")
}

test "lines that differ only in invalid bytes stay different" {
  var splitter = Splitter.new()
  lines = splitter.feed([0xe8, '\n', 0xe9, '\n'])
  expect lines[0].text != lines[1].text
}

test "an endless line is taken in pieces" {
  piece = ".".repeat(piece_bytes)
  expect split("{piece}{piece}..\n") == ["1 {piece}", "1 {piece}", "1 .."]
}

test "an endless line of only colors has no text, wherever a piece would end" {
  expect split("\u{1b}[31m".repeat(piece_bytes) + "\nHall\n") == ["2 Hall"]
}

test "an escape byte ends a sequence that was left unfinished" {
  expect split("\u{1b}[3\u{1b}[mHall\u{1b}\u{1b}[m\n") == ["1 Hall"]
}

test "a chunk may end inside a color or a title" {
  output = "\u{1b}]0;turn 1\u{1b}\\\u{1b}[1;31mHall\u{1b}(B\n"
  cut = each(0..=output.size)
  var splitter = Splitter.new()
  expect splitter.feed(output[..cut]) + splitter.feed(output[cut..])
    == [Line { number: 1, text: "Hall" }]
}

test "it doesn't matter where a chunk ends" (first: List<u8>, second: List<u8>) {
  var whole = Splitter.new(), parts = Splitter.new()
  expect whole.feed(first + second) == parts.feed(first) + parts.feed(second)
  expect whole.unfinished() == parts.unfinished()
}
