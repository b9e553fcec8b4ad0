import sim
import unicode

fn strip(line: Str) -> Text { Stripper.new().strip_line(line) }

test "timestamps are stripped" {
  time = each(
    "2027-01-07T20:33:09Z",
    "2027-01-07T20:33:09.125+01:00",
    "2027-01-07 20:33:09,125",
    "2027/01/07 20:33",
    "07/01/2027",
    "20:33:09",
    "8:33 pm",
    "12ms",
    "0.53s",
    "1h2m3s",
    "7µs",
  )
  expect strip("[{time}] Hall") == "[<time>] Hall"
  expect strip("Hall at {time}, dark") == "Hall at <time>, dark"
}

test "some numbers are times only at the start of a line" {
  time = each("20:33", "1799353989", "1799353989125", "12.345")
  expect strip("{time} Hall") == "<time> Hall"
  expect strip("Hall {time}") == "Hall {time}"
}

test "counters are stripped" {
  expect strip("Turn 41: Hall") == "Turn <n>: Hall"
  expect strip("Score: 10  Moves: 1,024") == "Score: 10  Moves: <n>"
  expect strip("retry_count=3 room=7") == "retry_count=<n> room=7"
  expect strip(`{"tick": 9, "room": 7}`) == `{"tick": <n>, "room": 7}`
  expect strip(`{'turn': 9, 'room': 7}`) == `{'turn': <n>, 'room': 7}`
  expect strip("Time: 9:05, Hall") == "Time: <time>, Hall"
  expect strip("[20:33:09] [42] Hall") == "[<time>] [<n>] Hall"
  expect strip("#42 Hall") == "#<n> Hall"
  expect strip("42: Hall") == "<n>: Hall"
}

test "a number's padding goes with it" {
  expect strip("[    9.125] turn   9") == strip("[10009.125] turn 100")
  expect strip("  9: Hall") == strip("100: Hall")
  expect strip("turn 99   Hall") == strip("turn 100  Hall")
}

test "a stamp's value doesn't show, however its column is laid out" {
  (before, unit) = each(("turn ", ""), ("turn:", ""), ("turn=", ""), ("[", "ms"), ("took:", "ms"))
  after = each("", "]", ": Hall", " Hall", "|Hall")
  left_halves = each(0..=2)  // It's aligned to the left, the middle or the right.
  states = ["9", "10", "100", "1000"].map(value => {
    padding = " ".repeat(4 - value.size)
    left = padding.size * left_halves / 2
    strip("{before}{padding[..left]}{value}{unit}{padding[left..]}{after}")
  })

  expect Set.of(states).size == 1
}

expect strip(each("[9  ] Hall", "[ 9 ] Hall", "[  9] Hall")) == strip("[100] Hall")
expect strip(each("9  : Hall", " 9 : Hall", "  9: Hall")) == strip("100: Hall")
expect strip(each("#9   Hall", "# 9  Hall", "#  9 Hall")) == strip("#100 Hall")

test "numbers and spaces that tell places apart are kept" {
  line = each(
    "Room 12",
    "Room #12",
    "Room [12]",
    "12 coins lie here",
    "(3, 4) forest",
    "3,4: forest",
    "move 3,4",
    "at 10:15",
    "3:4 forest",
    "return 7",
    "Forêts 12",
    "30m deep",
    "2 swords",
    "3sticks",
    "cave b2s",
    "|  @ |",
    "é1é",
  )
  expect strip(line) == line
}

test "the user can add labels, and strip less or more" {
  expect Stripper.new(:counters, ["Zug:", "t"]).strip_line("zug 4, t=5, at 6")
    == "zug <n>, t=<n>, at 6"

  line = "20:33:09 turn 4, room 7"
  expect Stripper.new(:times).strip_line(line) == "<time> turn 4, room 7"
  expect Stripper.new(:numbers).strip_line(line) == "<time> turn <n>, room <n>"
}

test "a label is a whole word, in any alphabet that has capitals" {
  label = each("ts", "ход")
  stripper = Stripper.new(:counters, [label])
  for code in 0..0x2000 {
    letter = Char.of(u32(code)) else continue
    if unicode.upper_char(letter) == unicode.lower_char(letter) { continue }
    expect stripper.strip_line("{letter}{label} 7") == "{letter}{label} 7"
    expect stripper.strip_line("{letter} {label} 7") == "{letter} {label} <n>"
  }
}

test "a label needs no space before it in Chinese, or after a symbol" {
  before = each("当前", "│", "→")
  expect Stripper.new(:counters, ["回合"]).strip_line("{before}回合 7") == "{before}回合 <n>"
}

test "a counter is found however a record quotes its keys and values" {
  quote = each("", "'", `"`, `\"`)
  key = "{quote}turn{quote}{each(":", ": ", "=", " = ", " ")}"
  value_quote = each("", quote)
  expect strip("{key}{value_quote}9{value_quote}") == strip("{key}{value_quote}10{value_quote}")
}

// A search that went back over the line at each number would run out of time.
test "a long row of numbers is stripped in one pass" {
  cell = each("255,", "1.", "12:", "1m", "1h", "9", "[1]", "1 ", "turn 1 ")
  stripper = Stripper.new(each(Level.times, :counters))
  expect stripper.strip_line(cell.repeat(200_000) + " Hall").ends_with(" Hall")
}

expect strip("turn 18,446,744,073,709,551,615") == "turn <n>"

test "a name in the middle of a line has no leading numbers" {
  expect Stripper.new().strip_name("#3 key (turn 9)", starts_line: false) == "#3 key (turn <n>)"
}

table Piece | text: Str {
  one       | "1"
  two       | "20"
  colon     | ":"
  dot       | "."
  comma     | ","
  space     | " "
  bracket   | "["
  label     | "turn"
  minutes   | "m"
  seconds   | "s"
  accent    | "µ"
}

test "whatever the line, the word after it stays" (pieces: List<Piece>, level: Level) {
  line = pieces.map(piece => piece.text).join("") + " Hall"
  stripped = Stripper.new(level, ["µ"]).strip_line(line)
  expect stripped.ends_with(" Hall")
  if level == :numbers { expect stripped.find_in(digits) is none }
}

table Sign | text: Str {
  unsigned | ""
  minus    | "-"
  plus     | "+"
}

test "when numbers are stripped, no values show in a line, of whatever sign" (
  values: List<(Sign, u16)>,
) {
  var line: Text = sim.one_of(["", "Hall ", "reward=", "turn ", "[", "灯：", "20:33:09 ", "A-"])
  var zeros = copy line
  for (sign, magnitude) in values {
    after = sim.one_of(["", ".31", ".345", ",200", "ms", "%"])
      + sim.one_of([" ", "   ", "\t", ", ", ";", "|", " x=", "→", " - "])
    line += "{sign.text}{magnitude}{after}"
    zeros += "0{after}"
  }

  expect Stripper.new(:numbers).strip_line(line) == Stripper.new(:numbers).strip_line(zeros)
}

test "a sign is kept after a letter or a digit, or apart from its number" {
  sign = each("-", "+")
  line = each("A_1", "é_1", "灯_1", "3_4", "５_4", "12ms_4", "1e_5", "x _ 4").replace("_", sign)
  expect Stripper.new(:numbers).strip_line(line).contains(sign)
}

test "the other levels keep every sign" {
  line = each("turn -4", "took -12ms", "-12.345 Hall", "reward=-0.31")
  expect Stripper.new(each(Level.times, :counters)).strip_line(line).contains("-")
}
