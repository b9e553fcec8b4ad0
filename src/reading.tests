fn is_ignored(text: Text, line: Str) -> Bool {
  reader = Reader.new(Settings { ignored: ["unused", text] })
  reader.role_of(line, gap_has_room: false) is :ignored
}

test "an ignored text is plain, in the same case, and found before any stripping" {
  expect is_ignored(each("stats", "turn 9", "3:00", `{n}`, ".*"), `03:00:01 turn 9 stats {n} .*`)
  expect not is_ignored(each("Stats", "turn <n>", `turn {n}`, "s.*s"), "03:00:01 turn 9 stats")
}

test "spaces at the end of an ignored text also match the end of a line" {
  text = "dbg" + each(" ", "   ", "\t")
  expect is_ignored(text, each("dbg", "a dbg", "a {text}b"))
  expect not is_ignored(text, each("dbgs", "dbg: a", "db"))
}

expect not is_ignored(" dbg", "dbg")

fn role(patterns: [Text], line: Str, level: stamps.Level = :counters) -> Role {
  parsed = patterns.map(pattern => Pattern.read(pattern) else panic("the pattern is valid"))
  reader = Reader.new(Settings { strip: level, state_patterns: parsed, ignored: ["DEBUG"] })
  reader.role_of(line, gap_has_room: true)
}

test "a state is in the order of the patterns, and then from left to right" {
  expect role([`in {room}.`, `HP {hp} `], "HP 3 in Hall. Then in Attic. HP 2")
    == :values("room=Hall, room=Attic, hp=3, hp=2")
}

test "a value is cleaned as an item's name is" {
  level = each(stamps.Level.counters, :numbers)
  expect role([`at {place}`], "at  Room 12 (turn 9)", level) == :values("place=Room 12 (turn <n>)")
  expect role([`at {place}`], "at step 5", level) == :values("place=step 5")
  expect role([`at {place}`], "at Hall (turn 9)", :times) == :values("place=Hall (turn 9)")
}

expect role([`room={room} `], each("Hall", "room=", "room= Hall")) == :in_gap
expect role([`room={room} `], "DEBUG room=Hall") == :ignored
