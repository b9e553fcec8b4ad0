fn is_ignored(text: Text, line: Str) -> Bool {
  Reader.new(:counters, [], [], ["unused", text]).role_of(line) is :ignored
}

test "an ignored text is plain, in the same case, and found before any stripping" {
  expect is_ignored(each("stats", "turn 9", "3:00", `{n}`, ".*"), `03:00:01 turn 9 stats {n} .*`)
  expect not is_ignored(each("Stats", "turn <n>", `turn {n}`, "s.*s"), "03:00:01 turn 9 stats")
}

test "spaces at the end of an ignored text also match the end of a line" {
  text = "dbg" + each(" ", "   ", "\t")
  expect is_ignored(text, each("dbg", "a dbg", "a {text}b"))
  expect not is_ignored(text, each("dbgs", "dbg: a", "db"))
}

expect not is_ignored(" dbg", "dbg")
