fn found(pattern: Str, line: Str) -> List<Text> {
  parsed = Pattern.read(pattern) else panic("the pattern is valid")
  items_in(line, parsed, stamps.Stripper.new()).map(item => "{item.kind} {item.name}")
}

test "a stamp doesn't make an item look new" {
  expect found(`Got {item}`, "Got lamp (turn 9)") == found(`Got {item}`, "Got lamp (turn 10)")
  expect found(`{item}: Taken`, "[9] lamp: Taken") == found(`{item}: Taken`, "[10] lamp: Taken")
}

const item_patterns: List<Text> = [`PROGRESS: {item}`, `Got {item}!`, `{item} is done`]

// Returns the items in a line that fills in `pattern` with `name`.
fn named(pattern: Str, name: Str) -> List<Item> {
  parsed = Pattern.read(pattern) else panic("the pattern is valid")
  stripper = stamps.Stripper.new(:counters, ["Zug", "ход", "game day"])
  items = items_in(pattern.replace(`{item}`, name), parsed, stripper)
  expect items.size == 1
  items
}

// In these, N stands for the counter's value, and T for the last digit of a timestamp.
fn fill(shape: Str, value: Int, time: Int) -> Text {
  shape.replace("N", "{value}").replace("T", "{time}")
}

test "a name that's only a counter is new when its numbers are, whatever the time" {
  pattern = each(item_patterns)
  counter = each("round", "Step", "moves", "zug", "ход", "game day")
    + each(" N", "N", ": N", " #N", "=N", " N/10", " 1/N", " 1.N", " (N%)")
  shape = each(
    counter,
    "{counter} [20:33:0T]",
    "{counter} (Tms)",
    "[20:33:0T] {counter}",
    "2027-01-0T 8:33 pm - {counter}",
  )
  first = named(pattern, fill(shape, 1, time: 1))
  expect named(pattern, fill(shape, 1, time: 2)) == first
  expect named(pattern, fill(shape, 2, time: 1)) != first
}

test "in any other name, a counter makes nothing new" {
  pattern = each(item_patterns)
  shape = each(
    "lamp (turn N)",
    "picture frame N",
    "10  Moves: N",
    "(turn N)",
    "[20:33:0T] (turn N)",
    "[20:33:0T] 10 turn N",
    "turn N: lamp",
    "turn N: 灯",
    "turn N é",
    "turn N at 20:33:0T",
    "turnip turn N",
    "round 2 turn N",
    "step N of 10",
  )
  expect named(pattern, fill(shape, 1, time: 1)) == named(pattern, fill(shape, 2, time: 2))
}

expect Pattern.read("{usual_pattern()}") == Pattern { ..usual_pattern(), is_deniable: false }

fn found_by_default(line: Str) -> List<Text> {
  items_in(line, usual_pattern(), stamps.Stripper.new()).map(item => "{item.kind} {item.name}")
}

test "the word 'no' denies the default pattern, and no other" {
  denial = each("", "bot ", "bot_", "[9]", "(", "→")
    + each("no", "No", "nO", "NO")
    + each("", " ", "   ", "_", "-", " - ", "_-_")
    + "PROGRESS: 17 turns"
  expect found_by_default(denial).is_empty()
  expect found_by_default("{denial}, {denial}, then PROGRESS: lamp") == ["item lamp"]
  expect found(`PROGRESS:{item}`, denial) == ["item 17 turns"]
}

test "nothing else in front of the default pattern denies it" {
  before = each("", "piano", "CASINO", "año", "éno", "not", "n o", "no,", "no:", "no 1", "no more")
  expect found_by_default(before + each("", " ", "_", "-") + "PROGRESS: key") == ["item key"]
}

// A search that went back over the line at each denial would run out of time.
expect found_by_default("no PROGRESS:".repeat(200_000) + " lamp").is_empty()

test "an item is new only once, and kinds are kept apart" {
  level = Item { kind: "level", name: "5" }
  score = Item { kind: "score", name: "5" }
  var collection = Collection.new()
  expect collection.add([level, level]) == level
  expect collection.add([score, level]) == score
  expect collection.add([level, score]) is none
}
