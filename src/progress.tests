fn found(pattern: Str, line: Str) -> List<Text> {
  parsed = Pattern.read(pattern) else panic("the pattern is valid")
  parsed.items_in(line, stamps.Stripper.new()).map(item => "{item.kind} {item.name}")
}

test "a pattern matches anywhere in a line, and as often as it's there" {
  pattern = `You take the {item}.`
  expect found(pattern, "[9] You take the old lamp. You carry 3 things.") == ["item old lamp"]
  expect found(pattern, "You take the lamp. You take the key.") == ["item lamp", "item key"]
  expect found(pattern, "You take the stairs").is_empty()
  expect found(pattern, "You drop the lamp.").is_empty()
}

test "the hole may come first, last or inside other braces" {
  expect found(`{item}: Taken.`, "lamp: Taken.") == ["item lamp"]
  expect found(`Level {level}`, "Level 3") == ["level 3"]
  expect found(`{"got": "{item}"`, `{"got": "lamp", "hp": 3}`) == ["item lamp"]
}

test "a stamp doesn't make an item look new" {
  expect found(`Got {item}`, "Got lamp (turn 9)") == found(`Got {item}`, "Got lamp (turn 10)")
  expect found(`{item}: Taken`, "[9] lamp: Taken") == found(`{item}: Taken`, "[10] lamp: Taken")
}

// The line has lost the space that it was printed with.
expect found(`Score: {score} `, "Score: 5") == ["score 5"]

expect found(`Got{item}`, "Got ").is_empty()
expect Pattern.read(each("", "Got *", `{item}`, `Got {}`, `{who} got {item}`)) is none
expect Pattern.read("{Pattern.usual()}") == Pattern.usual()

test "an item is new only once, and kinds are kept apart" {
  level = Item { kind: "level", name: "5" }
  score = Item { kind: "score", name: "5" }
  var collection = Collection.new()
  expect collection.add([level, level]) == level
  expect collection.add([score, level]) == score
  expect collection.add([level, score]) is none
}
