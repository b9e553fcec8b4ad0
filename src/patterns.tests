fn found(pattern: Str, line: Str) -> List<Text> {
  parsed = Pattern.read(pattern) else panic("the pattern is valid")
  var names = List<Text>()
  parsed.each_name(line, stamps.Stripper.new(), name => names.push("{parsed.kind} {name}"))
  names
}

test "a pattern matches anywhere in a line, and as often as it's there" {
  pattern = `You take the {item}.`
  expect found(pattern, "[9] You take the old lamp. You carry 3 things.") == ["item old lamp"]
  expect found(pattern, "You take the lamp. You take the key.") == ["item lamp", "item key"]
  expect found(pattern, "You take the stairs").is_empty()
  expect found(pattern, "You drop the lamp.").is_empty()
}

test "the hole may come first, last or inside other braces" {
  expect found(`{item}: Taken.`, "lamp: Taken.") == ["item lamp"]
  expect found(`Level {level}`, "Level 3") == ["level 3"]
  expect found(`{"got": "{item}"`, `{"got": "lamp", "hp": 3}`) == ["item lamp"]
}

test "a name ends at the first match of the text after the braces" {
  expect found(`Score: {score},`, "Score: 1,200, Moves: 3") == ["score 1"]
  expect found(`Score: {score} `, "Score:   10  Moves: 3").is_empty()
}

// The line has lost the space that it was printed with.
expect found(`Score: {score} `, "Score: 5") == ["score 5"]

expect found(`Got{item}`, "Got ").is_empty()
expect Pattern.read(each("", "Got *", `{item}`, `Got {}`, `{who} got {item}`)) is none
