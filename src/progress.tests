import sim

fn found(pattern: Str, line: Str) -> List<Text> {
  parsed = Pattern.read(pattern) else panic("the pattern is valid")
  parsed.items_in(line, stamps.Stripper.new()).map(item => "{item.kind} {item.name}")
}

test "a pattern matches anywhere in a line, and as often as it's there" {
  pattern = `You take the {item}.`
  expect found(pattern, "[9] You take the old lamp. You carry 3 things.") == ["item old lamp"]
  expect found(pattern, "You take the lamp. You take the key.") == ["item lamp", "item key"]
  expect found(pattern, "You take the stairs").is_empty()
  expect found(pattern, "You drop the lamp.").is_empty()
}

test "the hole may come first, last or inside other braces" {
  expect found(`{item}: Taken.`, "lamp: Taken.") == ["item lamp"]
  expect found(`Level {level}`, "Level 3") == ["level 3"]
  expect found(`{"got": "{item}"`, `{"got": "lamp", "hp": 3}`) == ["item lamp"]
}

test "a stamp doesn't make an item look new" {
  expect found(`Got {item}`, "Got lamp (turn 9)") == found(`Got {item}`, "Got lamp (turn 10)")
  expect found(`{item}: Taken`, "[9] lamp: Taken") == found(`{item}: Taken`, "[10] lamp: Taken")
}

const patterns: List<Text> = [`PROGRESS: {item}`, `Got {item}!`, `{item} is done`]

// Returns the items in a line that fills in `pattern` with `name`.
fn named(pattern: Str, name: Str) -> List<Item> {
  parsed = Pattern.read(pattern) else panic("the pattern is valid")
  stripper = stamps.Stripper.new(:counters, ["Zug", "ход", "game day"])
  items = parsed.items_in(pattern.replace(`{item}`, name), stripper)
  expect items.size == 1
  items
}

// In these, N stands for the counter's value, and T for the last digit of a timestamp.
fn fill(shape: Str, value: Int, time: Int) -> Text {
  shape.replace("N", "{value}").replace("T", "{time}")
}

test "a name that's only a counter is new when its numbers are, whatever the time" {
  pattern = each(patterns)
  counter = each("round", "Step", "moves", "zug", "ход", "game day")
    + each(" N", "N", ": N", " #N", "=N", " N/10", " 1/N", " 1.N", " (N%)")
  shape = each(
    counter,
    "{counter} [20:33:0T]",
    "{counter} (Tms)",
    "[20:33:0T] {counter}",
    "2027-01-0T 8:33 pm - {counter}",
  )
  first = named(pattern, fill(shape, 1, time: 1))
  expect named(pattern, fill(shape, 1, time: 2)) == first
  expect named(pattern, fill(shape, 2, time: 1)) != first
}

test "in any other name, a counter makes nothing new" {
  pattern = each(patterns)
  shape = each(
    "lamp (turn N)",
    "picture frame N",
    "10  Moves: N",
    "(turn N)",
    "[20:33:0T] (turn N)",
    "[20:33:0T] 10 turn N",
    "turn N: lamp",
    "turn N: 灯",
    "turn N é",
    "turn N at 20:33:0T",
    "turnip turn N",
    "round 2 turn N",
    "step N of 10",
  )
  expect named(pattern, fill(shape, 1, time: 1)) == named(pattern, fill(shape, 2, time: 2))
}

// The line has lost the space that it was printed with.
expect found(`Score: {score} `, "Score: 5") == ["score 5"]

expect found(`Got{item}`, "Got ").is_empty()
expect Pattern.read(each("", "Got *", `{item}`, `Got {}`, `{who} got {item}`)) is none
expect Pattern.read("{Pattern.usual()}") == Pattern { ..Pattern.usual(), is_deniable: false }

fn found_by_default(line: Str) -> List<Text> {
  Pattern.usual().items_in(line, stamps.Stripper.new()).map(item => "{item.kind} {item.name}")
}

test "the word 'no' denies the default pattern, and no other" {
  denial = each("", "bot ", "bot_", "[9]", "(", "→")
    + each("no", "No", "nO", "NO")
    + each("", " ", "   ", "_", "-", " - ", "_-_")
    + "PROGRESS: 17 turns"
  expect found_by_default(denial).is_empty()
  expect found_by_default("{denial}, {denial}, then PROGRESS: lamp") == ["item lamp"]
  expect found(`PROGRESS:{item}`, denial) == ["item 17 turns"]
}

test "nothing else in front of the default pattern denies it" {
  before = each("", "piano", "CASINO", "año", "éno", "not", "n o", "no,", "no:", "no 1", "no more")
  expect found_by_default(before + each("", " ", "_", "-") + "PROGRESS: key") == ["item key"]
}

// A search that went back over the line at each denial would run out of time.
expect found_by_default("no PROGRESS:".repeat(200_000) + " lamp").is_empty()

fn scored(pattern: Str, line: Str) -> List<Text> {
  parsed = Pattern.read(pattern) else panic("the pattern is valid")
  parsed.scores_in(line).map(score => "{score.kind} {score.value}")
}

test "scores are matched as items are, but nothing is stripped from them" {
  expect scored(`gold={gold} `, "gold=7 gold=none gold=-1,200") == ["gold 7", "gold -1200"]
  expect scored(`Score:{score}`, "no Score:   10  Moves: 31") == ["score 10"]
  expect scored(`{score} points`, each("12.345 points", "12: points")) == ["score 12"]
  expect scored(`{score} points`, "[9] 12 points").is_empty()
}

test "a number that's too long isn't cut short, and a hole with no number ends as an item's does" {
  expect scored(`gold={gold},`, "gold=1{",000".repeat(6)}, gold=7,") == ["gold 7"]
  expect scored(`gold={gold} `, "gold= gold=7") == ["gold 7"]
}

test "an item's name still ends at the first match of the text after the braces" {
  expect found(`Score: {score},`, "Score: 1,200, Moves: 3") == ["score 1"]
  expect found(`Score: {score} `, "Score:   10  Moves: 3").is_empty()
}

// A search that went over the padding again from each of its spaces would run out of time.
expect scored(`{score} `, " ".repeat(400_000) + "gold 7") == ["score 7"]

type Value = Int where -999_999_999_999_999_999 <= it <= 999_999_999_999_999_999

test "any score is read back as it was printed, if the pattern's last text follows it" (
  value: Value,
  has_commas: Bool,
) {
  before = sim.one_of(["Score:", "Score: ", ""])
  after = sim.one_of([",", ", ", " ", "  ", "\t", "-", "0", "1", "9", ",0", ".", " points"])
  padding = sim.one_of(["", " ", "   ", " \t"])
  between = sim.one_of(["", "/35", "pts"])
  pattern = "{before}\{score}{after}"
  printed = before + padding + if has_commas { value.with_commas() } else { "{value}" }

  // A digit straight after the number would be part of it.
  line = printed + (if between == "" and after[0].is_digit() { "/" } else { between }) + after
  expect scored(pattern, line.trim_end()) == ["score {value}"]
  expect scored(pattern, "{line} {line}".trim_end()) == ["score {value}", "score {value}"]

  // White space after the braces also matches the end of a line.
  expect scored(pattern, "{printed}!").is_empty() == not after.is_blank()
}

test "an item is new only once, and kinds are kept apart" {
  level = Item { kind: "level", name: "5" }
  score = Item { kind: "score", name: "5" }
  var collection = Collection.new()
  expect collection.add([level, level]) == level
  expect collection.add([score, level]) == score
  expect collection.add([level, score]) is none
}
