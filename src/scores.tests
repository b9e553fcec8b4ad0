import sim

fn value_of(text: Str) -> Int? { leading_number(text)?.value }

test "whatever follows the number is dropped" {
  expect value_of(each("10", "010", "10.5", "10  Moves: 31", "10/350", "10-3", "10é")) == 10
  expect value_of(each("-10", "-010", "-10.9")) == -10
  expect value_of(each("0", "-0", "-0.5")) == 0
}

test "only a comma with exactly three digits carries a number on" {
  expect value_of(each("1,200", "01,200", "1,200,", "1,200,30", "1,200.500", "1,200x")) == 1200
  expect value_of(each("1,234,567", "1234,567")) == 1_234_567
  expect value_of(each("10,", "10,20", "10,2000", "10, 200", "10,,200", "10,20,300")) == 10
}

test "a number may be written with up to 18 digits" {
  nines = each("9".repeat(18), "999" + ",999".repeat(5))
  expect value_of("{nines}.99") == 999_999_999_999_999_999
  expect value_of("-{nines}") == -999_999_999_999_999_999
  expect value_of(each("", "-") + each("0{nines}", "9{nines}", "{nines},000")) is none
}

expect value_of(each("", "-", "--5", "- 5", "+5", ".5", ",200", "-,200", "about 50", "５")) is none

type Value = Int where -999_999_999_999_999_999 <= it <= 999_999_999_999_999_999

test "any score is read back, with or without commas" (value: Value, rest: Text) {
  expect value_of("{value} {rest}") == value
  expect value_of("{value.with_commas()} {rest}") == value
}

fn scored(pattern: Str, line: Str) -> List<Text> {
  parsed = Pattern.read(pattern) else panic("the pattern is valid")
  scores_in(line, parsed).map(score => "{score.kind} {score.value}")
}

test "scores are matched as items are, but nothing is stripped from them" {
  expect scored(`gold={gold} `, "gold=7 gold=none gold=-1,200") == ["gold 7", "gold -1200"]
  expect scored(`Score:{score}`, "no Score:   10  Moves: 31") == ["score 10"]
  expect scored(`{score} points`, each("12.345 points", "12: points")) == ["score 12"]
  expect scored(`{score} points`, "[9] 12 points").is_empty()
}

test "a number that's too long isn't cut short, and a hole with no number ends as an item's does" {
  expect scored(`gold={gold},`, "gold=1{",000".repeat(6)}, gold=7,") == ["gold 7"]
  expect scored(`gold={gold} `, "gold= gold=7") == ["gold 7"]
}

test "a digit after the braces can leave a comma with exactly three digits" {
  expect scored(`gold={gold}5`, "gold=1,2005") == ["gold 1200"]
  expect scored(`gold={gold}5`, "gold=1,205 5") == ["gold 1205"]
  expect scored(`gold={gold}5`, each("gold=1,25", "gold=1,2055", "gold=1,20005")) == ["gold 1"]
}

// A search that went over the padding again from each of its spaces would run out of time.
expect scored(`{score} `, " ".repeat(400_000) + "gold 7") == ["score 7"]

test "any score is read back as it was printed, if the pattern's last text follows it" (
  value: Value,
  has_commas: Bool,
) {
  before = sim.one_of(["Score:", "Score: ", ""])
  after = sim.one_of([",", ", ", " ", "  ", "\t", "-", "0", "1", "9", ",0", ".", " points"])
  padding = sim.one_of(["", " ", "   ", " \t"])
  between = sim.one_of(["", "/35", "pts"])
  pattern = "{before}\{score}{after}"
  printed = before + padding + if has_commas { value.with_commas() } else { "{value}" }

  // A digit straight after the number would be part of it.
  line = printed + (if between == "" and after[0].is_digit() { "/" } else { between }) + after
  expect scored(pattern, line.trim_end()) == ["score {value}"]
  expect scored(pattern, "{line} {line}".trim_end()) == ["score {value}", "score {value}"]

  // White space after the braces also matches the end of a line.
  expect scored(pattern, "{printed}!").is_empty() == not after.is_blank()
}

fn gold(value: Int) -> Score { Score { kind: "gold", value } }
fn fame(value: Int) -> Score { Score { kind: "fame", value } }

test "a score has to beat the best of its own kind, even on one line" {
  var board = Scoreboard.new()
  expect board.add([gold(-5), fame(100)]) is none
  expect board.add([gold(-5), gold(-9), gold(-6), gold(-5)]) is none
  expect board.add([fame(101), gold(-4), fame(99)]) == gold(-4)
  expect board.add([gold(9), gold(8)]) == gold(9)
  expect Scoreboard.new().add([gold(1), gold(2)]) == gold(2)
}
