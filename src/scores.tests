test "whatever follows the number is dropped" {
  expect leading_number(each("10", "010", "10.5", "10  Moves: 31", "10/350", "10-3", "10é")) == 10
  expect leading_number(each("-10", "-010", "-10.9")) == -10
  expect leading_number(each("0", "-0", "-0.5")) == 0
}

test "only a comma with exactly three digits carries a number on" {
  expect leading_number(each("1,200", "01,200", "1,200,", "1,200,30", "1,200.500", "1,200x"))
    == 1200
  expect leading_number(each("1,234,567", "1234,567")) == 1_234_567
  expect leading_number(each("10,", "10,20", "10,2000", "10, 200", "10,,200", "10,20,300")) == 10
}

test "a number may be written with up to 18 digits" {
  nines = each("9".repeat(18), "999" + ",999".repeat(5))
  expect leading_number("{nines}.99") == 999_999_999_999_999_999
  expect leading_number("-{nines}") == -999_999_999_999_999_999
  expect leading_number(each("", "-") + each("0{nines}", "9{nines}", "{nines},000")) is none
}

expect leading_number(each("", "-", "--5", "- 5", "+5", ".5", ",200", "-,200", "about 50", "５"))
  is none

type Value = Int where -999_999_999_999_999_999 <= it <= 999_999_999_999_999_999

test "any score is read back, with or without commas" (value: Value, rest: Text) {
  expect leading_number("{value} {rest}") == value
  expect leading_number("{value.with_commas()} {rest}") == value
}

fn gold(value: Int) -> Score { Score { kind: "gold", value } }
fn fame(value: Int) -> Score { Score { kind: "fame", value } }

test "a score has to beat the best of its own kind, even on one line" {
  var board = Scoreboard.new()
  expect board.add([gold(-5), fame(100)]) is none
  expect board.add([gold(-5), gold(-9), gold(-6), gold(-5)]) is none
  expect board.add([fame(101), gold(-4), fame(99)]) == gold(-4)
  expect board.add([gold(9), gold(8)]) == gold(9)
  expect Scoreboard.new().add([gold(1), gold(2)]) == gold(2)
}
