// How a --score is read, and when it's new progress.
import server/scenarios
import /src/main { replayed, words }

with scenarios

const scoring = `--score 'Score: {score}'`
const by_room = `--state 'room={room} '`

// The lines of a bot that paces two rooms, with each of these scores in turn.
fn pacing(scores: Str) -> List<Text> {
  each_score = words(scores)
  rooms = words("Hall Attic")
  List.filled_by(each_score.size, at => "room={rooms[at % 2]} Score: {each_score[at]}")
}

test "a score that falls, stays or only wins back lost points buys no time" {
  scores = each("2 1 0 -1 -2 -3", "5 5 5 5 5 5", "5 0 5 0 5 0", "10 4 8 2 6 0")
  result = replayed("{by_room} {scoring}", pacing(scores))
  expect result.exit_code == 124
  expect result.stderr.contains("""
    exact loop of 2 lines, repeated 3 times (lines 1 to 6)
    It never declared any progress.
    """)
}

test "a score that goes up resets both allowances" {
  scores = words("-10 -9 0 9 10 990 1,000 1,200 1201 999999999999999998 999999999999999999")
  lines = scores.map(score => "room=Hall Score: {score}")
  expect replayed("--wander 1 {by_room} {scoring}", lines).exit_code == 0
}

test "each kind of score is followed separately, and taken after the line's items" {
  output = "Gold: 1 Score: 100\nGold: 2 Score: 99 PROGRESS: coin\n"
    + "Gold: 2 Score: 98\nGold: 2 Score: 97\nGold: 2 Score: 96"
  result = replayed(`--strip numbers --score 'Gold: {gold}' ` + scoring, [output])
  expect result.exit_code == 124
  expect result.stderr.contains("""
    exact loop of 1 line, repeated 3 times (lines 3 to 5)
    Its last new progress was gold "2", at line 2.
    """)
}

test "scores are read from skipped lines too" {
  skipping = each("--ignore Score:", `--state H{room}`)
  output = "Score: 990\nHall\nHall\nScore: 1,200\nHall\nScore: 1,199\nHall\nHall"
  result = replayed("{skipping} {scoring}", [output])
  expect result.exit_code == 124
  expect result.stderr.contains("""
    exact loop of 1 line, repeated 3 times (lines 5 to 8)
    Skipped in that span: 1 line.
    Its last new progress was score "1200", at line 4.
    """)
}

test "--score doesn't change how lines are compared" {
  expect replayed(scoring, pacing("9 8 7 6 5 4")).exit_code == 0
}

test "only a whole number is a score, and the default pattern still declares items" {
  output = """
    PROGRESS: lamp
    room=Hall Score: none
    room=Attic Score: 10.5
    room=Attic Score: 10.9
    room=Hall Score: about 50
    room=Hall Score: 1000000000000000000
    room=Attic Score: 10,2000
    """
  result = replayed("--wander 4 {by_room} {scoring}", [output], repeats: 20)
  expect result.exit_code == 123
  expect result.stderr.contains("""
    wandering among 2 familiar states (lines 4 to 7)
    Its last new progress was item "lamp", at line 1.
    """)
}

test "a comma after the braces doesn't cut a score short, and is still required" {
  options = by_room + ` --score 'Score: {score},'`
  scores = words("1,200 1,201 1,250 1,999 1,000,000 1,000,001")
  rising = List.filled_by(6, at => "room=Hall Score: {scores[at]}, Moves: {at + 1}")
  falling = """
    room=Hall Score: 1,000, Moves: 1
    room=Hall Score: 999, Moves: 2
    room=Hall Score: 2,000
    """
  expect replayed(options, rising).exit_code == 0
  result = replayed(options, [falling])
  expect result.exit_code == 124
  expect result.stderr.contains("""
    exact loop of 1 line, repeated 3 times (lines 1 to 3)
    It never declared any progress.
    """)
}

test "a space after the braces doesn't hide a padded score" {
  output = """
    room=Hall Score:    9  Moves: 1
    room=Hall Score:   10/350  Moves: 2
    room=Hall Score:   10  Moves: 3
    room=Hall Score:   11
    room=Hall Score:   11  Moves: 5
    room=Hall Score:   -5  Moves: 6
    room=Hall Score:   11  Moves: 7
    """
  result = replayed(by_room + ` --score 'Score: {score} '`, [output])
  expect result.exit_code == 124
  expect result.stderr.contains("""
    exact loop of 1 line, repeated 3 times (lines 5 to 7)
    Its last new progress was score "11", at line 4.
    """)
}

test "a report gives a score as a plain number" {
  scores = words("005 005 015 015 015 015")
  lines = List.filled_by(6, at => "Hall  Score: {scores[at]}  Moves: {at + 1}")
  result = replayed(scoring, lines)
  expect result.exit_code == 124
  expect result.stderr.contains("""
    exact loop of 1 line, repeated 3 times (lines 4 to 6)
    Its last new progress was score "15", at line 3.
    """)
}

test "a report names the last progress, in the order of the options and then from left to right" {
  (options, named) = each(
    (`--score 'a={a} ' --score 'b={b} '`, `b "4"`),
    (`--score 'b={b} ' --score 'a={a} '`, `a "7"`),
    (`--score 'a={both} ' --score 'b={both} '`, `both "7"`),
    (`--score 'c={c} '`, `item "lamp"`),
    (`--score 'c={c} ' --progress 'c={c} '`, `c "0"`),
  )
  output = "a=1 b=1 c=1\nb=2 b=4 b=3 a=7 c=0 PROGRESS: lamp\nHall\nHall\nHall"
  expect replayed(options, [output]).stderr.contains("progress was {named}, at line 2.")
}
