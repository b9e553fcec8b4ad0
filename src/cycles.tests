// In these tests, each letter stands for a line.
fn tracker_after(letters: Str, longest: Period) -> Tracker {
  var tracker = Tracker.new(longest)
  for letter in letters.chars { tracker.push("{letter}") }
  tracker
}

fn loops_after(letters: Str, longest: Period = 10) -> List<Text> {
  tracker_after(letters, longest)
    .completed_loops()
    .map(found => "{found.cycle.join("")} x{found.laps}")
}

expect loops_after("").is_empty()
expect loops_after("abc").is_empty()
expect loops_after("xyabcabc") == ["abc x2"]

test "only the shortest unit of a loop is reported" {
  expect loops_after("aaaaaa") == ["a x6"]
  expect loops_after("abababab") == ["ab x4"]
}

test "a loop is reported only at the end of a lap" {
  expect loops_after("abcabca").is_empty()
  expect loops_after("abcabcabc") == ["abc x3"]
}

test "a loop within a longer one doesn't hide it" {
  expect loops_after("baaabaaa") == ["a x3", "baaa x2"]
}

test "a loop may be as long as the limit, and no longer" {
  expect loops_after("abcabc", longest: 3) == ["abc x2"]
  expect loops_after("abcabc", longest: 2).is_empty()
}

// The slow and obvious version, which compares whole pieces of text.
fn plain_loops(letters: Str, longest: Int) -> List<Text> {
  var loops = List<Text>()
  for period in 1..=min(longest, letters.size) {
    cycle = letters.last_bytes(period)
    var laps = 1
    while letters.ends_with(cycle.repeat(laps + 1)) { laps += 1 }
    is_mid_lap = letters.ends_with(cycle.last_bytes(1) + cycle.repeat(laps))
    var is_shortest = true
    for unit in 1..period {
      if cycle.first_bytes(unit).repeat(period / unit) == cycle { is_shortest = false }
    }

    if laps >= 2 and is_shortest and not is_mid_lap { loops.push("{cycle} x{laps}") }
  }

  loops
}

test "every stream of up to 13 lines of two kinds matches the plain version" {
  for size in 1..=13 {
    for bits in 0..1 << size {
      letters = bits.to_radix(2, size)
      expect loops_after(letters, longest: 5) == plain_loops(letters, 5)

      var has_three_laps = false
      for period in 1..=min(5, size) {
        if letters.ends_with(letters.last_bytes(period).repeat(3)) { has_three_laps = true }
      }

      expect tracker_after(letters, 5).has_laps(3) == has_three_laps
    }
  }
}
