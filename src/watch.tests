import random
import ./lines { Line }
import ./progress { Item }

const strict = Rules {
  repeats: 3,
  longest_loop: 6,
  wander: 30,
  memory: 20,
  patience: 0s,
  context: 2,
  state_gap: 0,
}

// Each letter is a line, which arrives a second after the one before. A capital declares an item.
// Returns the first verdict.
fn judge(letters: Str, rules: Rules = strict) -> Text {
  var watch = Watch.new(rules)
  start = Clock.monotonic()
  for at, byte in letters.bytes {
    text = "{Char(byte)}"
    var items = List<Item>()
    if byte is 'A'..='Z' { items.push(Item { kind: "item", name: text }) }
    line = Line { number: at + 1, text }
    seen = Observation { line, role: :whole(text), items, time: start + 1s * at }
    if watch.observe(seen) is some(verdict) { return summary(verdict) }
  }

  "no verdict"
}

fn summary(verdict: Verdict) -> Text {
  finding = match verdict.finding {
    :exact(found) => "{found.cycle.join("")} x{found.laps}"
    :wandering(found) => "{found.line_count} among {found.visits.keys().sorted().join("")}"
  }

  lead_in = verdict.entry.lead_in.map(line => line.text).join("")
  "{finding} at {verdict.entry.line_number}-{verdict.line_number} after '{lead_in}'"
}

test "a loop is reported at its last allowed lap, with the way in" {
  expect judge("xyzababa") == "no verdict"
  expect judge("xyzababab") == "ab x3 at 4-9 after 'yz'"
  expect judge("aaa") == "a x3 at 1-3 after ''"
}

test "the way into the longest loop is kept, however long the loop lasts" {
  expect judge("xyz" + "abcdef".repeat(50), Rules { ..strict, repeats: 50 })
    == "abcdef x50 at 4-303 after 'yz'"
}

test "new progress resets the allowance" {
  expect judge("aaKaaLaa") == "no verdict"
  expect judge("aKaKaKa") == "no verdict"
}

test "regaining an item doesn't reset the allowance" {
  expect judge("KaKaKaK") == "aK x3 at 2-7 after 'K'"
  expect judge("KLKKK") == "K x3 at 3-5 after 'KL'"
}

test "a loop that ends before the patience does is forgiven" {
  patient = Rules { ..strict, patience: 3s }
  expect judge("aaaaabaaaaa", patient) == "no verdict"
  expect judge("aaaaabaaaaaa", patient) == "a x6 at 7-12 after 'ab'"
}

test "bursts inside a longer loop don't hide it" {
  expect judge("aaaab".repeat(4), Rules { ..strict, patience: 3s }) == "aaaab x4 at 1-20 after ''"
}

const restless = Rules { ..strict, wander: 5 }

test "familiar lines in no fixed order are wandering" {
  expect judge("xabcacba", restless) == "no verdict"
  expect judge("xabcacbab", restless) == "5 among abc at 5-9 after 'bc'"
}

test "an unfamiliar line or new progress ends the wandering, and a regained item doesn't" {
  expect judge("abcacbaxbcab", restless) == "no verdict"
  expect judge("abcacbaKbcab", restless) == "no verdict"
  expect judge("KabcacKab", restless) == "5 among Kabc at 5-9 after 'bc'"
}

test "a loop that's entered through familiar rooms is still an exact loop" {
  expect judge("abcac" + "ab".repeat(20), Rules { ..restless, wander: 7, patience: 10s })
    == "ab x8 at 6-21 after 'ac'"
}

test "a loop with more lines than the limit is wandering" {
  expect judge("abcdefg".repeat(9)) == "30 among abcdefg at 8-37 after 'fg'"
}

test "output that nearly always ends with two laps, but never settles, is wandering" {
  var fibonacci_word = "a"
  for _ in 0..10 {
    fibonacci_word = fibonacci_word.replace("b", "c").replace("a", "ab").replace("c", "a")
  }

  expect judge(fibonacci_word, Rules { ..strict, repeats: 9 }).starts_with("30 among ab")
}

// The rules as README.md gives them, worked out from the whole output at each line.
fn plain_judge(letters: Str, rules: Rules) -> Text {
  patience = rules.patience.seconds()
  var reset = 0, familiar_from = 0
  for end in 1..=letters.size {
    letter = letters[end - 1]
    earlier = letters[..end - 1]
    if letter is 'A'..='Z' and not earlier.has(letter) { reset = end }
    if reset == end or not earlier.last_bytes(rules.memory).has(letter) { familiar_from = end }

    var has_three_laps = false
    for period in 1..=min(rules.longest_loop, end - reset) {
      cycle = letters[end - period..end]
      var start = end - period
      while start > reset and letters[start - 1] == letters[start - 1 + period] { start -= 1 }
      if end - start >= 3 * period { has_three_laps = true }
      is_shortest = (cycle + cycle)[1..].find_bytes(cycle) == period - 1
      is_late = end - start >= rules.repeats * period + patience
      if is_shortest and is_late and (end - start) % period == 0 {
        return "{cycle} x{(end - start) / period} {plain_span(letters, start, end)}"
      }
    }

    if end - familiar_from >= rules.wander + patience and not has_three_laps {
      states = Set.of(letters[familiar_from..end].char_list()).map(each => "{each}").sorted()
      span = plain_span(letters, familiar_from, end)
      return "{end - familiar_from} among {states.join("")} {span}"
    }
  }

  "no verdict"
}

fn plain_span(letters: Str, start: Int, end: Int) -> Text {
  "at {start + 1}-{end} after '{letters[..start].last_bytes(2)}'"
}

test "random walks get the plain version's verdict" {
  var rng = random.new(1), exact = 0, wandering = 0
  for _ in 0..5000 {
    var letters = ""
    while letters.size < 60 {
      var phrase = ""
      for _ in 0..=rng.below(5) { phrase.push_char(Char("aaabbbccdKL"[rng.below(11)])) }
      letters += phrase.repeat(1 + rng.below(5))
    }

    rules = Rules {
      repeats: 2 + rng.below(4),
      longest_loop: 1 + rng.below(6),
      wander: 1 + rng.below(20),
      memory: 1 + rng.below(20),
      patience: 1s * rng.below(6),
      context: 2,
      state_gap: 0,
    }

    verdict = judge(letters, rules)
    expect verdict == plain_judge(letters, rules)
    if verdict.contains(" x") { exact += 1 }
    if verdict.contains("among") { wandering += 1 }
  }

  expect exact > 500 and wandering > 500
}
