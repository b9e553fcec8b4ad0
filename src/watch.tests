import random
import sim
import ./monitor { Monitor }
import ./patterns { Pattern }
import ./reading { Reader, Settings }

const strict = Rules {
  repeats: 3,
  longest_loop: 6,
  wander: 30,
  memory: 20,
  patience: 0s,
  context: 2,
  state_gap: 3,
}

// The line that a letter stands for, which ends with that letter. A capital declares an item, and a
// digit gives a score.
fn line_for(letter: Char) -> Text {
  match letter {
    ' ' => ""
    'i' => "log room=i"
    'I' => "log PROGRESS: I"
    'm' | 'n' => "no value {letter}"
    'N' => "PROGRESS: N"
    'A'..='Z' => "room={letter} PROGRESS: {letter}"
    '1'..='3' => "score={score_for(letter)} room={letter}"
    '4'..='6' => "log score={score_for(letter)} {letter}"
    '7'..='9' => "score={score_for(letter)} {letter}"
    else => "room={letter}"
  }
}

// Each group of three digits gives -1, 0 and 1.
fn score_for(digit: Char) -> Int { (Int(digit) - Int('1')) % 3 - 1 }

fn letters_of(texts: [Text]) -> Text { texts.map(text => copy text.last_bytes(1)).join("") }

// Each letter is a line, which arrives a second after the one before. Returns the first verdict.
fn judge(letters: Str, rules: Rules = strict) -> Text {
  pattern = Pattern.read(`room={room} `) else panic("the pattern is valid")
  scoring = Pattern.read(`score={score}`) else panic("the pattern is valid")
  settings = Settings { score_patterns: [scoring], state_patterns: [pattern], ignored: ["log"] }
  var monitor = Monitor.new(rules, Reader.new(settings))
  start = Clock.monotonic()
  for at, byte in letters.bytes {
    if monitor.feed("{line_for(Char(byte))}\n", start + 1s * at) is some(verdict) {
      return summary(verdict)
    }
  }

  "no verdict"
}

fn summary(verdict: Verdict) -> Text {
  finding = match verdict.finding {
    :exact(found) => "{letters_of(found.cycle)} x{found.laps}"
    :wandering(found) => {
      states = found.visits.keys().sorted_by(state => state.last_bytes(1))
      "{found.line_count} among {letters_of(states)}"
    }
  }

  way_in = letters_of(verdict.way_in.map(line => line.text))
  skipped = if verdict.skipped_count == 0 { "" } else { ", skipping {verdict.skipped_count}" }
  span = "{verdict.first_line_number}-{verdict.last_line_number}"
  "{finding} at {span} after '{way_in}'{skipped}"
}

test "a loop is reported at its last allowed lap, with the way in" {
  expect judge("xyzababa") == "no verdict"
  expect judge("xyzababab") == "ab x3 at 4-9 after 'yz'"
  expect judge("aaa") == "a x3 at 1-3 after ''"
}

test "the way into the longest loop is kept, however long the loop lasts" {
  expect judge("xyz" + "abcdef".repeat(50), Rules { ..strict, repeats: 50 })
    == "abcdef x50 at 4-303 after 'yz'"
}

test "new progress resets the allowance" {
  expect judge("aaKaaLaa") == "no verdict"
  expect judge("aKaKaKa") == "no verdict"
}

test "regaining an item doesn't reset the allowance" {
  expect judge("KaKaKaK") == "aK x3 at 2-7 after 'K'"
  expect judge("KLKKK") == "K x3 at 3-5 after 'KL'"
}

test "a loop that ends before the patience does is forgiven" {
  patient = Rules { ..strict, patience: 3s }
  expect judge("aaaaabaaaaa", patient) == "no verdict"
  expect judge("aaaaabaaaaaa", patient) == "a x6 at 7-12 after 'ab'"
}

test "bursts inside a longer loop don't hide it" {
  expect judge("aaaab".repeat(4), Rules { ..strict, patience: 3s }) == "aaaab x4 at 1-20 after ''"
}

const restless = Rules { ..strict, wander: 5 }

test "familiar lines in no fixed order are wandering" {
  expect judge("xabcacba", restless) == "no verdict"
  expect judge("xabcacbab", restless) == "5 among abc at 5-9 after 'bc'"
}

test "an unfamiliar line or new progress ends the wandering, and a regained item doesn't" {
  expect judge("abcacbaxbcab", restless) == "no verdict"
  expect judge("abcacbaKbcab", restless) == "no verdict"
  expect judge("KabcacKab", restless) == "5 among Kabc at 5-9 after 'bc'"
}

test "a loop that's entered through familiar rooms is still an exact loop" {
  expect judge("abcac" + "ab".repeat(20), Rules { ..restless, wander: 7, patience: 10s })
    == "ab x8 at 6-21 after 'ac'"
}

test "a loop with more lines than the limit is wandering" {
  expect judge("abcdefg".repeat(9)) == "30 among abcdefg at 8-37 after 'fg'"
}

test "output that nearly always ends with two laps, but never settles, is wandering" {
  var fibonacci_word = "a"
  for _ in 0..10 {
    fibonacci_word = fibonacci_word.replace("b", "c").replace("a", "ab").replace("c", "a")
  }

  expect judge(fibonacci_word, Rules { ..strict, repeats: 9 }).starts_with("30 among ab")
}

test "skipped lines neither break nor extend a loop, and make nothing familiar" {
  expect judge("mianaiian") == "a x3 at 3-8 after 'm', skipping 3"
  expect judge("mnmnm", Rules { ..strict, wander: 1 }) == "no verdict"
}

// The rules as README.md gives them, worked out from the whole output at each line.
fn plain_judge(output: Str, rules: Rules) -> Text {
  // The compared lines, and where each is in the output.
  var letters = "", places = List<Int>()
  var reset = 0, familiar_from = 0
  for now, letter in output.bytes {
    is_compared = plain_is_compared(output[..now], letter, rules.state_gap)
    if is_compared {
      letters.push_char(Char(letter))
      places.push(now)
    }

    end = letters.size
    if plain_is_progress(output[..now], letter) {
      reset = end
      familiar_from = end
    }

    if not is_compared { continue }
    if not letters[..end - 1].last_bytes(rules.memory).has(letter) { familiar_from = end }

    // How many of the compared lines are at least as old as the patience.
    aged = places.count(place => now - place >= rules.patience.seconds())
    var has_three_laps = false
    for period in 1..=min(rules.longest_loop, end - reset) {
      cycle = letters[end - period..end]
      var start = end - period
      while start > reset and letters[start - 1] == letters[start - 1 + period] { start -= 1 }
      if end - start >= 3 * period { has_three_laps = true }
      is_shortest = (cycle + cycle)[1..].find_bytes(cycle) == period - 1
      is_late = aged - start >= rules.repeats * period
      if is_shortest and is_late and (end - start) % period == 0 {
        return "{cycle} x{(end - start) / period} {plain_span(output, places[start..])}"
      }
    }

    if aged - familiar_from >= rules.wander and not has_three_laps {
      states = Set.of(letters[familiar_from..end].char_list()).map(each => "{each}").sorted()
      span = plain_span(output, places[familiar_from..])
      return "{end - familiar_from} among {states.join("")} {span}"
    }
  }

  "no verdict"
}

fn plain_is_progress(earlier: Str, letter: u8) -> Bool {
  if not letter.is_digit() { return letter is 'A'..='Z' and not earlier.has(letter) }
  best = earlier.char_list().filter(each => each.is_digit()).map(score_for).max() else return false
  score_for(Char(letter)) > best
}

const ignored_letters = "iI456"
const valueless_letters = "mnN789"

fn plain_has_value(letter: u8) -> Bool {
  letter != ' ' and not ignored_letters.has(letter) and not valueless_letters.has(letter)
}

fn plain_is_compared(earlier: Str, letter: u8, state_gap: Int) -> Bool {
  if not valueless_letters.has(letter) { return plain_has_value(letter) }
  last_value = earlier.bytes.find_last_where(plain_has_value) else -1
  earlier.bytes[last_value + 1..].count(byte => valueless_letters.has(byte)) >= state_gap
}

fn plain_span(output: Str, places: [Int]) -> Text {
  (start, end) = (places[0], places[places.size - 1] + 1)
  way_in =
    output.bytes[..start].filter(byte => byte != ' ' and not ignored_letters.has(byte)).utf8_lossy()
  skipped_count = output[start..end].replace(" ", "").size - places.size
  span = "at {start + 1}-{end} after '{way_in.last_bytes(2)}'"
  if skipped_count > 0 { "{span}, skipping {skipped_count}" } else { span }
}

fn random_walk(edit rng: random.Rng, alphabet: Str) -> Text {
  var letters = ""
  while letters.size < 60 {
    var phrase = ""
    for _ in 0..=rng.below(5) { phrase.push_char(Char(alphabet[rng.below(alphabet.size)])) }
    letters += phrase.repeat(1 + rng.below(5))
  }

  letters
}

fn random_rules(edit rng: random.Rng) -> Rules {
  Rules {
    repeats: 2 + rng.below(4),
    longest_loop: 1 + rng.below(6),
    wander: 1 + rng.below(20),
    memory: 1 + rng.below(20),
    patience: 1s * rng.below(6),
    context: 2,
    state_gap: rng.below(6),
  }
}

test "random walks get the plain version's verdict" {
  alphabet = each("aaabbbccdKL", "aaabbbccdKL iiImmnN", "abmmmnnN i", "aaaabbbbK123456789")
  var rng = random.new(1), exact = 0, wandering = 0
  for _ in 0..5000 {
    letters = random_walk(edit rng, alphabet)
    rules = random_rules(edit rng)
    verdict = judge(letters, rules)
    expect verdict == plain_judge(letters, rules)
    if verdict.contains(" x") { exact += 1 }
    if verdict.contains("among") { wandering += 1 }
  }

  expect exact > 500 and wandering > 500
}

test "ignored lines with nothing new get the verdict that silence would" {
  var rng = random.new(2)
  for _ in 0..2000 {
    noisy = random_walk(edit rng, "aabbcKmnNiiiI")
    quiet = noisy.replace("i", " ").replace("I", " ")
    rules = random_rules(edit rng)
    expect judge("I{noisy}", rules).cut(',').0 == judge("I{quiet}", rules).cut(',').0
  }
}

test "ignored scores that don't beat the first get the verdict that silence would" {
  var rng = random.new(3)
  for _ in 0..2000 {
    noisy = random_walk(edit rng, "aabbcKmn13456")
    quiet = noisy.replace("4", " ").replace("5", " ")
    rules = random_rules(edit rng)
    expect judge("5{noisy}", rules).cut(',').0 == judge("5{quiet}", rules).cut(',').0
  }
}

// Bytes stand in for time, which is only simulated here.
test "until there's a verdict, no walk takes more work for a larger context" {
  alphabet = each("aaabbbccdKL", "aaabbbccdKL iiImmnN", "abmmmnnN i", "ab")
  var rng = random.new(4)
  for _ in 0..10 {
    letters = List.filled_by(30, _ => random_walk(edit rng, alphabet)).join("")
    rules = Rules { ..random_rules(edit rng), patience: 24h }
    costs = [2, 50, 500, 50_000].map(context => sim.bytes_allocated(() => {
      expect judge(letters, Rules { ..rules, context }) == "no verdict"
    }))

    expect costs.all(cost => cost < costs[0] * 3 / 2)
  }
}
