const strict = Rules { repeats: 3, longest_loop: 6, patience: 0s, context: 2 }

// Each letter is a line, which arrives a second after the one before. A capital declares an item.
// Returns the first verdict.
fn judge(letters: Str, rules: Rules = strict) -> Text {
  var watch = Watch.new(rules)
  start = Clock.monotonic()
  for at, byte in letters.bytes {
    text = "{Char(byte)}"
    var items = List<Item>()
    if byte is 'A'..='Z' { items.push(Item { kind: "item", name: text }) }
    seen = Observation { line: Line { number: at + 1, text }, state: text, items }
    if watch.observe(seen, start + 1s * at) is some(verdict) { return summary(verdict) }
  }

  "no verdict"
}

fn summary(verdict: Verdict) -> Text {
  finding = match verdict.finding {
    :exact(found) => "{found.cycle.join("")} x{found.laps}"
  }

  lead_in = verdict.entry.lead_in.map(line => line.text).join("")
  "{finding} at {verdict.entry.line_number}-{verdict.line_number} after '{lead_in}'"
}

test "a loop is reported at its last allowed lap, with the way in" {
  expect judge("xyzababa") == "no verdict"
  expect judge("xyzababab") == "ab x3 at 4-9 after 'yz'"
  expect judge("aaa") == "a x3 at 1-3 after ''"
}

test "the way into the longest loop is kept, however long the loop lasts" {
  expect judge("xyz" + "abcdef".repeat(50), Rules { ..strict, repeats: 50 })
    == "abcdef x50 at 4-303 after 'yz'"
}

test "new progress resets the allowance" {
  expect judge("aaKaaLaa") == "no verdict"
  expect judge("aKaKaKa") == "no verdict"
}

test "regaining an item doesn't reset the allowance" {
  expect judge("KaKaKaK") == "aK x3 at 2-7 after 'K'"
  expect judge("KLKKK") == "K x3 at 3-5 after 'KL'"
}

test "a loop that ends before the patience does is forgiven" {
  patient = Rules { ..strict, patience: 3s }
  expect judge("aaaaabaaaaa", patient) == "no verdict"
  expect judge("aaaaabaaaaaa", patient) == "a x6 at 7-12 after 'ab'"
}

test "bursts inside a longer loop don't hide it" {
  expect judge("aaaab".repeat(4), Rules { ..strict, patience: 3s }) == "aaaab x4 at 1-20 after ''"
}
