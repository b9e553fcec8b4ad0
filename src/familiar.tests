type Span = Size where it <= 4

test "a state is familiar if it's among the latest lines" (rooms: List<u8>, span: Span) {
  var memory = Memory.new(span), earlier = List<u8>()
  for room in rooms {
    expect memory.visit("{room % 12}") == earlier.last_items(span).has(room % 12)
    expect memory.last_seen.size <= 2 * span
    earlier.push(room % 12)
  }
}
