// Remembers which states the bot has been in lately.

pub type Memory {
  span: Size,                         // How many lines back it reaches.
  last_seen: Map<Text, Int> = Map(),  // The `position` of each state's latest line.
  position: Int = 0,
}

pub fn Memory.new(span: Size) -> Memory { Memory { span } }

// Records a line's state, and returns whether one of the `span` lines before it had that state.
pub fn Memory.visit(edit self, state: Str) -> Bool {
  @position += 1
  oldest = @position - @span
  is_familiar = @last_seen.get(state) is some(position) and position >= oldest
  @last_seen[state] = @position

  // Forgetting in batches keeps the cost of a line constant.
  if @last_seen.size > 2 * @span { @last_seen.retain((_, position) => position > oldest) }
  is_familiar
}
