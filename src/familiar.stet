// Remembers which states the bot has been in lately.

// Whether `state` is one of the last `span` of `states`.
pub spec fn is_among_last(states: [Text], span: Int, state: Str) -> Bool {
  any at in max(states.size - span, 0)..states.size { states[at] == state }
}

pub type Memory {
  pub readonly span: Size,            // How many lines back it reaches.
  last_seen: Map<Text, Int> = Map(),  // The `position` of each state's latest line.
  position: Int = 0,
  pub readonly history: ProofOnly<List<Text>> = proof_only([]),
}
  claim @position == @history.size
  // Nothing is made up, and nothing within reach is forgotten.
  claim every state, position in @last_seen {
    1 <= position <= @history.size and @history[position - 1] == state
  }
  claim every at in max(@history.size - @span, 0)..@history.size {
    @last_seen.get(@history[at]) is some(position) and position > at
  }

pub fn Memory.new(span: Size) -> Memory { Memory { span } }

// Records a line's state, and returns whether one of the `span` lines before it had that state.
pub fn Memory.visit(edit self, state: Str) -> Bool {
  claim result == is_among_last(old @history, @span, state)
  claim @history == old @history + [state] and @span == old @span

  @position += 1
  oldest = @position - @span
  is_familiar = @last_seen.get(state) is some(position) and position >= oldest
  @last_seen[state] = @position
  @history = proof_only(@history + [state])

  // Forgetting in batches keeps the cost of a line constant.
  if @last_seen.size > 2 * @span { @last_seen.retain((_, position) => position > oldest) }
  is_familiar
}
