// How the compared lines lie among the others.
part of journal

// The log as it was just after its first `count` compared lines.
pub spec fn through(log: [Observation], count: Int) -> [Observation] {
  last = compared(log).get(count - 1) else return []
  log[..last.position + 1]
}

// Whatever the patterns are, --state can't keep more than `limit` lines in a row from being judged.
pub proof fn a_long_gap_is_compared(log: [Observation], first: Int, end: Int, limit: Int) {
  require limits_gaps(log, limit), limit >= 0, 0 <= first <= end <= log.size
  require every at in first..end { log[at].state() is none }

  spec unignored_count = log[first..end].count(seen => seen.role is not :ignored)
  claim unignored_count <= min(limit, gap_size(log[..end]))

  if first < end { a_long_gap_is_compared(log, first, end - 1, limit) }
}

// Later output doesn't change which lines were compared.
pub proof fn compared_lines_stay(log: [Observation], at: Int) {
  require 0 <= at < compared(log).size

  spec position = compared(log)[at].position
  claim compared(log[..position]) == compared(log)[..at]
  claim compared(log[..position + 1]) == compared(log)[..at + 1]

  if position < log.size - 1 { compared_lines_stay(log[..log.size - 1], at) }
}
