// Facts about lines that repeat, for the proofs of the watch and its verdicts.
part of cycles

// The latest lap equals the first, so if one has no shorter unit, nor does the other.
pub proof fn laps_are_alike(lines: [Text], period: Int) {
  require period >= 1

  spec run = echo_count(lines, period)
  claim completes_lap(lines, period) == (is_in_loop(lines, period) and run % period == 0)

  if run >= period and run % period == 0 { earlier_lap_is_same(lines, period, run / period) }
}

// A loop that's past its second lap was already under way a line ago.
pub proof fn loop_goes_on(lines: [Text], line: Text, period: Int) {
  spec run = echo_count(lines + [line], period)
  claim if is_in_loop(lines + [line], period) and run > period {
    is_in_loop(lines, period) and run == echo_count(lines, period) + 1
  }
}

proof fn earlier_lap_is_same(lines: [Text], period: Int, laps_ago: Int) {
  require laps_ago >= 0, echoes(lines, period, laps_ago * period)

  spec end = lines.size - laps_ago * period
  claim lines[end - period..end] == lines[lines.size - period..]

  if laps_ago > 0 { earlier_lap_is_same(lines, period, laps_ago - 1) }
}

// Whether `lines[first..end]` go round a loop of `period` lines.
pub spec fn is_periodic(lines: [Text], first: Int, end: Int, period: Int) -> Bool {
  period >= 1
    and 0 <= first <= end <= lines.size
    and every at in first + period..end { lines[at] == lines[at - period] }
}

// If the lap that begins at `lap` is made of a shorter unit, so is the whole loop.
pub proof fn unit_of_a_lap_spreads(
  lines: [Text],
  first: Int,
  end: Int,
  period: Int,
  lap: Int,
  unit: Int,
) {
  require is_periodic(lines, first, end, period), first <= lap <= end - period
  require is_periodic(lines, lap, lap + period, unit), unit < period, period % unit == 0
  claim is_periodic(lines, first, end, unit)
  decreases end - first

  // The line at either end has a twin one lap further in, which is whole units from the line that
  // it has to equal.
  units = period / unit - 1
  if end > lap + period {
    unit_of_a_lap_spreads(lines, first, end - 1, period, lap, unit)
    whole_laps_apart(lines, first, end - 1, unit, end - 1 - period, units)
  } else if first < lap {
    unit_of_a_lap_spreads(lines, first + 1, end, period, lap, unit)
    whole_laps_apart(lines, first + 1, end, unit, first + unit, units)
  }
}

proof fn whole_laps_apart(lines: [Text], first: Int, end: Int, period: Int, at: Int, laps: Int) {
  require is_periodic(lines, first, end, period), laps >= 0, first <= at, at + laps * period < end
  claim lines[at + laps * period] == lines[at]

  if laps > 0 { whole_laps_apart(lines, first, end, period, at, laps - 1) }
}

// The fewest lines, from `least` on, that `lines[..end]` ends with three laps of. It's over
// `longest` if there's no such loop.
pub spec fn shortest_triple(lines: [Text], end: Int, least: Int, longest: Int) -> Int {
  claim result >= least
  claim result > longest or is_periodic(lines, end - 3 * result, end, result)
  claim every period in least..result { not is_periodic(lines, end - 3 * period, end, period) }
  decreases max(longest + 1 - least, 0)

  if least > longest or is_periodic(lines, end - 3 * least, end, least) { return least }
  shortest_triple(lines, end, least + 1, longest)
}

// Whether `size` lines in a row, among `lines[first..end]`, go round one loop.
pub spec fn has_loop_of(lines: [Text], first: Int, end: Int, size: Int, longest: Int) -> Bool {
  any stop in first + size..=end {
    any period in 1..=longest { is_periodic(lines, stop - size, stop, period) }
  }
}

// Output that ends with three laps at every line, for long enough, has a single loop of any size.
//
// The proof walks back from `end` a lap at a time, and has got to `at`. Each step either finds more
// of the same loop, or a longer loop, and that can only happen `longest` times.
pub proof fn triples_settle(lines: [Text], first: Int, at: Int, end: Int, size: Int, longest: Int) {
  spec period = shortest_triple(lines, at, 1, longest)

  require every stop in first..=end { shortest_triple(lines, stop, 1, longest) <= longest }
  require first <= at <= end, is_periodic(lines, at - 3 * period, end, period), size >= 0
  require end - first >= (longest - period + 1) * size

  claim has_loop_of(lines, first, end, size, longest)

  decreases at

  back = at - period
  if end - back >= size {
    prove is_periodic(lines, end - size, end, period)
  } else {
    earlier = shortest_triple(lines, back, 1, longest)
    if earlier < period {
      shorter_triple_recurs(lines, at, period, earlier)
    } else if earlier == period {
      triples_settle(lines, first, back, end, size, longest)
    } else {
      triples_settle(lines, first, back, back, size, longest)
    }
  }
}

// If the second of three laps ends with three laps of a shorter loop, so does the third.
proof fn shorter_triple_recurs(lines: [Text], end: Int, period: Int, shorter: Int) {
  require is_periodic(lines, end - 3 * period, end, period), shorter < period
  require is_periodic(lines, end - period - 3 * shorter, end - period, shorter)

  // If they're too long to recur themselves, the difference of the two periods is a period too.
  spec unit = if 3 * shorter <= 2 * period { shorter } else { period - shorter }
  claim is_periodic(lines, end - 3 * unit, end, unit)

  // That's because a line equals the one a long lap back, and that equals the one a short lap on.
  prove if 3 * shorter > 2 * period {
    every at in end - period - 2 * unit..end - period {
      lines[at] == lines[at - period] and lines[at - period] == lines[at - period + shorter]
    }
  }
}
