// Facts about lines that repeat, for the proofs of the watch and its verdicts.
part of cycles

// The latest lap equals the first, so if one has no shorter unit, nor does the other.
pub proof fn laps_are_alike(lines: [Text], period: Int) {
  require period >= 1

  spec run = echo_count(lines, period)
  claim completes_lap(lines, period) == (is_in_loop(lines, period) and run % period == 0)

  if run >= period and run % period == 0 {
    earlier_lap_is_same(lines, period, run / period)
    prove run / period * period == run
  }
}

// A loop that's past its second lap was already under way a line ago.
pub proof fn loop_goes_on(lines: [Text], line: Text, period: Int) {
  spec run = echo_count(lines + [line], period)
  claim if is_in_loop(lines + [line], period) and run > period {
    is_in_loop(lines, period) and run == echo_count(lines, period) + 1
  }

  prove (lines + [line])[..lines.size] == lines
  if run > period >= 1 {
    end = lines.size + 1 - run
    prove (lines + [line])[end - period..end] == lines[end - period..end]
  }
}

proof fn earlier_lap_is_same(lines: [Text], period: Int, laps_ago: Int) {
  require laps_ago >= 0, echoes(lines, period, laps_ago * period)

  spec end = lines.size - laps_ago * period
  claim lines[end - period..end] == lines[lines.size - period..]

  if laps_ago > 0 {
    earlier_lap_is_same(lines, period, laps_ago - 1)
    prove lines[end - period..end] == lines[end..end + period]
  }
}

// Whether `lines[first..end]` go round a loop of `period` lines.
pub spec fn is_periodic(lines: [Text], first: Int, end: Int, period: Int) -> Bool {
  period >= 1
    and 0 <= first <= end <= lines.size
    and every at in first + period..end { lines[at] == lines[at - period] }
}

// If the lap that begins at `lap` is made of a shorter unit, so is the whole loop.
pub proof fn unit_of_a_lap_spreads(
  lines: [Text],
  first: Int,
  end: Int,
  period: Int,
  lap: Int,
  unit: Int,
) {
  require is_periodic(lines, first, end, period), first <= lap <= end - period
  require is_periodic(lines, lap, lap + period, unit), unit < period, period % unit == 0
  claim is_periodic(lines, first, end, unit)
  decreases end - first

  // The line at either end has a twin one lap further in, which is whole units from the line that
  // it has to equal.
  units = period / unit - 1
  prove units * unit == period - unit
  if end > lap + period {
    unit_of_a_lap_spreads(lines, first, end - 1, period, lap, unit)
    whole_laps_apart(lines, first, end - 1, unit, end - 1 - period, units)
  } else if first < lap {
    unit_of_a_lap_spreads(lines, first + 1, end, period, lap, unit)
    whole_laps_apart(lines, first + 1, end, unit, first + unit, units)
  }
}

proof fn whole_laps_apart(lines: [Text], first: Int, end: Int, period: Int, at: Int, laps: Int) {
  require is_periodic(lines, first, end, period), laps >= 0, first <= at, at + laps * period < end
  claim lines[at + laps * period] == lines[at]

  if laps > 0 { whole_laps_apart(lines, first, end, period, at, laps - 1) }
}
