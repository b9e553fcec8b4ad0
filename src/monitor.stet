// Takes a bot's output from raw bytes to a verdict.
import ./journal { Observation }
import ./lines { lines_in }
import ./reading { Reader }
import ./verdicts { Rules, Verdict }
import ./watch { Watch }

pub type Monitor { splitter: lines.Splitter, reader: Reader, gap_size: Int = 0, watch: Watch }
  // The log has the output's lines, with their real numbers, and omits none.
  claim @watch.log().map(seen => seen.line.as_spec()).is_prefix_of(lines_in(@splitter.output))
  claim every at, seen in @watch.log() {
    seen == @reader.read(seen.line, seen.time, gap_has_room(@watch.log()[..at], @watch.rules))
  }
  claim @gap_size == journal.gap_size(@watch.log())
  claim journal.limits_gaps(@watch.log(), @watch.rules.state_gap)
  // It hasn't gone past a line that called for a verdict.
  claim every size in 0..@watch.log().size {
    not verdicts.is_due(@watch.log()[..size], @watch.rules)
  }

spec fn gap_has_room(log: [Observation], rules: Rules) -> Bool {
  journal.gap_size(log) < rules.state_gap
}

pub spec fn Monitor.rules(self) -> Rules { @watch.rules }

// All that it has been fed.
pub spec fn Monitor.output(self) -> [u8] { @splitter.output }

// The lines of that output, as far as the first verdict.
pub spec fn Monitor.log(self) -> [Observation] { @watch.log() }

// Whether it has judged every line of the output, and none called for a verdict.
pub spec fn Monitor.is_all_clear(self) -> Bool {
  @log().size == lines_in(@output()).size and not verdicts.is_due(@log(), @rules())
}

pub fn Monitor.new(rules: Rules, take reader: Reader) -> Monitor {
  claim result.rules() == rules and result.output().size == 0 and result.is_all_clear()

  Monitor { splitter: lines.Splitter.new(), reader, watch: Watch.new(rules) }
}

// Takes the next chunk of output, which arrived at `now`.
pub fn Monitor.feed(edit self, chunk: [u8], now: MonotonicTime) -> Verdict? {
  proved require @is_all_clear()
  spec earlier = (old self).log()
  claim @output() == (old self).output() + chunk
  claim @rules() == (old self).rules() and @reader == old @reader
  claim earlier.is_prefix_of(@log()) and every seen in @log()[earlier.size..] { seen.time == now }

  // Every verdict is true, and none that's due is missed.
  claim if result is some(verdict) {
    verdicts.is_true(verdict, @log(), @rules())
  } else {
    @is_all_clear()
  }

  // Silence alone is never reported as a loop, however long it has lasted.
  claim if chunk.is_empty() { result is none }

  // Nor are blank lines and colors, wherever the chunks end. They use up none of the allowance.
  claim every start in 0..=(old self).output().size {
    if lines.is_between_lines(@output()[..start]) and lines.is_silence(@output()[start..]) {
      result is none and @log() == earlier
    }
  }

  spec heard = @output()
  prove every start in 0..=heard.size {
    if lines.is_between_lines((heard + chunk)[..start])
        and lines.is_silence((heard + chunk)[start..]) {
      lines_in(heard + chunk) == lines_in(heard)
    }
  } by {
    lines.silent_chunk_has_no_lines(heard, chunk, start)
  }

  completed = @splitter.feed(chunk)
  for at, line in take completed {
    invariant @watch.rules == old @watch.rules and @watch.log().size == earlier.size + at
    invariant earlier.is_prefix_of(@watch.log())
    invariant every seen in @watch.log()[earlier.size..] { seen.time == now }
    invariant @watch.log().map(seen => seen.line.as_spec()).is_prefix_of(lines_in(@splitter.output))
    invariant every index, seen in @watch.log() {
      seen == @reader.read(seen.line, seen.time, gap_has_room(@watch.log()[..index], @watch.rules))
    }

    invariant @gap_size == journal.gap_size(@watch.log())
    invariant journal.limits_gaps(@watch.log(), @watch.rules.state_gap)
    invariant every size in 0..=@watch.log().size {
      not verdicts.is_due(@watch.log()[..size], @watch.rules)
    }

    seen = @reader.read(line, now, gap_has_room: @gap_size < @watch.rules.state_gap)
    match seen.role {
      :values(_) => @gap_size = 0
      :whole(_) | :in_gap => @gap_size += 1
      :ignored => {}
    }

    if @watch.observe(seen) is some(verdict) { return verdict }
  }

  none
}
