import sim

// Takes `sip_bytes` at a time, after a pause.
shared type SlowReader { taken: List<u8> = [], pause: Duration, sip_bytes: Size }

SlowReader is Stdout {
  fn write(edit self, _data: [u8]) { panic("it's never buffered") }

  fn flush(self) -> Stdout.flush { :done }

  fn write_unbuffered(edit self, data: [u8], _more_ms: Int) -> Stdout.write_unbuffered {
    Sim.delay(@pause.ms())
    @taken.extend(data.first_items(@sip_bytes))
    if data.size <= @sip_bytes { :done } else { :torn(@sip_bytes) }
  }
}

table ChunkSize | bytes: Size {
  empty         | 0
  line          | 7
  most          | 65_530
  backlog       | 200_000
}

type Millis = Int where 0 <= it <= 50
type Chunks = List<(ChunkSize, Millis)> where it.size <= 8

test "the work never waits for the reader, which gets it all in order" (
  chunks: Chunks,
  pause: Millis,
) {
  sim.set_max_delay(0ms)
  with Stdout = SlowReader { pause: Duration.from_ms(pause), sip_bytes: 50_000 } {
    var printed = List<u8>()
    lost = write_during(1s, () => {
      start_buffering()
      for (size, delay) in chunks {
        chunk = List.filled_by(size.bytes, at => u8((printed.size + at) % 251))
        start = Clock.monotonic()
        write(chunk)
        expect Clock.monotonic() == start
        printed.extend(chunk)
        _ = tasks.sleep(Duration.from_ms(delay))
      }

      flush()
      failure()
    })

    expect lost is none and Stdout.taken == printed
  }
}

test "the spool is full at 32 MiB, until the reader takes some"
    with Stdout = SlowReader { pause: 1m, sip_bytes: 1 << 20 } {
  write_during(1s, () => {
    start_buffering()
    for _ in 1..32 { write(List.filled(1 << 20, u8(0))) }
    write(List.filled((1 << 20) - 1, u8(0)))
    expect not is_full()
    write(".")
    expect is_full() and not wait_for_room(Clock.monotonic() + 59s)
    expect wait_for_room(Clock.monotonic() + 2s) and not is_full()
  })
}

test "only a wait for a full spool is a holdup, and it's over once nothing refills the spool"
    with Stdout = SlowReader { pause: 1m, sip_bytes: 1 << 20 } {
  start = Clock.monotonic()
  write_during(1s, () => {
    write("paced")
    start_buffering()
    write("buffered")
    expect not wait_for_catch_up() and wait_for_room(start + 1h) and not had_holdup_since(start)

    for _ in 0..32 { write(List.filled(1 << 20, u8(0))) }
    expect wait_for_room(start + 1h)
    _ = tasks.sleep(400ms)
    expect had_holdup_just_now()
    _ = tasks.sleep(200ms)
    expect not had_holdup_just_now() and had_holdup_since(start)
  })
}
