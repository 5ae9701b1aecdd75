import ./samples { output }

// Events at 1 s, twice at 1.5 s, and then after ten minutes of silence.
fn timeline() -> Timeline {
  times: List<Millis> = [1000, 1500, 1500, 601_500, 601_600]
  Timeline(times.map(time => output(time, "x")), max_silence: 2000)
}

expect timeline().playback_length() == 3600

fn clock_at(playback: Int) -> Millis { timeline().original_time(playback) }

test clock_at {
  -5   => 0
  1500 => 1500
  3499 => 3499
  3500 => 601_500
  3550 => 601_550
  9999 => 601_600
}

fn playback_at(moment: Millis) -> Millis { timeline().playback_time(moment) }

test playback_at {
  1200    => 1200
  3000    => 3000
  300_000 => 3500
  601_550 => 3550
  700_000 => 3600
}

fn neighbors(moment: Millis) -> (Millis, Millis?) {
  (timeline().previous_change(moment), timeline().next_change(moment))
}

test neighbors {
  0       => (0, 1000)
  1000    => (0, 1500)
  1500    => (1000, 601_500)
  300_000 => (1000, 601_500)
  601_600 => (601_500, none)
}

test "each event is due after the shortened silences before it" (silences: List<u16>, limit: u8) {
  max_silence = Int(limit) + 1
  times = List.filled_by(silences.size, i => silences[..i + 1].sum(silence => Int(silence)))
  shortened = Timeline(times.map(time => output(time, "x")), max_silence)
  for index, time in times {
    due = silences[..index + 1].sum(silence => min(Int(silence), max_silence))
    expect shortened.playback_time(time) == due and shortened.original_time(due) == time
  }
}
