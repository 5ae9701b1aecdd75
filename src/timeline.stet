// Converts between a recording's original time and playback time, in which long silences are
// shortened. A silence plays at its real pace up to a limit, and then the clock leaps to its end.
import ./recording { Event, Millis, is_in_order }

pub type SilenceLimit = Millis where it > 0

// A moment at which something happened, or the start.
data Mark { original: Millis, playback: Millis }

pub type Timeline { pub readonly max_silence: SilenceLimit, marks: List<Mark> }
  claim are_paced(@marks, @max_silence)

// The wait between two events is as long as it really was, but never longer than the limit.
spec fn are_paced(marks: [Mark], max_silence: Int) -> Bool {
  marks.size > 0 and marks[0] == Mark { original: 0, playback: 0 } and every i in 1..marks.size {
    silence = marks[i].original - marks[i - 1].original
    silence > 0 and marks[i].playback - marks[i - 1].playback == min(silence, max_silence)
  }
}

// Both times only go up.
proof fn marks_rise(marks: [Mark], max_silence: SilenceLimit) {
  require are_paced(marks, max_silence)

  claim every j in 0..marks.size {
    every i in 0..j {
      marks[i].original < marks[j].original and marks[i].playback < marks[j].playback
    }
  }
}

spec fn has_mark(marks: [Mark], moment: Int) -> Bool { marks.any(mark => mark.original == moment) }

// There's a mark for each of these events, and for nothing else but the start.
pub spec fn Timeline.is_of(self, events: [Event]) -> Bool {
  every event in events { has_mark(@marks, event.time) }
    and every mark in @marks { mark.original == 0 or is_event_time(events, mark.original) }
}

pub spec fn is_event_time(events: [Event], moment: Int) -> Bool {
  events.any(event => event.time == moment)
}

pub fn Timeline.new(events: [Event], max_silence: SilenceLimit) -> Timeline {
  proved require is_in_order(events)

  claim result.max_silence == max_silence
  claim result.is_of(events)

  var last = Mark { original: 0, playback: 0 }
  var marks: List<Mark> = [last]
  for event in events {
    invariant are_paced(marks, max_silence) and last == marks[marks.size - 1]

    if event.time <= last.original { continue }
    wait = min(event.time - last.original, max_silence)
    last = Mark { original: event.time, playback: last.playback + wait }
    marks.push(last)
  }

  Timeline { max_silence, marks }
}

pub fn Timeline.playback_length(self) -> Millis { @marks[@marks.size - 1].playback }

// The whole of a silence's skipped part has the playback time of the event that ends it.
pub fn Timeline.playback_time(self, moment: Millis) -> Millis {
  // From each mark to the next, it runs at the real pace up to the limit. It stops at the last.
  claim every i in 1..@marks.size {
    last = @marks[i - 1]
    if last.original <= moment <= @marks[i].original {
      result == last.playback + min(moment - last.original, @max_silence)
    }
  }

  claim if moment >= @marks[@marks.size - 1].original { result == @playback_length() }

  // So playing on from here repeats no event that has happened, and misses none that hasn't.
  claim every each in @marks {
    if each.original <= moment { each.playback <= result } else { result <= each.playback }
  }

  proof marks_rise(@marks, @max_silence)
  mark = @marks[@index_at(moment)]
  min(mark.playback + min(moment - mark.original, @max_silence), @playback_length())
}

// What the clock shows at a playback time, or at the nearer end if that's outside the recording.
pub fn Timeline.original_time(self, playback: Int) -> Millis {
  // When an event appears, the clock shows the time at which it really happened.
  claim every mark in @marks {
    if mark.playback == playback { result == mark.original }
  }

  // The clock never shows an event's time before that event is due.
  claim every mark in @marks {
    if 0 <= playback < mark.playback { result < mark.original }
  }

  // Going to a playback time and back again neither gains nor loses any.
  claim @playback_time(result) == playback.clamp(0, @playback_length())
  claim result <= @marks[@marks.size - 1].original

  proof marks_rise(@marks, @max_silence)
  inside = playback.clamp(0, @playback_length())
  mark = @marks[@marks.partition_point(each => each.playback <= inside) - 1]
  mark.original + inside - mark.playback
}

// The time of the first event after this moment.
pub fn Timeline.next_change(self, moment: Millis) -> Millis? {
  claim if result is some(next) { next > moment and has_mark(@marks, next) }
  claim every mark in @marks {
    if mark.original > moment { result is some(next) and next <= mark.original }
  }

  @marks.get(@index_at(moment) + 1)?.original
}

// The time of the event before the last one that this moment shows, or else the start.
pub fn Timeline.previous_change(self, moment: Millis) -> Millis {
  claim result <= moment and has_mark(@marks, result)

  // Going there takes back one mark and no more, unless there's none to take back.
  claim if @marks.any(mark => 0 < mark.original <= moment) {
    @marks.any(mark => result < mark.original <= moment)
  }

  claim every first in @marks {
    every second in @marks { not result < first.original < second.original <= moment }
  }

  @marks[max(@index_at(moment) - 1, 0)].original
}

fn Timeline.index_at(self, moment: Millis) -> Size {
  claim result < @marks.size
  claim every i in 0..@marks.size { (i <= result) == (@marks[i].original <= moment) }

  @marks.partition_point(mark => mark.original <= moment) - 1
}
