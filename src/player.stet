// Where playback has got to, and how time and the viewer's controls move it. It uses no ports.
import ./recording { Millis, Recording, Start }
import ./seeker { Seeker }
import ./timeline { SilenceLimit, Timeline, is_event_time }

pub table Speed | quarters: Int | label: Str {
  quarter       | 1             | "0.25"
  half          | 2             | "0.5"
  normal        | 4             | "1"
  double        | 8             | "2"
  times_4       | 16            | "4"
  times_8       | 32            | "8"
  times_16      | 64            | "16"
}

pub type Tenths = Int where 0 <= it <= 10

pub type Control =
  | toggle_pause
  | faster
  | slower
  | step_forward
  | step_back
  | skip(Duration)  // in playback time, so that skipping back gets out of a silence
  | go_to_tenths(Tenths)
  | go_to(Millis)

// A copy shares the recording and the grids, so it's cheap.
pub type Player {
  pub readonly seeker: Seeker,
  pub readonly timeline: Frozen<Timeline>,
  session_starts: Frozen<List<Start>>,
  pub readonly now: Millis,  // the original time, which the clock shows
  pub readonly speed: Speed = :normal,
  pub readonly is_paused: Bool = false,
  owed: Duration = 0s,  // playback time that doesn't add up to a millisecond yet
}
  // However the viewer got here, the screen shows just the events up to the clock's time. Seeker's
  // own claims add that it shows them as playing from the start would.
  claim every i in 0..@seeker.recording.events.size {
    (i < @seeker.shown()) == (@seeker.recording.events[i].time <= @now)
  }
  claim @timeline.is_of(@seeker.recording.events) and @now <= @seeker.recording.length()
  claim every method {
    @timeline == old @timeline and @seeker.recording == old @seeker.recording
  }

pub fn Player.new(take recording: Recording, max_silence: SilenceLimit) -> Player {
  claim result.seeker.recording == old recording and result.timeline.max_silence == max_silence

  timeline = Frozen.of(Timeline(recording.events, max_silence))
  session_starts = Frozen.of(recording.session_starts())
  var seeker = Seeker(recording)
  seeker.seek(0)
  Player { seeker, timeline, session_starts, now: 0 }
}

pub fn Player.length(self) -> Millis { @seeker.recording.length() }
pub fn Player.is_at_end(self) -> Bool { @now == @length() }
pub fn Player.is_playing(self) -> Bool { not @is_paused and not @is_at_end() }

pub fn Player.time_of_day(self) -> Moment {
  start = @session_starts.last_where(each => each.time <= @now) else panic("the first is at 0")
  start.time_of_day + Duration.from_ms(@now - start.time)
}

// Where playback has got to, in playback time.
spec fn Player.position(self) -> Int { @timeline.playback_time(@now) }

// Plays on for this much real time.
pub fn Player.advance(edit self, elapsed: Duration) {
  claim if not (old self).is_playing() { @now == old @now }

  // It moves by the real time at the chosen speed, and what's left of a millisecond is carried
  // over.
  spec due = old @owed + elapsed * (old @speed).quarters / 4
  claim if (old self).is_playing() and due >= 0s {
    @position() == min((old self).position() + due.ms(), @timeline.playback_length())
      and @owed == due - Duration.from_ms(due.ms())
      and @now >= old @now
  }

  if not @is_playing() { return }

  @owed += elapsed * @speed.quarters / 4
  whole = @owed.round_down(1ms)
  @owed -= whole
  @skip(whole)
}

// How much real time is left until the screen changes, or none if it won't by itself.
pub fn Player.time_to_next_change(self) -> Duration? {
  if not @is_playing() { return none }

  next = try @timeline.next_change(@now)
  wait = Duration.from_ms(@timeline.playback_time(next) - @timeline.playback_time(@now))
  (wait - @owed) * 4 / @speed.quarters
}

pub fn Player.control(edit self, control: Control) {
  claim if control is :go_to(moment) { @now == min(moment, @length()) and @is_paused }

  // A step forward goes to the next event, if there's one, and misses none.
  spec events = old @seeker.recording.events
  claim if control is :step_forward {
    if events.any(event => event.time > old @now) {
      @now > old @now
        and is_event_time(events, @now)
        and not events.any(event => old @now < event.time < @now)
    } else {
      @now == old @now
    }
  }

  // A step back takes back the events of one moment, unless only those of the start are shown.
  claim if control is :step_back {
    @now <= old @now
      and (if events.any(event => 0 < event.time <= old @now) {
        events.any(event => @now < event.time <= old @now)
      })
      and every first in events {
        every second in events { not @now < first.time < second.time <= old @now }
      }
  }

  claim if control is :skip(distance) {
    @position() == ((old self).position() + distance.ms()).clamp(0, @timeline.playback_length())
  }

  claim if control is :go_to_tenths(tenths) {
    @position() == @timeline.playback_length() * tenths / 10
  }

  // Pausing or changing speed never loses the viewer's place. At the end, space starts again.
  claim if control is :faster | :slower { @now == old @now }
  claim if control is :toggle_pause {
    @now == if (old self).is_at_end() { 0 } else { old @now }
  }

  match control {
    :toggle_pause if @is_at_end() => {
      @move_to(0)
      @is_paused = false
    }
    :toggle_pause => @is_paused = not @is_paused
    :faster => @speed = Speed.all.get(Int(@speed) + 1) else @speed
    :slower => @speed = Speed.all.get(Int(@speed) - 1) else @speed
    :step_forward => @pause_at(@timeline.next_change(@now) else @now)
    :step_back => @pause_at(@timeline.previous_change(@now))
    :skip(distance) => @skip(distance)
    :go_to_tenths(tenths) =>
      @move_to(@timeline.original_time(@timeline.playback_length() * tenths / 10))
    // If it played on from the middle of a long silence, that moment would be gone at once.
    :go_to(moment) => @pause_at(min(moment, @length()))
  }
}

// Uses some spare time to make later jumps instant.
pub fn Player.prepare(edit self) {
  claim @now == old @now

  @seeker.add_snapshot()
}

fn Player.skip(edit self, distance: Duration) {
  @move_to(@timeline.original_time(@timeline.playback_time(@now) + distance.ms()))
}

fn Player.pause_at(edit self, moment: Millis) {
  proved require moment <= @length()

  @move_to(moment)
  @is_paused = true
}

fn Player.move_to(edit self, moment: Millis) {
  proved require moment <= @length()

  @now = moment
  @seeker.seek(moment)
}
