import ./samples { end, output, recording_of }

// It prints a at 1 s, b at 2 s, and c after an hour's silence, which is shortened to 2 s.
fn player() -> Player {
  events = [output(1000, "a"), output(2000, "b"), output(3_602_000, "c"), end(3_603_000, 0)]
  Player(recording_of(events), max_silence: 2000)
}

// The clock and the screen.
fn Player.state(self) -> (Millis, Text) { (@now, copy @seeker.screen().frame(0).text().trim_end()) }

test "the player keeps the original pace, leaps over a long silence and stops at the end" {
  var playing = player()
  playing.advance(999ms)
  expect playing.state() == (999, "") and playing.time_to_next_change() == 1ms
  playing.advance(3s)
  expect playing.state() == (3999, "ab")
  playing.advance(1ms)
  expect playing.state() == (3_602_000, "abc")
  playing.advance(1h)
  expect playing.state() == (3_603_000, "abc") and playing.time_to_next_change() is none

  playing.control(:toggle_pause)
  expect playing.state() == (0, "") and playing.is_playing()
}

test "time doesn't pass during a pause" {
  var playing = player()
  playing.control(:toggle_pause)
  playing.advance(5s)
  expect playing.now == 0 and playing.time_to_next_change() is none
  playing.control(:toggle_pause)
  playing.advance(1s)
  expect playing.state() == (1000, "a")
}

test "the speed has limits, and short steps lose no time" {
  var playing = player()
  for _ in 0..9 { playing.control(:slower) }
  expect playing.time_to_next_change() == 4s
  for _ in 0..1000 { playing.advance(1ms) }
  expect playing.now == 250

  for _ in 0..9 { playing.control(:faster) }
  playing.advance(100ms)
  expect playing.now == 1850
}

test "each speed plays as fast as its label says" {
  var playing = player()
  for _ in 0..2 { playing.control(:slower) }
  for (label, now) in [("0.25", 25), ("0.5", 50), ("1", 100), ("2", 200), ("4", 400), ("8", 800)] {
    var trial = copy playing
    trial.advance(100ms)
    expect trial.speed.label == label and trial.now == now
    playing.control(:faster)
  }

  playing.advance(100ms)
  expect playing.speed.label == "16" and playing.now == 1600
}

test "steps and skips stay at the start of a recording with no events" {
  var playing = Player(recording_of([]), max_silence: 2000)
  playing.control(each(Control.step_forward, :step_back, :skip(5s), :go_to(9), :toggle_pause))
  playing.advance(1s)
  expect playing.state() == (0, "") and playing.time_to_next_change() is none
}

fn after(controls: [Control]) -> (Millis, Text) {
  var playing = player()
  for control in controls { playing.control(control) }
  playing.state()
}

test after {
  [:step_back]                        => (0, "")
  [:step_forward, :step_forward]      => (2000, "ab")
  [:go_to(1_800_000)]                 => (1_800_000, "ab")
  [:go_to(1_800_000), :step_back]     => (1000, "a")
  [:go_to(1_800_000), :step_forward]  => (3_602_000, "abc")
  [:go_to(1_800_000), :skip(-2500ms)] => (1500, "a")
  [:go_to(9_999_999), :step_forward]  => (3_603_000, "abc")
  [:go_to_tenths(5)]                  => (2500, "ab")
  [:go_to_tenths(10), :skip(-1m)]     => (0, "")
}

type Step = use(Control) | wait(u16) | prepare

test "whatever the viewer does, the screen has just what was printed by the clock's time" (
  steps: List<Step>,
) {
  var playing = player()
  for step in steps {
    match step {
      :use(control) => playing.control(control)
      :wait(ms) => playing.advance(Duration.from_ms(ms))
      :prepare => playing.prepare()
    }

    (now, text) = playing.state()
    expect now <= 3_603_000
    expect text == "abc"[..[1000, 2000, 3_602_000].count(time => time <= now)]
  }
}
