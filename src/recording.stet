// What a recording holds, and how it's laid out in a file: a signature, a frame with the Header,
// and then a frame for each Event. Events are only ever added, so any part of it is a recording
// too.
import bytes { Bytes }
import ./frames { bodies_in, body_of, complete_bodies, cut_file, is_frame }

const signature = "rewind 1\n"

pub const max_millis = 1 << 47  // over 4,000 years

// Milliseconds since the recording began.
pub type Millis = Int where 0 <= it <= max_millis

// A player has to hold a whole window in memory, so a file mustn't be able to ask for any size.
pub const max_side = 2000

pub type Side = Int where 1 <= it <= max_side
pub data Window { columns: Side, rows: Side }

pub data Header { started: Moment, window: Window }

// There's no case for keys. They're never saved, so a hidden one can't be.
pub type Change =
  | output(List<u8>)
  | resize(Window)
  | end(exit_code: u8)
  | new_session(Header)  // The recording is carried on, and nothing of the old screen is left.

pub data Event { time: Millis, change: Change }

Header is Bytes { is_saved = true }
Event is Bytes { is_saved = true }

pub type Recording {
  pub readonly header: Header,
  pub readonly events: Frozen<List<Event>>,
  pub readonly unread_bytes: Size,  // what the file has after its last complete event
}
  claim is_in_order(@events)

pub spec fn is_in_order(events: [Event]) -> Bool {
  every j in 0..events.size {
    every i in 0..j { events[i].time <= events[j].time }
  }
}

pub table Unreadable | message: LogLine {
  other_format       | "isn't a recording"
  no_header          | "was cut off or damaged before the session began"
}

// Returns the bytes that a file begins with.
pub fn Header.encode(self) -> List<u8> {
  claim result.starts_with(signature) and holds_header(result[signature.size..], self)

  concat([signature, frames.wrap(bytes.encode(self))])
}

// Returns the bytes to add to a file.
pub fn Event.encode(self) -> List<u8> {
  claim holds_event(result, self)

  frames.wrap(bytes.encode(self))
}

spec fn holds_header(frame: [u8], header: Header) -> Bool {
  is_frame(frame) and bytes.spells(body_of(frame), header)
}

spec fn holds_event(frame: [u8], event: Event) -> Bool {
  is_frame(frame) and bytes.spells(body_of(frame), event)
}

// Reads a file up to its last complete event. One that's damaged or out of order ends it too, since
// every later screen depends on it.
pub fn Recording.decode(file: [u8]) -> Recording {
  claim never panics

  spec whole = bodies_in(file.strip_prefix(signature) else [])
  claim succeeds == (whole.size > 0 and bytes.try_decode<Header>(whole[0]) is not none)
  claim if succeeds { bytes.try_decode<Header>(whole[0]) == result.header }

  // Whatever is in the file, each event is all of one whole frame, and none is skipped.
  claim if succeeds {
    result.events.size < whole.size
      and every i, event in result.events { bytes.try_decode<Event>(whole[i + 1]) == event }
  }

  // The unread bytes are just those after the last event's frame.
  claim if succeeds {
    file.size - result.unread_bytes
      == signature.size + whole[..result.events.size + 1].sum(body => body.size + frames.overhead)
  }

  // It only stops early at a frame that isn't an event, or that goes back in time.
  claim if succeeds and whole.get(result.events.size + 1) is some(body) {
    if bytes.try_decode<Event>(body) is some(next) { next.time < result.length() }
  }

  framed = file.strip_prefix(signature) else {
    fail if signature.bytes.starts_with(file) { Unreadable.no_header } else { :other_format }
  }

  bodies = frames.split(framed)
  first = bodies.first() else fail Unreadable.no_header
  header = bytes.try_decode<Header>(first) else fail Unreadable.no_header

  var events = List<Event>(), unread_bytes = framed.size - first.size - frames.overhead
  for at, body in bodies[1..] {
    invariant events.size == at
    invariant unread_bytes >= bodies[at + 1..].sum(each => each.size + frames.overhead)

    event = bytes.try_decode<Event>(body) else break
    if events.last() is some(previous) and event.time < previous.time { break }
    events.push(event)
    unread_bytes -= body.size + frames.overhead
  }

  Recording { header, events: Frozen.of(events), unread_bytes }
}

// Say that a header and some events were encoded, as `start` and `added`. Wherever their file is
// cut after the header, it reads as just the events that were written in full, in order.
pub proof fn a_cut_loses_only_the_torn_event(
  header: Header,
  events: List<Event>,
  start: [u8],
  added: [[u8]],
  size: Size,
  file: [u8],
) {
  require holds_header(start, header) and is_in_order(events) and added.size == events.size
  require every i in 0..events.size { holds_event(added[i], events[i]) }
  require file == signature.bytes + start + cut_file(added, size)

  claim Recording.decode(file).header == header
  claim Recording.decode(file).events == events[..complete_bodies(added, size).size]

  frames.a_cut_loses_only_the_torn_frame([start] + added, start.size + size)
  prove ([start] + added)[1..] == added
  prove file[signature.size..] == cut_file([start] + added, start.size + size)
  whole = bodies_in(file[signature.size..])
  count = complete_bodies(added, size).size
  prove whole.size == count + 1 and bytes.spells(whole[0], header)
  prove every i in 0..count { bytes.spells(whole[i + 1], events[i]) }
  prove bytes.try_decode<Header>(whole[0]) == header
  prove every i in 0..count { bytes.try_decode<Event>(whole[i + 1]) == events[i] }
  prove Recording.decode(file).events.size == count
}

// Returns none if the recording was cut off before its command ended.
pub fn Recording.exit_code(self) -> u8? {
  if @events.last()?.change is some(:end(code)) { code } else { none }
}

// The time of the last event.
pub fn Recording.length(self) -> Millis { @events.last()?.time else 0 }

// When a session began, into the recording and by its own machine's clock. The two needn't agree
// with those of an earlier session, since the date may have been set back.
pub data Start { time: Millis, time_of_day: Moment }

pub fn Recording.session_starts(self) -> List<Start> {
  var starts: List<Start> = [Start { time: 0, time_of_day: @header.started }]
  for event in @events {
    if event.change is :new_session(header) {
      starts.push(Start { time: event.time, time_of_day: header.started })
    }
  }

  starts
}
