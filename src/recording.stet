// What a recording holds, and how it's laid out in a file: a signature, a frame with the Header,
// and then a frame for each Event. A file only ever grows, so any part of it is a recording too.
import bytes { Bytes }
import ./frames

const signature = "rewind 1\n"

pub const max_millis = 1 << 47  // over 4,000 years

// Milliseconds since the recording began.
pub type Millis = Int where 0 <= it <= max_millis

// A player has to hold a whole window in memory, so a file mustn't be able to ask for any size.
pub const max_side = 2000

pub type Side = Int where 1 <= it <= max_side
pub data Window { columns: Side, rows: Side }

pub data Header { started: Moment, window: Window }

// There's no case for keys. They're never saved, so a hidden one can't be.
pub type Change = output(List<u8>) | resize(Window) | end(exit_code: u8)
pub data Event { time: Millis, change: Change }

Header is Bytes { is_saved = true }
Event is Bytes { is_saved = true }

pub type Recording {
  pub readonly header: Header,
  pub readonly events: List<Event>,
  pub readonly unread_bytes: Size,  // what the file has after its last complete event
}
  claim is_in_order(@events)

pub spec fn is_in_order(events: [Event]) -> Bool {
  every j in 0..events.size {
    every i in 0..j { events[i].time <= events[j].time }
  }
}

pub table Unreadable | message: LogLine {
  other_format       | "isn't a recording"
  no_header          | "was cut off or damaged before the session began"
}

// Returns the bytes that a file begins with.
pub fn Header.encode(self) -> List<u8> { concat([signature, frames.wrap(bytes.encode(self))]) }

// Returns the bytes to add to a file.
pub fn Event.encode(self) -> List<u8> { frames.wrap(bytes.encode(self)) }

// Reads a file up to its last complete event. One that's damaged or out of order ends it too, since
// every later screen depends on it.
pub fn Recording.decode(file: [u8]) -> Recording {
  framed = file.strip_prefix(signature) else {
    fail if signature.bytes.starts_with(file) { Unreadable.no_header } else { :other_format }
  }

  bodies = frames.split(framed)
  first = bodies.first() else fail Unreadable.no_header
  header = bytes.try_decode<Header>(first) else fail Unreadable.no_header

  var events = List<Event>(), unread_bytes = framed.size - first.size - frames.overhead
  for body in bodies[1..] {
    event = bytes.try_decode<Event>(body) else break
    if events.last() is some(previous) and event.time < previous.time { break }
    events.push(event)
    unread_bytes -= body.size + frames.overhead
  }

  Recording { header, events, unread_bytes }
}

// Returns none if the recording was cut off before its command ended.
pub fn Recording.exit_code(self) -> u8? {
  if @events.last()?.change is some(:end(code)) { code } else { none }
}

// The time of the last event.
pub fn Recording.length(self) -> Millis { @events.last()?.time else 0 }
