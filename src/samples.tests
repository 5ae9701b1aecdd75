// Helpers that build recordings for the tests.
import ./recording { Event, Header, Millis, Recording, Side, Window }

// The session began on 2027-01-06 at 14:00 UTC, in a window of 20 columns and 4 rows.
pub fn header() -> Header {
  Header { started: Moment.from_seconds(1_799_244_000), window: Window { columns: 20, rows: 4 } }
}

pub fn output(time: Millis, text: Str) -> Event { Event { time, change: :output(text.bytes) } }

// Here \n stands for a carriage return and a line feed.
pub fn print(time: Millis, text: Str) -> Event { output(time, text.replace("\n", "\r\n")) }

pub fn resize(time: Millis, columns: Side, rows: Side) -> Event {
  Event { time, change: :resize(Window { columns, rows }) }
}

pub fn end(time: Millis, exit_code: u8) -> Event { Event { time, change: :end(exit_code) } }

// The date wasn't changed during the break.
pub fn new_session(time: Millis, columns: Side, rows: Side) -> Event {
  started = header().started + Duration.from_ms(time)
  Event { time, change: :new_session(Header { started, window: Window { columns, rows } }) }
}

pub fn file_of(events: [Event]) -> List<u8> { file_in_window(20, 4, events) }

pub fn file_in_window(columns: Side, rows: Side, events: [Event]) -> List<u8> {
  first = Header { ..header(), window: Window { columns, rows } }
  first.encode() + events.flat_map(event => event.encode())
}

pub fn recording_of(events: [Event]) -> Recording { Recording.decode(file_of(events)) }
