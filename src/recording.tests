import ./samples { end, file_of, header, output, recording_of, resize }

fn session() -> List<Event> {
  [output(0, "$ "), resize(900, 30, 5), output(900, "exit\r\n"), end(1000, 3)]
}

test "a whole recording reads back" {
  recording = recording_of(session())
  expect recording == Recording { header: header(), events: Frozen.of(session()), unread_bytes: 0 }
  expect recording.exit_code() == 3 and recording.length() == 1000
}

test "any events read back" (events: List<Event>) {
  in_order = events.sorted_by(event => event.time)
  expect recording_of(in_order).events.value == in_order
}

test "a file that's cut at any byte has exactly the events that were complete" {
  events = session()
  file = file_of(events)
  for size in 0..file.size {
    if size < file_of([]).size {
      expect Recording.decode(file[..size]) fails Unreadable.no_header
      continue
    }

    var complete = 0
    while file_of(events[..complete + 1]).size <= size { complete += 1 }

    recording = Recording.decode(file[..size])
    expect recording.events.value == events[..complete]
    expect recording.unread_bytes == size - file_of(events[..complete]).size
    expect recording.exit_code() is none
  }
}

test "an event that goes back in time ends the recording" {
  expect recording_of([output(5, "a"), output(4, "b"), output(6, "c")]).events.value
    == [output(5, "a")]
}

test "a frame that isn't an event ends the recording" {
  file = file_of([output(5, "a")]) + frames.wrap("junk") + output(6, "b").encode()
  expect Recording.decode(file).events.value == [output(5, "a")]
}

test "a window that's too large to hold isn't read" {
  var body = bytes.encode(resize(0, 20, max_side))
  at = body.find_bytes(bytes.encode(max_side)) else panic("the rows are in the event")
  too_many = bytes.encode(max_side + 1)
  body[at..at + too_many.size].copy_from(too_many)
  expect Recording.decode(file_of([]) + frames.wrap(body)).events.is_empty()
}

test "a file that isn't a recording is refused" {
  expect Recording.decode("#!/bin/sh\n") fails Unreadable.other_format
}

test "a file whose first frame isn't a header is refused" {
  file = concat([signature, frames.wrap("junk"), output(0, "a").encode()])
  expect Recording.decode(file) fails Unreadable.no_header
}
