import sim
import system { FakeDisk }
import ./recording { Recording }
import ./samples { end, file_of, output, resize }

with Fs, Disk, FileInfo, FileControl = FakeDisk.new(), Process = unix.FakeProcess {}

const window = Window { columns: 80, rows: 24 }

fn saved_events() -> List<Event> { Recording.decode(io.read("session")).events }

test "each event is in the file, with its time, as soon as it's added" {
  sim.set_max_delay(0ms)  // Otherwise reading the file back takes 2 ms of the test's time.
  created = create("session", window)
  var journal = Journal(created)
  journal.add_output("$ ")
  expect saved_events() == [output(0, "$ ")]

  _ = tasks.sleep(90s)
  journal.add_resize(Window { columns: 100, rows: 30 })
  journal.add_output("\x1b[8mhunter2")
  journal.finish(3)
  expect saved_events()[1..]
    == [resize(90_000, 100, 30), output(90_000, "\x1b[8m       "), end(90_000, 3)]
}

test "the time that a laptop slept is counted" {
  sim.set_max_delay(0ms)
  created = create("session", window)
  var journal = Journal(created)
  Process.time_asleep += 8h
  journal.add_output("good morning")
  expect saved_events() == [output(8 * 3_600_000, "good morning")]
}

test "an existing file is left alone" {
  io.save("session", "precious")
  expect create("session", window) fails io.Error { reason: :exists, .. }
  expect io.read_text("session") == "precious"
}

test "a power cut keeps what was added over a second before it" {
  sim.set_max_delay(0ms)
  created = create("session", window)
  var journal = Journal(created)
  journal.add_output("kept")
  tasks.limit_waits(1100ms, () => keep_synced(created.file))
  journal.add_output("maybe lost")
  Disk.restart(each(0..9))
  expect saved_events().first() == output(0, "kept")
}

test "nothing is added after a write has failed" {
  sim.set_max_delay(0ms)
  created = create("session", window)
  var journal = Journal(created)
  journal.add_output("one")
  Disk.write_at.answer_next(:failed(:full))
  journal.add_output("two")
  journal.add_output("three")
  journal.finish(0)
  expect journal.failure?.reason == :full
  expect saved_events() == [output(0, "one")]
}

test "whatever the disk does, the file has the first events with no gap, or all if none failed" {
  created = create("session", window)
  var journal = Journal(created)
  simulate(() => {
    for word in ["one", "two", "three"] { journal.add_output(word) }
    journal.finish(0)
  })

  Disk.restart(Sim.below(9))
  changes = saved_events().map(event => event.change)
  added = [output(0, "one"), output(0, "two"), output(0, "three"), end(0, 0)].map(it => it.change)
  expect added.starts_with(changes)
  if journal.failure is none { expect changes == added }
}

test "a sync that fails in the background is reported by the next event" {
  created = create("session", window)
  var journal = Journal(created)
  journal.add_output("one")
  Disk.failing_syncs = 1
  tasks.limit_waits(1100ms, () => keep_synced(created.file))
  journal.add_output("two")
  expect journal.failure is not none
}

test "no file is left if its header can't be saved" {
  Disk.write_at.answer_next(:failed(:full))
  expect create("session", window) fails io.Error { reason: :full, .. }
  expect not io.exists("session")
}

fn add_session() -> io.Error? {
  opened = create_or_reopen("session", window)
  var journal = Journal(opened)
  journal.carry_on(opened.old_size else panic("there was a recording"), window)
  journal.add_output("two")
  journal.finish(0)
  journal.failure
}

fn old_events() -> List<Event> { [output(0, "one"), resize(5, 9, 9), end(9, 1)] }

test "a file that's cut at any byte keeps its complete events, and gets the new ones" {
  file = file_of(old_events())
  for size in file_of([]).size..=file.size {
    io.save("session", file[..size])
    complete = saved_events()
    expect add_session() is none
    expect saved_events().starts_with(complete)
    expect saved_events()[complete.size..].map(event => event.change)
      is [:new_session(_), :output(_), :end(0)]
  }
}

test "whatever the disk does, carrying on loses no old event, and no new one without a word" {
  io.save("session", file_of(old_events()) + output(10, "torn").encode()[..each(0, 12)])
  var is_saved = false
  simulate(() => {
    is_saved = (add_session() is none) catch _ { false }
  })

  Disk.restart(Sim.below(9))
  expect saved_events().starts_with(old_events())
  if is_saved { expect saved_events().size == old_events().size + 3 }
}
