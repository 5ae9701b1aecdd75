// Writes a recording as the session happens. This is the only module that writes to its file.
import io
import system
import tasks
import unix
import ./concealed { tracker_after, unconcealed, without_blanks }
import ./recording { Change, Event, Header, Millis, Window }

// A killed recorder loses nothing, and a power cut loses about this much.
const sync_interval = 1s

pub type Journal {
  file: read io.File,
  started: Duration,
  filter: concealed.Filter,
  pub readonly failure: io.Error? = none,  // why the recording stopped early
}
  // The filter follows the output from its start, and nothing else can move it.
  claim every method except [add_output] { @filter == old @filter }

// A file that has its header.
pub type Created {
  pub readonly file: io.File,
  started: Duration,  // the header's time of day, by `since_boot`
}

// Creates a file that only this user can read, and fails if the name is taken.
pub fn create(path: Path, window: Window) -> Created {
  system.private_file_modes()
  file = io.create_new(path, replacing: none)
  header = Header { started: Clock.now(), window }
  started = since_boot()
  {
    file.add(header.encode())
    file.sync()
    io.sync_parent(path)
  } catch e {
    io.remove(path)
    fail e
  }

  Created { file, started }
}

// Event times count from the header's time of day, since a player adds the two.
pub fn Journal.new(created: Created) -> Journal {
  Journal { file: created.file, started: created.started, filter: concealed.Filter() }
}

// This clock isn't moved when the date is set, and it runs on while a laptop sleeps.
fn since_boot() -> Duration { Process.read_clock(:since_boot) / 1000 * 1us }

pub fn Journal.add_output(edit self, output: [u8]) {
  claim @filter.tracker == tracker_after(old @filter.tracker, output)

  // What's saved is this output, without what was concealed.
  claim before Event.encode(event) {
    event.change is :output(saved)
      and without_blanks(saved) == without_blanks(unconcealed(old @filter.tracker, output))
  }

  claim if @failure is none { Event.encode returned _ and io.File.add returned _ }

  @add(:output(@filter.blank_concealed(output)))
}

pub fn Journal.add_resize(edit self, window: Window) { @add(:resize(window)) }

pub fn Journal.finish(edit self, exit_code: u8) {
  @add(:end(exit_code))
  if @failure is none {
    tasks.uncanceled(forever, () => @file.sync()) catch e { @failure = e }
  }
}

// A failure stops the recording but not the session, which may be someone's work. Nothing is added
// after one, so a recording never has a gap.
fn Journal.add(edit self, take change: Change) {
  claim if old @failure is not none { io.File.add never called and @failure is not none }
  claim if @failure is none { io.File.add returned _ }

  if @failure is not none { return }

  time: Millis = (since_boot() - @started).ms()
  frame = Event { time, change }.encode()

  // The last events may be added long after a signal has canceled the session.
  tasks.uncanceled(forever, () => @file.add(frame)) catch e { @failure = e }
}

// Runs until it's canceled. It has a task of its own, so that a slow disk doesn't delay the
// session.
pub fn keep_synced(file: io.File) {
  var synced_size = 0
  while tasks.sleep(sync_interval) == :woke {
    // A failed sync makes the journal's next write fail, and that is reported.
    {
      size = file.size()
      if size != synced_size { file.sync() }
      synced_size = size
    } catch _ {}
  }
}
