// Writes a recording as the session happens. This is the only module that writes to its file.
import io
import system
import tasks
import unix
import ./concealed { tracker_after, unconcealed, without_blanks }
import ./frames
import ./recording { Change, Event, Header, Millis, Recording, Window, max_millis }

// A killed recorder loses nothing, and a power cut loses about this much.
const sync_interval = 1s

// A session that starts by then has over 2,000 years left on its clock.
const latest_start = Duration.from_ms(max_millis / 2)

pub type Journal {
  file: read io.File,
  started: Duration,
  filter: concealed.Filter,
  pub readonly failure: io.Error? = none,  // why the recording stopped early
}
  // The filter follows the output from its start, and nothing else can move it.
  claim every method except [add_output] { @filter == old @filter }

// A file that has its header. It's locked, so that no other recorder adds to it meanwhile.
pub type Opened {
  pub readonly file: io.File,
  started: Duration,                    // when the recording's clock was at 0, by `since_boot`
  pub readonly old_size: Size? = none,  // of the recording that it had, without a torn end
}

// Creates a file that only this user can read, and fails if the name is taken.
pub fn create(path: Path, window: Window) -> Opened {
  system.private_file_modes()
  file = io.create_new(path, replacing: none)

  // If the disk has no locks, `reopen` can't get one either.
  file.lock() catch _ {}

  header = Header { started: Clock.now(), window }
  started = since_boot()
  {
    file.add(header.encode())
    file.sync()
    io.sync_parent(path)
  } catch e {
    io.remove(path)
    fail e
  }

  Opened { file, started }
}

// Why a recording can't be carried on.
pub table Refusal | message: LogLine {
  in_use          | "is still being recorded"
  damaged         | "is damaged, and carrying on would lose the events after that"
  out_of_time     | "has no time left on its clock"
}

// Creates the file, or else opens the recording that's in it, and leaves its bytes as they were.
pub fn create_or_reopen(path: Path, window: Window) -> Opened {
  create(path, window) catch io.Error { reason: :exists, .. } { reopen(path, window) }
}

fn reopen(path: Path, window: Window) -> Opened {
  file = io.open_to_write(path, create: false)
  if file.stat().kind != :file { fail file.error(:not_file) }

  file.lock(wait: 0s) catch io.Error { reason: :busy, .. } { fail Refusal.in_use }

  // The lock's last holder may have removed the file, if its command couldn't start.
  if io.stat(path)?.is_same_file(file.stat()) != true { fail file.error(:changed) }

  contents = file.read_all()
  recording = Recording.decode(contents)
  old_size = contents.size - recording.unread_bytes
  if frames.has_whole_frame(contents[old_size..]) { fail Refusal.damaged }

  start = start_of_next_session(recording, Clock.now())
  if start > latest_start { fail Refusal.out_of_time }

  started = since_boot() - start
  check_for_room(file, contents.size, Event { time: start.ms(), change: session_in(window) })
  Opened { file, started, old_size }
}

// The break is as long as the date says, unless that has been set back.
fn start_of_next_session(recording: Recording, now: Moment) -> Duration {
  // A session that began in an old event's millisecond would hide that moment's screen.
  claim every event in recording.events { event.time < result.ms() }

  max(now - recording.header.started, Duration.from_ms(recording.length() + 1))
}

fn session_in(window: Window) -> Change { :new_session(Header { started: Clock.now(), window }) }

// A disk only says that it's full when it's written to, so this adds an event and takes it back.
fn check_for_room(file: io.File, size: Size, event: Event) {
  var failure: io.Error? = none
  file.add(event.encode()) catch e { failure = e }
  tasks.uncanceled(forever, () => file.resize(size))
  if failure is some(e) { fail e }
  file.sync()
}

// Event times count from the header's time of day, since a player adds the two.
pub fn Journal.new(opened: Opened) -> Journal {
  Journal { file: opened.file, started: opened.started, filter: concealed.Filter() }
}

// This clock isn't moved when the date is set, and it runs on while a laptop sleeps.
fn since_boot() -> Duration { Process.read_clock(:since_boot) / 1000 * 1us }

// Starts a session after the file's first `old_size` bytes. It couldn't be read behind a torn
// event.
pub fn Journal.carry_on(edit self, old_size: Size, window: Window) {
  tasks.uncanceled(forever, () => @file.resize(old_size)) catch e { @failure = e }
  @add(session_in(window))
}

pub fn Journal.add_output(edit self, output: [u8]) {
  claim @filter.tracker == tracker_after(old @filter.tracker, output)

  // What's saved is this output, without what was concealed.
  claim before Event.encode(event) {
    event.change is :output(saved)
      and without_blanks(saved) == without_blanks(unconcealed(old @filter.tracker, output))
  }

  claim if @failure is none { Event.encode returned _ and io.File.add returned _ }

  @add(:output(@filter.blank_concealed(output)))
}

pub fn Journal.add_resize(edit self, window: Window) { @add(:resize(window)) }

pub fn Journal.finish(edit self, exit_code: u8) {
  @add(:end(exit_code))
  if @failure is none {
    tasks.uncanceled(forever, () => @file.sync()) catch e { @failure = e }
  }
}

// A failure stops the recording but not the session, which may be someone's work. Nothing is added
// after one, so a recording never has a gap.
fn Journal.add(edit self, take change: Change) {
  claim if old @failure is not none { io.File.add never called and @failure is not none }
  claim if @failure is none { io.File.add returned _ }

  if @failure is not none { return }

  time: Millis = (since_boot() - @started).ms()
  frame = Event { time, change }.encode()

  // The last events may be added long after a signal has canceled the session.
  tasks.uncanceled(forever, () => @file.add(frame)) catch e { @failure = e }
}

// Runs until it's canceled. It has a task of its own, so that a slow disk doesn't delay the
// session.
pub fn keep_synced(file: io.File) {
  var synced_size = 0
  while tasks.sleep(sync_interval) == :woke {
    // A failed sync makes the journal's next write fail, and that is reported.
    {
      size = file.size()
      if size != synced_size { file.sync() }
      synced_size = size
    } catch _ {}
  }
}
