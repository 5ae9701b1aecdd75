// What the viewer sees, and what their keys do. It uses no ports.
import extra/tui { Frame, Key, Mods, Style }
import ./offset { Offset }
import ./player { Control, Player }
import ./status
import ./viewport { Origin, Viewport }

const bar_style = Style { reverse: true }

const help: List<Text> = [
  "space       pause, or play",
  ", .         step back or forward by one change",
  "← →         skip 5 seconds",
  "↓ ↑         skip a minute",
  "- +         slower or faster",
  "g           go to a time",
  "0 to 9      go to 0% to 90%",
  "Home End    go to the start or the end",
  "h j k l     move around a cropped screen",
  "f           follow the cursor again",
  "s           hide or show the status line",
  "q           quit",
]

type Mode = watching | reading_help | typing_time(typed: Text) | told_time_is_invalid(typed: Text)

// How many columns h and l move by.
const sideways_step = 8

pub type Viewer {
  pub player: Player,
  pub readonly has_quit: Bool = false,
  mode: Mode = :watching,
  columns: Size = 80,
  rows: Size = 24,
  shows_status: Bool = true,
  chosen_origin: Origin? = none,  // none while the view follows the cursor
}

pub fn Viewer.new(take player: Player) -> Viewer { Viewer { player } }

// Sets the size of the viewer's own terminal.
pub fn Viewer.resize(edit self, columns: Size, rows: Size) {
  @columns = columns
  @rows = rows
}

pub fn Viewer.press(edit self, key: Key, mods: Mods) {
  if (key, mods) is (:char('c'), :ctrl) { @has_quit = true }
  if mods != :plain { return }

  match @mode {
    :watching => @press_while_watching(key)
    :reading_help => {
      @mode = :watching
      if key != :char('?') { @press_while_watching(key) }
    }
    :typing_time(typed) | :told_time_is_invalid(typed) => @press_while_typing(key, typed)
  }
}

// Only the prompt for a time takes a paste. What's copied often has a space or a line break too.
pub fn Viewer.paste(edit self, text: Str) {
  if @mode is :typing_time(typed) | :told_time_is_invalid(typed) {
    @mode = :typing_time(typed + text.trim())
  }
}

fn Viewer.press_while_watching(edit self, key: Key) {
  match key {
    :char('q') => @has_quit = true
    :char('?') => @mode = :reading_help
    :char('g') => @mode = :typing_time("")
    :char('s') => @shows_status = not @shows_status
    :char('h') => @move_view(-sideways_step, 0)
    :char('l') => @move_view(sideways_step, 0)
    :char('k') => @move_view(0, -1)
    :char('j') => @move_view(0, 1)
    :char('f') => @chosen_origin = none
    else => if control_for(key) is some(control) { @player.control(control) }
  }
}

fn Viewer.press_while_typing(edit self, key: Key, take typed: Text) {
  match key {
    :escape => @mode = :watching
    :enter if typed.is_empty() => @mode = :watching
    :enter => if Offset.read(typed) is some(offset) {
      @player.control(:go_to(offset.millis))
      @mode = :watching
    } else {
      @mode = :told_time_is_invalid(typed)
    }
    :backspace => {
      _ = typed.pop()
      @mode = :typing_time(typed)
    }
    :char(char) => @mode = :typing_time("{typed}{char}")
    else => {}
  }
}

fn control_for(key: Key) -> Control? {
  match key {
    :char(' ') => :toggle_pause
    :char('.') => :step_forward
    :char(',') => :step_back
    :char('+' | '=') => :faster
    :char('-') => :slower
    :right => :skip(5s)
    :left => :skip(-5s)
    :up => :skip(1m)
    :down => :skip(-1m)
    :home => :go_to_tenths(0)
    :end => :go_to_tenths(10)
    :char(digit) => :go_to_tenths(try digit.to_digit(10))
    else => none
  }
}

fn Viewer.recorded_screen(self) -> Frame { @player.seeker.screen().frame(0) }

fn Viewer.viewport(self) -> Viewport {
  Viewport { columns: @columns, rows: max(@rows - Int(@shows_status), 0) }
}

fn Viewer.origin(self, recorded: Frame) -> Origin {
  chosen = @chosen_origin else return @viewport().following(recorded)
  @viewport().nearest(recorded, chosen)
}

fn Viewer.move_view(edit self, columns: Int, rows: Int) {
  from = @origin(@recorded_screen())
  @chosen_origin = Origin { column: from.column + columns, row: from.row + rows }
}

// Draws the viewer's whole terminal.
pub fn Viewer.frame(self) -> Frame {
  var frame = Frame.new((@columns, @rows))
  recorded = @recorded_screen()
  @viewport().draw(edit frame, recorded, @origin(recorded))
  if @shows_status {
    is_cropped = @viewport().crops(recorded)
    frame.put(0, @rows - 1, status.line(@player, is_cropped, @columns), bar_style)
  }

  match @mode {
    :watching => {}
    :reading_help => draw_help(edit frame)
    :typing_time(typed) => draw_prompt(edit frame, "Go to (such as 90 or 1:30): {typed}")
    :told_time_is_invalid(typed) => draw_prompt(edit frame, "Not a time. Try 90 or 1:30: {typed}")
  }

  frame
}

// It goes in the bottom right corner, above the status line.
fn draw_help(edit frame: Frame) {
  width = help.map(line => tui.display_width(line)).max() else panic("there is help")
  left = max(frame.columns - width - 2, 0)
  top = frame.rows - 1 - help.size
  for index, line in help {
    frame.put(left, top + index, " {line.pad_end(width)} ", bar_style)
  }

  frame.cursor = none
}

fn draw_prompt(edit frame: Frame, prompt: Str) {
  frame.put(0, frame.rows - 1, " {prompt}".pad_end(frame.columns), bar_style)
  frame.cursor = (1 + tui.display_width(prompt), frame.rows - 1)
}
