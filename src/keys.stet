// What the viewer's keys mean. That never depends on the recording, so it takes no time to find
// out.
import extra/tui { Key, Mods }
import ./offset { Offset }
import ./player { Control }
import ./search { Query }

// How many columns h and l move by.
const sideways_step = 8

pub type Mode =
  | watching
  | reading_help
  | typing_time(typed: Text)
  | told_time_is_invalid(typed: Text)
  | typing_search(typed: Text)

pub type Command =
  | control(Control)
  | search(Query)
  | next_match
  | previous_match
  | move_view(columns: Int, rows: Int)
  | follow_cursor
  | toggle_status
  | suspend
  | quit

// Returns what the key asks for, if that's more than a change of mode.
pub fn Mode.press(edit self, key: Key, mods: Mods) -> Command? {
  if (key, mods) is (:char('c'), :ctrl) { return :quit }  // if a terminal sends it as a sequence
  if (key, mods) is (:char('z'), :ctrl) { return :suspend }
  if mods != :plain { return none }

  match self {
    :watching => @press_while_watching(key)
    :reading_help => {
      self = :watching
      if key == :char('?') { none } else { @press_while_watching(key) }
    }
    :typing_time(typed) | :told_time_is_invalid(typed) | :typing_search(typed) =>
      @press_while_typing(key, typed)
  }
}

// Only a prompt takes a paste. What's copied often has a space or a line break too.
pub fn Mode.paste(edit self, text: Str) {
  if self is :typing_time(typed) | :told_time_is_invalid(typed) | :typing_search(typed) {
    @set_typed(typed + text.trim())
  }
}

fn Mode.set_typed(edit self, take typed: Text) {
  self = if self is :typing_search(_) { :typing_search(typed) } else { :typing_time(typed) }
}

fn Mode.press_while_watching(edit self, key: Key) -> Command? {
  if key == :char('?') { self = :reading_help }
  if key == :char('g') { self = :typing_time("") }
  if key == :char('/') { self = :typing_search("") }

  match key {
    :char('q') => :quit
    :char('n') => :next_match
    :char('N') => :previous_match
    :char('s') => :toggle_status
    :char('h') => :move_view(-sideways_step, 0)
    :char('l') => :move_view(sideways_step, 0)
    :char('k') => :move_view(0, -1)
    :char('j') => :move_view(0, 1)
    :char('f') => :follow_cursor
    else => :control(try control_for(key))
  }
}

fn Mode.press_while_typing(edit self, key: Key, take typed: Text) -> Command? {
  match key {
    :escape => self = :watching
    :enter if typed.is_empty() => self = :watching
    :enter if self is :typing_search(_) => {
      self = :watching
      return :search(typed)
    }
    :enter => if Offset.read(typed) is some(offset) {
      self = :watching
      return :control(:go_to(offset.millis))
    } else {
      self = :told_time_is_invalid(typed)
    }
    :backspace => {
      _ = typed.pop()
      @set_typed(typed)
    }
    :char(char) => @set_typed("{typed}{char}")
    else => {}
  }

  none
}

fn control_for(key: Key) -> Control? {
  match key {
    :char(' ') => :toggle_pause
    :char('.') => :step_forward
    :char(',') => :step_back
    :char('+' | '=') => :faster
    :char('-') => :slower
    :right => :skip(5s)
    :left => :skip(-5s)
    :up => :skip(1m)
    :down => :skip(-1m)
    :home => :go_to_tenths(0)
    :end => :go_to_tenths(10)
    :char(digit) => :go_to_tenths(try digit.to_digit(10))
    else => none
  }
}
