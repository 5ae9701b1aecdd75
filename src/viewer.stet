// What the viewer sees, and what their keys do. It uses no ports.
import extra/tui { Frame, Key, Mods, Style }
import ./player { Control, Player }
import ./status

const bar_style = Style { reverse: true }

pub type Viewer { pub player: Player, pub readonly has_quit: Bool = false }

pub fn Viewer.new(take player: Player) -> Viewer { Viewer { player } }

pub fn Viewer.press(edit self, key: Key, mods: Mods) {
  match (key, mods) {
    (:char('q'), :plain) | (:char('c'), :ctrl) => @has_quit = true
    (_, :plain) => if control_for(key) is some(control) { @player.control(control) }
    else => {}
  }
}

fn control_for(key: Key) -> Control? {
  match key {
    :char(' ') => :toggle_pause
    :char('.') => :step_forward
    :char(',') => :step_back
    :char('+' | '=') => :faster
    :char('-') => :slower
    :right => :skip(5s)
    :left => :skip(-5s)
    :up => :skip(1m)
    :down => :skip(-1m)
    :home => :go_to_tenths(0)
    :end => :go_to_tenths(10)
    :char(digit) => :go_to_tenths(try digit.to_digit(10))
    else => none
  }
}

// Draws the viewer's whole terminal, which has this size.
pub fn Viewer.frame(self, columns: Size, rows: Size) -> Frame {
  var frame = Frame.new((columns, rows))
  recorded = @player.seeker.screen().frame(0)
  frame.put_frame(0, 0, recorded)
  frame.cursor = recorded.cursor
  frame.put(0, rows - 1, status.line(@player, columns), bar_style)
  frame
}
