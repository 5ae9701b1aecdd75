// The recorder starts copies of this program to help with a session. Each has its role's flag as
// its first argument.
import exec

pub table Role   | flag: Str {
  lead_session   | "--lead-session"
  become_command | "--become-command"
  keep_terminal  | "--keep-terminal"
}

pub fn Role.from_flag(word: Str) -> Role? { Role.all.first_where(role => role.flag == word) }

// `words` are the recorded command's.
pub fn command(role: Role, words: [Text] = []) -> Command {
  exec.any_program("/proc/self/exe", [copy role.flag] + words)
}
