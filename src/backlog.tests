// Each letter is one look: s if keys are shown and h if they're hidden, as a capital if input is
// waiting. A dot is a look that was missed.
fn after(looks: Str) -> Backlog {
  var backlog = Backlog(), time = Clock.monotonic()
  for letter in looks.bytes {
    time += look_interval
    look = Look { time, is_echo_off: letter is 'h' | 'H', has_input: letter is 'S' | 'H' }
    if letter != '.' { backlog.note(look) }
  }

  backlog
}

fn safe_keys(looks: Str, keys: Str) -> Text { keys[..after(looks).safe_size(keys)] }

test safe_keys {
  "", "yes\nno"              => "yes\nno"
  "ssSSSSSSSS", "yes\nno"    => "yes\nno"
  "shh", "hunt"              => ""
  "hhsss", "hunt"            => ""
  "hHHHHHHSS", "hunter2\n"   => ""
  "hHsSSSSSSSS", "yes\nhunt" => "yes\n"
  "hHHHHHHsS", "yes\n\x00"   => "yes\n\x00"
}

fn was_shown(looks: Str) -> Bool { after(looks).was_shown() }

test was_shown {
  "sS"      => true
  "s....S"  => true
  "s.....S" => false
  "SS"      => false
  "SsS"     => true
  "hssS"    => false
}

test "a line is left over after a tenth of a second, or after 2 if the command has printed nothing" {
  (has_printed, looks) = each((true, 5), (false, 100))
  waiting = "S".repeat(looks)
  expect not after(waiting).has_left_over_line(has_printed)
  expect after("{waiting}S").has_left_over_line(has_printed)
  expect not after("{waiting}sS").has_left_over_line(has_printed)
}
