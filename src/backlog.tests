// Each letter of `looks` is one look: s if keys are shown and h if they're hidden, as a capital if
// input is waiting.
fn safe_keys(looks: Str, keys: Str) -> Text {
  var backlog = Backlog()
  for look in looks.bytes { backlog.look(look is 'h' | 'H', look is 'S' | 'H') }
  keys[..backlog.safe_size(keys)]
}

test safe_keys {
  "", "yes\nno"              => "yes\nno"
  "ssSSSSSSSS", "yes\nno"    => "yes\nno"
  "shh", "hunt"              => ""
  "hhsss", "hunt"            => ""
  "hHHHHHHSS", "hunter2\n"   => ""
  "hHsSSSSSSSS", "yes\nhunt" => "yes\n"
  "hHHHHHHsS", "yes\n\x00"   => "yes\n\x00"
}
