test "a frame has its size, its body and the checksum that zlib gives" {
  expect wrap("hi") == [2, 0, 0, 0, 'h', 'i', 251, 56, 64, 101]
}

test "zeros after the last frame aren't frames" {
  file = wrap("hi") + List.filled(each(0..20), u8(0))
  expect split(file) == ["hi".bytes]
}

test "reading stops at a frame with a changed bit" {
  var damaged = wrap("two")
  damaged[each(0..11)] ^= u8(1) << each(0..8)
  file = wrap("one") + damaged + wrap("three")
  expect split(file) == ["one".bytes]
}
