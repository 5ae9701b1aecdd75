fn millis_in(text: Str) -> Millis? { Offset.read(text)?.millis }

test millis_in {
  "0"                    => 0
  "90"                   => 90_000
  "1:30"                 => 90_000
  "90:00"                => 5_400_000
  "1:02:03.5"            => 3_723_500
  "0.045"                => 45
  ""                     => none
  "1:"                   => none
  "1."                   => none
  "-1"                   => none
  "1:60"                 => none
  "1:2:3:4"              => none
  "0.0001"               => none
  "99999999999999:00:00" => none
}

expect "{Offset { millis: 61_005 }}" == "1:01.005"
expect "{Offset { millis: 3_723_500 }}" == "1:02:03.500"

test "a time that's shown can be typed back" (offset: Offset) {
  expect Offset.read("{offset}") == offset
}
