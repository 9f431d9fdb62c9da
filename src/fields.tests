test is_malformed {
  "web1"    => false
  " Lab 2 " => false
  "Zürich"  => false
  ""        => true
  "a|b"     => true
  "a\r"     => true
}

test "only the bar, the bytes below 32 and byte 127 are forbidden" {
  forbidden = List.filled_by(256, byte => u8(byte)).filter(byte => is_malformed(['a', byte]))
  expect forbidden == List.filled_by(32, byte => u8(byte)) + [124, 127]
}

test "the limit counts bytes" {
  expect not is_long("x".repeat(255))
  expect is_long("x".repeat(256))
  expect is_long("é".repeat(128))
}
