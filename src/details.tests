test "a key has 1 to 32 lowercase letters, digits or underscores, and starts with a letter" {
  for good in ["a", "z_09", "a".repeat(32)] { expect Key.of(good) is not none }
  for bad in ["", "a".repeat(33), "1a", "_a", "A", "aB", "a-b", "a b", "a=", "é", "aé"] {
    expect Key.of(bad) is none
  }
}

test "a value has 1 to 1,000 bytes, and no control characters" {
  for good in [" ", "~", "\u{a0}", "\u{2028}", "\u{fffd}", "a".repeat(1000), "é".repeat(500)] {
    expect Value.of(good) is not none
  }

  for bad in ["", "a".repeat(1001), "é".repeat(500) + "a"] { expect Value.of(bad) is none }
  for control in ["\u{0}", "\t", "\n", "\r", "\u{1f}", "\u{7f}", "\u{80}", "\u{9f}"] {
    expect Value.of("a{control}b") is none
  }
}
