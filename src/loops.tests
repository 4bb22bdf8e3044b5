test "a heading's number is a digit and the digits and letters straight after it" {
  heading =
    each("# Loop 12A", "#loop\t12A, 00:04:31", "# \tLOOP \t 12A 3", "#lOOp 12Añ", "# Loop 12A.5")
  expect number_in(heading) == "12A"
  expect number_in("# Loop 007bis2-3") == "007bis2"
}

test "any other note is no heading" {
  note = each(
    "#",
    "# Loop",
    "# Loop ",
    "# Loop final",
    "# Loop A1",
    "# Loop12",
    "# Loops 1",
    "# Loop -1",
    "# Loop: 1",
    "## Loop 1",
    "# El loop 1",
    "# Loop\u{a0}1",
    "#\u{a0}Loop 1",
    "# Loop ٣",
    "Loop 1",
  )

  expect number_in(note) is none
}

test "numbers are compared without their case or leading zeros, however long they are" {
  expect key_of("007A") == key_of("7a") and key_of("000") == key_of("0")
  expect key_of("00b") == key_of("0B")

  long = "9".repeat(30)
  names: List<Text> = [
    "",
    "0",
    "1",
    "10",
    "1a1",
    "1a01",
    "a",
    "0a",
    "start",
    "0start",
    long,
    "{long}9",
  ]
  expect Set.of(names.map(name => key_of(name))).size == names.size
}
