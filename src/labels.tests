test "a label has an actor, and may have a direction and a +" {
  expect parse("ANA: 1:2")
    == Label { actor: "ANA", direction: none, is_continuation: false, size: 3 }
  expect parse(" VOZ  2(a:  b) + :x")
    == Label { actor: "VOZ 2", direction: "(a: b)", is_continuation: true, size: 17 }
}

test "a colon is a timecode's only if it has a digit on each side" {
  expect parse("VOZ 2:3") fails :no_label
  expect parse(each("VOZ 2:", "VOZ 2: 3", "VOZ 2 :3")).actor == "VOZ 2"
}

test "a broken direction is reported ahead of any other fault" {
  expect parse(each("A+ (OFF) x: y", "[A (OFF: y", "A (OFF) 1:2")) fails :broken_direction
}
