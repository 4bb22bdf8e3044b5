import ./editable

fn passes(text: Str, spots: [(Int, Int)]) -> Bool {
  check_layout(editable.parse(text).pieces, spots.map(((band, column)) => Spot { band, column }))
}

test "the check rejects words that are missing or out of order" {
  expect passes("A: a\nA: b", [(0, 5), (1, 0)])
  expect not passes("A: a\nA: b", [(1, 0), (0, 5)])
  expect not passes("A: a b", [(0, 0), (0, 0)])
  expect not passes("A: a b", [(0, 0)])
}

test "the check rejects a moment that's split, and two that are merged" {
  text = "A: [p|a\nB: [p|b\nC: [q|c\nD: [q|d"
  expect passes(text, [(0, 0), (0, 0), (0, 1), (0, 1)])
  expect not passes(text, [(0, 0), (0, 2), (0, 1), (0, 1)])
  expect not passes(text, [(0, 0), (1, 0), (0, 1), (0, 1)])
  expect not passes(text, [(0, 0), (0, 0), (0, 0), (0, 0)])
}
