import ./editable

fn verdict(text: Str) -> Text {
  refuse_if_impossible(editable.parse(text)) catch refused { return refused.report("in") }
  "possible"
}

test "two actors can't take two points in opposite orders" {
  expect verdict("ANA: [a|x [b|y\nLUIS: [b|x [a|y") == """
    in:1:6: these meeting points demand an impossible order:
      ANA reaches "a" (line 1, column 6) before "b" (line 1, column 11)
      LUIS reaches "b" (line 2, column 7) before "a" (line 2, column 12)
    """
}

test "a circle may pass through three actors, and from one speech to the next" {
  expect verdict("A: [a|x\nA: [b|x\nB: [b|x [c|x\nC: [c|x [a|x\nD: [a|x") == """
    in:1:4: these meeting points demand an impossible order:
      A reaches "a" (line 1, column 4) before "b" (line 2, column 4)
      B reaches "b" (line 3, column 4) before "c" (line 3, column 9)
      C reaches "c" (line 4, column 4) before "a" (line 4, column 9)
    """
}

test "nobody reaches a point twice" {
  expect verdict("A: [a|x|b]\nB: [a|x|b]\nA: [a|y") == """
    in:1:4: these meeting points demand an impossible order:
      A reaches "a" (line 1, column 4) before "a" (line 3, column 4)
    """
}

test "a bystander isn't named" {
  expect verdict("A: [a|x [m|x|n] [b|x\nC: [m|x|n]\nB: [b|x [a|x") == """
    in:1:4: these meeting points demand an impossible order:
      A reaches "a" (line 1, column 4) before "b" (line 1, column 17)
      B reaches "b" (line 3, column 4) before "a" (line 3, column 9)
    """
}

test "different actors may be listed out of turn" {
  expect verdict("A: [a|x [b|y\nB: [b|x\nC: [a|x") == "possible"
}
