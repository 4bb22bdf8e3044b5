fn closed(page: Str) -> Text { close_up(page.lines()).join("\n") }

test "blank lines between speeches, within them and around notes are left out" {
  expect closed("A:  [a\nB:  [b\n\nA+: c\n\n# nota\n\nB:  d\n\n# Loop final")
    == "A:  [a\nB:  [b\nA+: c\n# nota\nB:  d\n# Loop final"
  expect close_up([]).is_empty()
}

test "a heading has one blank line above it, unless it's first, and none below" {
  expect closed("# Loop 1\n\nA:  a\n\n# Loop 2\n# nota\n# Loop 3\n# Loop 4\n\nA:  b")
    == "# Loop 1\nA:  a\n\n# Loop 2\n# nota\n\n# Loop 3\n\n# Loop 4\nA:  b"
}

test "a wrapped line is kept as it is, even if it's invisible or looks like a heading" {
  page = "A:  a\n    {each("\u{a0}", "\u{200b}", "# Loop 1")}\n    b"
  expect closed(page) == page
}

test "a blank line stays between brackets that share a column by chance" {
  page = each(
    "A:  [a\nB:  [b\n\nC:  [c\nD:  [d",
    "A:  [a\nB:  [b\n\nA+: ]\nB+: ]",
    "A:  ab]\n\nB:  漢]",
    "A:  [a] b]\n\nB:  cafe\u{301}s]",
  )

  expect closed(page) == page
}

test "it's the last one before the clash, and above any notes" {
  expect closed("A:  a]\n\nB:  b\n\n# nota\n\nC:  c]") == "A:  a]\nB:  b\n\n# nota\nC:  c]"
}

test "no blank line stays for brackets that are already apart" {
  expect closed("A:  a]\n\nB:  漢]") == "A:  a]\nB:  漢]"
  expect closed("A:  a]\n\n# not]\n\nB:  b") == "A:  a]\n# not]\nB:  b"
  expect closed("A:  a]\n\n# nota\n# Loop 1\n\nB:  b]") == "A:  a]\n# nota\n\n# Loop 1\nB:  b]"
  expect closed("A:  a] b]\n\nB:  b]\n\nC:  cccc]") == "A:  a] b]\n\nB:  b]\nC:  cccc]"
}
