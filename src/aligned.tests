import ./editable

fn unaligned(text: Str) -> Text {
  editable.write(parse(text)) catch refused { refused.report("in") }
}

test "brackets in one column become a meeting point" {
  text = """
    ANA:  ¿Tú qué [sabes de eso?] Nada.
    LUIS:         [¡Todo!       ]
    EVA:                        [Ya basta.
    """

  expect unaligned(text) == """
    ANA: ¿Tú qué [m1|sabes de eso?|m2] Nada.
    LUIS: [m1|¡Todo!|m2]
    EVA: [m2|Ya basta.

    """
}

test "the same column in another block is another moment" {
  expect unaligned("A:  [a\nB:  [b\n\nA+: [c\nC:  [d") == "A: [m1|a [m2|c\nB: [m1|b\nC: [m2|d\n"
}

test "blocks are told apart in a long script, whatever their columns" {
  text = List.filled(30, "A: [a        [b\nB: [c        [d\n").join("\n")
  expect parse(text).points.size == 60
}

test "an edit that ruined the alignment is refused" {
  expect unaligned("A: yo [no\nB:   [sí") == """
    in:1:7: this [ lines up with no other bracket in its block
    in:2:6: this [ lines up with no other bracket in its block
    """
}

test "closing brackets needn't line up" {
  expect unaligned("A: [nunca]\nB: [sí]") == "A: [m1|nunca|]\nB: [m1|sí|]\n"
}

test "dots pad a word, or carry it over to the next block" {
  expect unaligned("A: [cul··]pa\nB: [nunca]") == "A: [m1|cul|m2]pa\nB: [m1|nunca|m2]\n"
  expect unaligned("A: [cul·\nB: [no\n\nA+:   ]pa\nB+: no]")
    == "A: [m1|cul|m2]pa\nB: [m1|no no|m2]\n"
}

test "a bracket beside punctuation meets others, and is refused, at the column where it's typed" {
  expect unaligned("A: ¿[qué\nB:  [no") == "A: [m1|¿qué\nB: [m1|no\n"
  expect unaligned("A: ¿[qué\nB: [no") == """
    in:1:5: this [ lines up with no other bracket in its block
    in:2:4: this [ lines up with no other bracket in its block
    """
}

test "punctuation after a closing bracket finds its word in an earlier block" {
  padding = each("", "·")
  expect unaligned("A: [no{padding}\nB: [sí\n\nA+:   ], ya\nB+: sí]")
    == "A: [m1|no,|m2] ya\nB: [m1|sí sí|m2]\n"
}

test "a dot that could be taken for padding is refused, and any other is kept" {
  text = each("A: x· y", "A: x·", "A: x·\nA+: y")
  expect unaligned(text).starts_with("in:1:4: a word can't end with ·")
  expect unaligned("A: col·legi") == "A: col·legi\n"
}

test "a heading ends a block, and any other note doesn't" {
  expect unaligned("A: [a\n# Loop final\nB: [b") == "A: [m1|a\n# Loop final\nB: [m1|b\n"
  expect unaligned("A: [a\n# Loop 1\nB: [b").count("lines up with no other bracket") == 2
  expect unaligned("A: a]\n# Loop 1\nB: b]") == "A: a|]\n\n# Loop 1\nB: b|]\n"
}

test "neither a word nor its punctuation is carried over a heading" {
  expect unaligned("A: cul·\n# Loop 1\nA+: ]pa").starts_with("in:1:4: a word can't end with ·")
  expect unaligned("A: no\n# Loop 1\nA+: ], ya") == "A: no\n\n# Loop 1\nA: |] , ya\n"
}
