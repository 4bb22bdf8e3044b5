fn rewritten(text: Str) -> Text {
  write(parse(text)) catch refused { refused.report("in") }
}

test "a tidy script is written as it was read" {
  text = each(
    "",
    "# fin\n",
    "# uno\nANA: Yo [a|no fui.|b] ¿Y?\nLUIS: [a|¡Sí!|b]\n\nEVA: Ya.\n\n# fin\n",
    "A: in[a|cre|b]íble\nB: [a|x|b]\n",
    "A: [a|[b|x|c]|d]\nB: [a||b] [c||d]\n",
    "A: o|o [a|x|y|]\nB: [a|z|]\n",
  )

  expect rewritten(text) == text
}

test "spaces beside a bracket don't matter, so long as the words stay apart" {
  words = each("x [a| y |b] z", "x[a| y |b]z", "x   [a|y|b]\tz", "x [a|\n   y|b] z")
  expect rewritten("A: {words}\nB: [a|w|b]") == "A: x [a|y|b] z\nB: [a|w|b]\n"
}

// How a speech is read, when another actor meets its bracket "a".
fn read_as(words: Str) -> Text {
  rewritten("A: {words}\nB: [a|z").trim_prefix("A: ").trim_suffix("\nB: [a|z\n")
}

test "a bracket of either kind moves past the punctuation at each end of its word" {
  expect read_as("y «¿[a|qué|]?», no") == "y [a|«¿qué?»,|] no"
  expect read_as("y ¡|a]ya") == "y|a] ¡ya"
  expect read_as("no[a|, ya") == "no, [a|ya"
}

test "punctuation straight after a closing bracket joins the word before" {
  expect read_as("no |a]?», ya") == "no?»,|a] ya"
  expect read_as("no |]\nA+: |a]. ya") == "no.|]|a] ya"
  expect read_as("no |a]¿ya") == "no|a] ¿ya"
  expect read_as("|a], ya") == "|a] , ya"
}

test "any other bracket or punctuation stays where it is" {
  words = each("¿có[a|mo?", "no,|a]ya", "x'[a|y", "no|a] , ya", "no [a|… ya", "y ¿[a|?", "y …|a]?")
  expect read_as(words) == words
}

test "a point's name is the same in any case" {
  expect rewritten("A: [Traición|x\nB: [TRAICIÓN|y") == "A: [Traición|x\nB: [Traición|y\n"
}

test "every name that's used just once is refused" {
  expect rewritten("A: [culpa|x\nB: [cupla|y") == """
    in:1:4: no other bracket has the meeting point "culpa"
    in:2:4: no other bracket has the meeting point "cupla"
    """
}

test "a bracket without a name is refused" {
  words = each("[", "[x", "[|x", "[ a|x", "]", "x]", "x|a ]", "[a|b]", "[a|]")
  expect rewritten("A: {words}").contains("a bracket names its meeting point")
}

expect rewritten("A: x\nB:") == "in:2:1: B's speech is empty"

test "a dot that would be read back as padding is refused" {
  words = each("x· [a|y", "x·[a|y", "[a|y·", "x·|a]y")
  expect rewritten("A: {words}\nB: [a|z").contains("a word can't end with ·")
}

test "a name that's used just once in its loop is refused, and a heading's number is given" {
  expect rewritten("A: [a|x\n# Loop 012A, fin\nB: [a|y") == """
    in:1:4: no other bracket has the meeting point "a"
    in:3:4: no other bracket in loop 012A has the meeting point "a"
    """
}

test "a + in a later loop begins a speech, with the direction and the notes above it" {
  label = each("A+", "a (off)+")
  expect rewritten(
    "A (OFF): x\n# Loop 1\n# Loop 2\n# uno\n{label}: y\n# dos\nA+: z\n# Loop 3\nA+: w"
  ) == "A (OFF): x\n\n# Loop 1\n# Loop 2\n# uno\nA (OFF): y z\n\n# dos\n# Loop 3\nA (OFF): w\n"
}

test "a + in a later loop needs an earlier speech, its direction and something to say" {
  expect rewritten("A: x\n# Loop 1\nB+: y") == "in:3:1: B has no earlier speech to continue"
  expect rewritten("A: x\n# Loop 1\nA (OFF)+: y")
    == "in:3:1: A's latest speech, on line 1, doesn't have the direction (OFF)"
  expect rewritten("A: x\n# Loop 1\nA+:") == "in:3:1: A's speech is empty"
}
