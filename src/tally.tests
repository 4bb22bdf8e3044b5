import ./editable

// How many words a speech has, when another actor meets its bracket "a".
fn words_in(speech: Str) -> Int {
  words_by_actor(editable.parse("A (en off): {speech}\nB: [a|z"))[0]
}

test "a word counts once, whatever brackets are inside it" {
  word = each(
    "in[a|cre|]í|]ble",
    "¿[a|qué|]?",
    "x[a|,|]y",
    "[a| x |]",
    "x |a],",
    "[a|(risas)",
    "[a|a\u{a0}él",
    "[a|-",
  )
  expect words_in(word) == 1
}

test "marks and brackets alone are no word" {
  marks = each("[a|", "[a|…", "¿[a|?", "|a], — ( )", "¡[a|¿|]?!")
  expect words_in(marks) == 0
}

test "an actor who says no word is still in her loop" {
  expect write(editable.parse("A: |]")) == "actor\tloops\twords\tin\nA\t1\t0\tstart\n"
}

test "a script with no speech has just the first line" {
  expect write(editable.parse(each("", "# nota\n# Loop 1"))) == "actor\tloops\twords\tin\n"
}
