import ./editable

// Shows each band's pieces, each with its column.
fn placed(text: Str, room: Int = 80) -> List<Text> {
  script = editable.parse(text)
  spots = place(script, room)
  bands(script, spots).map(rows => {
    var shown = List<Text>()
    for row in rows {
      for index in row.start..row.end {
        shown.push("{script.pieces[index].as_printed()}@{spots[index].column}")
      }
    }

    shown.join(" ")
  })
}

test "a point is set where the last of its actors reaches it" {
  expect placed("A: yo [a|nunca|b]\nB: [a|sí|b] eh") == ["yo@0 [nunca@3 ]@9 [sí@3 ]@9 eh@11"]
}

test "a point that doesn't fit for one actor moves on for all" {
  expect placed("A: yo cul[a|pa\nB: [a|mentira", 12) == ["yo@0", "cul[pa@3 [mentira@3"]
}

test "speeches that don't meet are in bands of their own" {
  expect placed("A: a\nB: b\nC: [p|c\nD: [p|d") == ["a@0", "b@0", "[c@0 [d@0"]
}

test "two moments don't share a column by chance" {
  expect placed("A: [a|x [b|y\nB: [a|x [c|y\nC: [b|z\nD: [c|w") == ["[x@0 [y@3 [x@0 [y@4 [z@3 [w@4"]
}

test "a speech's first words lead up to its bracket" {
  expect placed("A: uno dos [a|x\nB: eh [a|y") == ["uno@0 dos@4 [x@8 eh@5 [y@8"]
}

test "an interruption doesn't wait for a third actor to finish" {
  expect placed("A: [a|x [b|y\nB: [a|uno dos tres\nC: [b|z", 8)
    == ["[x@0 [y@3 [uno@0 dos@5 [z@3", "tres@0"]
}

test "a plain speech between two interruptions keeps its turn" {
  expect placed("A: [a|x [b|y\nB: [a|b\nC: c\nB: [b|d") == ["[x@0 [b@0", "c@0", "[y@0 [d@0"]
}

test "what can't fit gets a band to itself" {
  expect placed("A: a larguísimo b", 3) == ["a@0", "larguísimo@0", "b@0"]
}

test "a plain speech that has to wait for its own actor still gets a band to itself" {
  expect placed("A: [p|a\nA: b\nB: [p|uno dos") == ["[a@0 [uno@0 dos@5", "b@0"]
}

test "a speech isn't broken off for one that can't begin yet" {
  expect placed("A: a [p|b\nB: [q|x\nC: [p|y [q|z") == ["a@0 [b@2 [x@5 [y@2 [z@5"]
  expect placed("A: a [p|b\nA: c\nB: [p|x") == ["a@0 [b@2 [x@2", "c@0"]
}

test "a speech isn't broken off for one that's tied to it through a third" {
  expect placed("A: a [p|b\nB: c [q|d\nC: [q|e [p|f") == ["a@3 [b@5 c@0 [d@2 [e@2 [f@5"]
}

test "a speech that meets nobody is waited for, before or after a third voice comes in" {
  ana = "A: uno dos tres [p|x"
  luis = "B: yo [q|no [p|y"
  expect placed("{ana}\nD: calma\n{luis}\nC: [q|z")
    == ["uno@0 dos@4 tres@8", "calma@0", "[x@7 yo@0 [no@3 [y@7 [z@3"]
  expect placed("{ana}\n{luis}\nD: calma\nC: [q|z")
    == ["uno@0 dos@4 tres@8", "yo@0", "calma@0", "[x@4 [no@0 [y@4 [z@0"]
  expect placed("{ana} [r|w\n{luis}\nC: [q|z\nD: calma\nC: [r|v")
    == ["uno@0 dos@4 tres@8 [x@13 yo@6 [no@9 [y@13 [z@9", "calma@0", "[w@0 [v@0"]
}

test "a third voice comes in on the last line of a speech that's wrapped" {
  expect placed("A: larguísimamente uno dos tres [p|x\nB: yo [q|no [p|y\nC: [q|z", 16)
    == ["larguísimamente@0", "uno@0 dos@4 tres@8 [x@13 yo@6 [no@9 [y@13 [z@9"]
}

test "an overlap doesn't begin until all its actors are free" {
  expect placed("A: a [p|b\nA: c [q|d\nB: uno [q|e\nC: [p|f")
    == ["a@0 [b@2 [f@2", "c@2 [d@4 uno@0 [e@4"]
}

test "an overlap that another has to pass through shares its band" {
  expect placed("A: a [p|b\nB: [r|c\nC: [r|d [q|e\nA: [q|f\nB: [p|g")
    == ["a@1 [b@3 [c@0 [d@0 [e@6 [f@6 [g@3"]
}

test "a speech that meets nobody is waited for, where its actor's order puts it inside an overlap" {
  expect placed("A: [p|a\nB: [r|b\nC: [r|c [q|d\nA: [q|e\nB: calma\nB: [p|f")
    == ["[b@0 [c@0", "calma@0", "[a@0 [f@0", "[d@0 [e@0"]
}

test "an overlap goes on waiting while another is let through" {
  tangled = "B: [r|c\nC: [r|d [q|e\nA: [q|f\nB: [p|g"
  expect placed("A: [p|a\nA: calma\nA: [s|x\nD: uno [s|y\n{tangled}").has("[x@4 uno@0 [y@4")
}
