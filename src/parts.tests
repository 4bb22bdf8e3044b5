import ./editable

test "a part has the nearest heading, each cue and the actor's words" {
  script = editable.parse("""
    # Loop 1
    EVA: Hola.
    # Loop 2
    ANA: Yo nunca dije que [a|fuera tu culpa.
    LUIS: [a|¡Claro que sí lo dijiste!
    EVA: [a|¡Ana!
    LUIS: Ayer.
    """)

  expect write(script, [2, 0], Style { width: 24, cue_words: 2 }) == """
    == LUIS ==

    # Loop 2
    > with EVA, over ANA: …
    > dije que
        [¡Claro que sí lo
        dijiste!

    > after LUIS: … lo
    > dijiste!
        Ayer.


    == EVA ==

    # Loop 1
    > at the start
        Hola.

    # Loop 2
    > with LUIS, over ANA: …
    > dije que
        [¡Ana!

    """
}

test "an actor who has to wait in the middle of a word has a cue to finish it" {
  script = editable.parse("A: in[p|cre[q|íble\nB: [p|x\nC: calma\nB: [q|y")
  expect write(script, [0], Style { width: 72, cue_words: 2 })
    == "== A ==\n\n> at the start\n    in[cre·\n> with B, after C: calma\n    [íble\n"
}
