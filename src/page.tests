import ./editable

fn printed(text: Str, width: Int) -> Text { write(editable.parse(text), width).trim_end() }

const quarrel = """
  ANA: Yo nunca dije que [a|fuera tu culpa, Luis.|b] Escúchame.
  LUIS: [a|¡Claro que sí lo dijiste!|b] Ayer, en la cena.
  """

test "an overlap fits a wide page" {
  expect printed(quarrel, 72) == """
    ANA:   Yo nunca dije que [fuera tu culpa, Luis.    ] Escúchame.
    LUIS:                    [¡Claro que sí lo dijiste!] Ayer, en la cena.
    """
}

test "an overlap goes on in the next block of a narrow page" {
  expect printed(quarrel, 28) == """
    ANA:   Yo nunca dije que
           [fuera tu culpa,
    LUIS:  [¡Claro que sí lo

    ANA+:  Luis.   ] Escúchame.
    LUIS+: dijiste!] Ayer, en la
           cena.
    """
}

test "a word with a bracket in it stays one word" {
  text = "A: [a|cul|b]pa\nB: [a|nunca jamás|b]"
  expect printed(text, 72) == "A:  [cul········]pa\nB:  [nunca jamás]"
  expect printed(text, 12) == "A:  [cul·\nB:  [nunca\n\nA+:      ]pa\nB+: jamás]"
}

test "notes stay above their speeches" {
  expect printed("# uno\nA: [a|x\n# dos\nB: [a|y\n# fin", 72)
    == "# uno\n\nA:  [x\n# dos\nB:  [y\n\n# fin"
  expect printed("# uno\nA: [a|x\nB: antes [a|y", 9) == "# uno\n\nB:  antes\n\nA:  [x\nB+: [y"
}

expect printed("", 72) == ""
