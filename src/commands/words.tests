// Brackets beside punctuation, inside words and after tabs.
import server/scenarios { CommandResult, run_command }
import /src/main { with_tool }

test "punctuation after a padded bracket goes back to its word" with scenarios {
  padding = each(" ", "·")
  input = "ANA:  Dime, ¿[cómo fue····]? Anda.\nLUIS:        [No{padding.repeat(10)}], claro.\n"
  stdout = "ANA: Dime, [m1|¿cómo fue?|m2] Anda.\nLUIS: [m1|No,|m2] claro.\n"
  with_tool(() => {
    expect run_command("unalign", input: input) == CommandResult { stdout }
  })
}

test "a page has a word's punctuation inside its brackets" with scenarios {
  input = "ANA: Dime, ¿[a|cómo fue eso|b]? ¿Có[c|mo?\nLUIS: [a|No|b], pues [c|así.\n"
  stdout = """
    ANA:   Dime, [¿cómo fue eso?]   ¿Có[mo?
    LUIS:        [No,           ] pues [así.

    """

  with_tool(() => {
    expect run_command("align", input: input) == CommandResult { stdout }
  })
}

test "no cue comes between a word and its punctuation" with scenarios {
  input = "ANA (OFF): Dime, ¿[a|cómo fue eso|b]?\nLUIS (RÍE): [a|No|b], claro.\n"
  stdout = """
    == ANA ==

    > at the start
        (OFF) Dime, [¿cómo fue eso?]


    == LUIS ==

    > over ANA: Dime,
        (RÍE) [No,]
    > after ANA: Dime, ¿cómo fue eso?
        claro.

    """

  with_tool(() => {
    expect run_command("parts", input: input) == CommandResult { stdout }
  })
}

test "a word is broken at its second bracket, and goes on in the next block" with scenarios {
  input = "ANA: Fue tu [a|cul|b]pa.\nLUIS: [a|¡Nunca jamás!|b]\n"
  stdout = """
    ANA:   Fue tu [cul·
    LUIS:         [¡Nunca

    ANA+:        ]pa.
    LUIS+: jamás!]

    """

  with_tool(() => {
    expect run_command("align --width 22", input: input) == CommandResult { stdout }
  })
}

test "unalign lines up brackets by tab stops, and keeps those that end alone" with scenarios {
  input = "ANA:\tYo no\t[fui.]\nLUIS:\t\t[¡Claro que sí!]\n"
  stdout = "ANA: Yo no [m1|fui.|]\nLUIS: [m1|¡Claro que sí!|]\n"
  with_tool(() => {
    expect run_command("unalign", input: input) == CommandResult { stdout }
  })
}
