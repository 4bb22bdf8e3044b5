// These tests run the real main on a simulated machine.
import server/scenarios { CommandResult, run_command }

const on_the_page = "ANA:   Yo no [fui.  ]\nLUIS:        [¡Claro]\n"
const to_edit = "ANA: Yo no [m1|fui.|m2]\nLUIS: [m1|¡Claro|m2]\n"

fn with_tool(scene: fn()) {
  scenarios.run(main, autostart: false, files: [("page", on_the_page), ("edit", to_edit)], scene)
}

test "unalign reads a file or standard input" with scenarios {
  with_tool(() => {
    expect run_command("unalign page") == CommandResult { stdout: to_edit }
    expect run_command("unalign", input: on_the_page) == CommandResult { stdout: to_edit }
    expect run_command("unalign -", input: on_the_page) == CommandResult { stdout: to_edit }
  })
}

test "a refused script prints nothing, and exits with 1" with scenarios {
  with_tool(() => {
    stderr = "<stdin>:2:4: this [ lines up with no other bracket in its block\n"
    expect run_command("unalign", input: "A: x\nB: [y") == CommandResult { exit_code: 1, stderr }
  })
}

test "input that can't be read exits with 2" with scenarios {
  with_tool(() => {
    expect run_command("unalign x")
      == CommandResult { exit_code: 2, stderr: "overlap: \"x\": no such file or folder\n" }
    expect run_command("unalign", input: [0xf1])
      == CommandResult { exit_code: 2, stderr: "overlap: save the script as UTF-8 text first\n" }
  })
}

test "unalign refuses columns that demand an impossible order" with scenarios {
  with_tool(() => {
    stderr = """
      <stdin>:1:4: these meeting points demand an impossible order:
        A reaches "m1" (line 1, column 4) before "m2" (line 1, column 7)
        B reaches "m2" (line 2, column 7) before "m1" (line 3, column 4)
      <stdin>:1:4: if brackets share a column by chance, put a blank line between their overlaps

      """

    expect run_command("unalign", input: "A: [a [b\nB:    [c\n   [d")
      == CommandResult { exit_code: 1, stderr }
  })
}

test "align rebuilds the page, and warns of lines that can't fit" with scenarios {
  with_tool(() => {
    expect run_command("align edit") == CommandResult { stdout: on_the_page }
    expect run_command("align -w 8", input: "A: no, jamás") == CommandResult {
      stdout: "A:  no,\n    jamás\n",
      stderr: "overlap: warning: 1 line couldn't be broken to fit a width of 8\n",
    }

    expect run_command("align edit -w 0").exit_code == 2
  })
}

test "align refuses an impossible order" with scenarios {
  with_tool(() => {
    result = run_command("align", input: "A: [a|x|b]\nB: [b|y|a]")
    expect result.exit_code == 1 and result.stdout == ""
    expect result.stderr.contains("impossible order")
  })
}

test "parts prints everyone, or the one actor who's asked for" with scenarios {
  with_tool(() => {
    ana = "== ANA ==\n\n> at the start\n    Yo no [fui.]\n"
    luis = "== LUIS ==\n\n> over ANA: Yo no\n    [¡Claro]\n"
    expect run_command("parts edit") == CommandResult { stdout: "{ana}\n\n{luis}" }
    expect run_command("parts edit --actor luis") == CommandResult { stdout: luis }
    expect run_command("parts edit --cue-words 1").stdout.contains("> over ANA: … no\n")
    expect run_command("parts edit -a EVA")
      == CommandResult { exit_code: 2, stderr: "overlap: EVA isn't in the cast (ANA, LUIS)\n" }
    expect run_command("parts", input: "A: [a|x|b]\nB: [b|y|a]").exit_code == 1
  })
}

test "the warning counts columns, in notes and in parts too" with scenarios {
  with_tool(() => {
    warning = "overlap: warning: 1 line couldn't be broken to fit a width of 8\n"
    expect run_command("align -w 8", input: "A: cafe\u{301}").stderr == ""
    expect run_command("align -w 8", input: "A: 漢字x").stderr == warning
    expect run_command("align -w 8", input: "#\tx\nA: a").stderr == warning
    expect run_command("parts -w 8", input: "A: nada").stderr == ""
    expect run_command("parts -w 8", input: "A: nunca").stderr == warning
  })
}

test "an actor's part has her speeches under every direction" with scenarios {
  input = """
    ANA: Hola, Luis.
    LUIS: ¿Dónde estás?
    ANA (OFF): En la [a|cocina.
    LUIS: [a|Ya voy para allá.
    ANA: Aquí.
    """

  stdout = """
    == ANA ==

    > at the start
        Hola, Luis.

    > after LUIS: ¿Dónde estás?
        (OFF) En la [cocina.

    > after LUIS: Ya voy para allá.
        Aquí.

    """

  with_tool(() => {
    expect run_command("parts --actor ana", input: input) == CommandResult { stdout }
    expect run_command("parts --actor \"ana (off)\"", input: input) == CommandResult { stdout }
  })
}

test "a direction doesn't free a speech from its actor's order" with scenarios {
  input = "ANA: Uno [a|dos\nANA (OFF): tres [b|cuatro\nLUIS: [b|x y [a|z\n"
  stderr = """
    <stdin>:1:10: these meeting points demand an impossible order:
      ANA reaches "a" (line 1, column 10) before "b" (line 2, column 17)
      LUIS reaches "b" (line 3, column 7) before "a" (line 3, column 14)

    """

  with_tool(() => {
    expect run_command("align", input: input) == CommandResult { exit_code: 1, stderr }
  })
}

test "a page labels a speech with its actor's first spelling and its direction" with scenarios {
  input = """
    ANA: Hola.
    ana(OFF): Yo nunca dije que [a|fuera tu culpa, Luis.|b]
    LUIS: [a|¡Claro que sí lo dijiste!|b]
    """

  stdout = """
    ANA:        Hola.

    ANA (OFF):  Yo nunca dije que [fuera tu
    LUIS:                         [¡Claro que sí

    ANA (OFF)+: culpa, Luis.]
    LUIS+:      lo dijiste! ]

    """

  with_tool(() => {
    expect run_command("align --width 44", input: input) == CommandResult { stdout }
  })
}

test "a speech is continued with its own direction, or with none" with scenarios {
  input = """
    ANA (OFF):  Estoy en [la
    LUIS:                [¿Dónde

    ANA+:       cocina.
    LUIS+:      estás?

    Ana (off)+: Ven.

    Ana:        Aquí.

    (TODOS):    ¡Sorpresa!
    """

  stdout = """
    ANA (OFF): Estoy en [m1|la cocina. Ven.
    LUIS: [m1|¿Dónde estás?

    ANA: Aquí.

    (TODOS): ¡Sorpresa!

    """

  with_tool(() => {
    expect run_command("unalign", input: input) == CommandResult { stdout }
  })
}

test "a speech isn't continued with another direction" with scenarios {
  input = "ANA (OFF):  Ya voy.\n\nANA:        Aquí estoy,\n\nANA (OFF)+: Luis.\n"
  stderr = "<stdin>:5:1: ANA's latest speech, on line 3, doesn't have the direction (OFF)\n"
  with_tool(() => {
    expect run_command("unalign", input: input) == CommandResult { exit_code: 1, stderr }
  })
}

test "punctuation after a padded bracket goes back to its word" with scenarios {
  padding = each(" ", "·")
  input = "ANA:  Dime, ¿[cómo fue····]? Anda.\nLUIS:        [No{padding.repeat(10)}], claro.\n"
  stdout = "ANA: Dime, [m1|¿cómo fue?|m2] Anda.\nLUIS: [m1|No,|m2] claro.\n"
  with_tool(() => {
    expect run_command("unalign", input: input) == CommandResult { stdout }
  })
}

test "a page has a word's punctuation inside its brackets" with scenarios {
  input = "ANA: Dime, ¿[a|cómo fue eso|b]? ¿Có[c|mo?\nLUIS: [a|No|b], pues [c|así.\n"
  stdout = """
    ANA:   Dime, [¿cómo fue eso?]   ¿Có[mo?
    LUIS:        [No,           ] pues [así.

    """

  with_tool(() => {
    expect run_command("align", input: input) == CommandResult { stdout }
  })
}

test "no cue comes between a word and its punctuation" with scenarios {
  input = "ANA (OFF): Dime, ¿[a|cómo fue eso|b]?\nLUIS (RÍE): [a|No|b], claro.\n"
  stdout = """
    == ANA ==

    > at the start
        (OFF) Dime, [¿cómo fue eso?]


    == LUIS ==

    > over ANA: Dime,
        (RÍE) [No,]
    > after ANA: Dime, ¿cómo fue eso?
        claro.

    """

  with_tool(() => {
    expect run_command("parts", input: input) == CommandResult { stdout }
  })
}

test "every command refuses a repeated loop number" with scenarios {
  command = each("unalign", "align", "parts", "loops")
  input = "# Loop 7a\nANA: Hola.\n\n# LOOP 007A, 00:01:10\nLUIS: Adiós.\n"
  stderr = "<stdin>:4:1: loop 007A has two headings, on line 1 and line 4\n"
  with_tool(() => {
    expect run_command(command, input: input) == CommandResult { exit_code: 1, stderr }
  })
}

test "unalign numbers points through the file, and begins a speech after a heading" with scenarios {
  input = """
    # Loop 1
    ANA (OFF): Ya [voy.
    LUIS:         [¡Ana!
    #loop 2
    ANA+:      Un [momento.
    EVA:          [¡Corre!
    """

  stdout = """
    # Loop 1
    ANA (OFF): Ya [m1|voy.
    LUIS: [m1|¡Ana!

    #loop 2
    ANA (OFF): Un [m2|momento.
    EVA: [m2|¡Corre!

    """

  with_tool(() => {
    expect run_command("unalign", input: input) == CommandResult { stdout }
  })
}

test "another loop may reuse a point's name" with scenarios {
  input = """
    # Loop 1
    ANA: Yo no [a|fui.
    LUIS: [a|¡Sí!
    # Loop 2
    LUIS: Te [a|vi.
    ANA: [a|¡Mientes!
    """

  stdout = """
    # Loop 1

    ANA:   Yo no [fui.
    LUIS:        [¡Sí!

    # Loop 2

    LUIS:  Te [vi.
    ANA:      [¡Mientes!

    """

  with_tool(() => {
    expect run_command("align", input: input) == CommandResult { stdout }
  })
}

test "a part has each loop's heading, and no note or cue from another loop" with scenarios {
  input = """
    # Loop 1
    # calle
    ANA: Hola.
    # Loop 2, 00:00:20
    # cocina
    LUIS: ¿Quién es?
    # pausa
    ANA: Soy yo.
    # portazo
    # Loop 3
    # Loop 4
    ANA: [a|¡Ay!
    LUIS: [a|¡Uy!
    """

  stdout = """
    == ANA ==

    # Loop 1
    # calle
    > at the start
        Hola.

    # Loop 2, 00:00:20
    # pausa
    > after LUIS: ¿Quién es?
        Soy yo.

    # Loop 4
    > with LUIS, at the start
        [¡Ay!


    == LUIS ==

    # Loop 2, 00:00:20
    # cocina
    > at the start
        ¿Quién es?

    # Loop 4
    > with ANA, at the start
        [¡Uy!

    """

  with_tool(() => {
    expect run_command("parts", input: input) == CommandResult { stdout }
  })
}

test "loops counts each actor's loops and words" with scenarios {
  input = """
    NARRADOR: Capítulo uno.
    # Loop 09
    ANA (OFF): Ayer — en la ce[a|na.
    LUIS: [a|(risas) ¡Ya!
    ana: Bueno.
    # Loop 10
    # Loop 9B, 00:04:31
    ANA+: Me voy.
    # Loop final
    NARRADOR: …
    """

  stdout = "actor\tloops\twords\tin\nNARRADOR\t2\t2\tstart, 9B\nANA\t2\t7\t09, 9B\nLUIS\t1\t2\t09\n"
  with_tool(() => {
    expect run_command("loops", input: input) == CommandResult { stdout }
    expect run_command("loops edit").stdout.ends_with("\nANA\t1\t3\tstart\nLUIS\t1\t1\tstart\n")
  })
}

test "loops refuses a point's name that's used once in its loop" with scenarios {
  input = "# Loop 1\nANA: Yo no [a|fui.\nLUIS: [a|¡Sí!\n# Loop 2\nEVA: [a|¡Basta!\n"
  stderr = "<stdin>:5:6: no other bracket in loop 2 has the meeting point \"a\"\n"
  with_tool(() => {
    expect run_command("loops", input: input) == CommandResult { exit_code: 1, stderr }
  })
}

const dinner = """
  # Loop 11
  ANA (OFF): Ya llegué.
  EVA: Pasa.
  # Loop 012A
  LUIS: Llegas [a|tarde.
  ANA: [a|Perdón.
  # portazo
  # Loop 13
  EVA: A cenar.
  """

test "align prints one loop as it is on the whole page" with scenarios {
  stdout = """
    # Loop 012A

    LUIS:       Llegas [tarde.
    ANA:               [Perdón.

    # portazo

    """

  with_tool(() => {
    expect run_command("align --loop 12a", input: dinner) == CommandResult { stdout }
  })
}

test "parts prints one loop's actors, in the order of the whole cast" with scenarios {
  ana = "== ANA ==\n\n# Loop 012A\n> over LUIS: Llegas\n    [Perdón.\n"
  luis = "== LUIS ==\n\n# Loop 012A\n> at the start\n    Llegas [tarde.\n"
  with_tool(() => {
    expect run_command("parts --loop 12A", input: dinner)
      == CommandResult { stdout: "{ana}\n\n{luis}" }
    expect run_command("parts --loop 0012a -a luis", input: dinner)
      == CommandResult { stdout: luis }
  })
}

test "an empty loop has its notes on the page, and no parts" with scenarios {
  input = "# Loop 1\n# nota\n# Loop 2\nA: x"
  with_tool(() => {
    expect run_command("align --loop 1", input: input)
      == CommandResult { stdout: "# Loop 1\n# nota\n" }
    expect run_command("parts --loop 1", input: input) == CommandResult {}
  })
}

test "a script with no headings is all the loop start" with scenarios {
  command = each("align edit", "parts edit")
  with_tool(() => {
    expect run_command("{command} --loop start") == run_command(command)
    expect run_command("{command} --loop START") == run_command(command)
  })
}

test "an unknown loop exits with 2" with scenarios {
  command = each("align", "parts")
  name = each("12", "start")
  stderr = "overlap: the script has no loop {name}\n"
  with_tool(() => {
    expect run_command("{command} --loop {name}", input: "# título\n{dinner}")
      == CommandResult { exit_code: 2, stderr }
  })
}

test "an actor with no speech in the loop exits with 2, whether or not she's in the cast"
    with scenarios {
  name = each("EVA", "NADIE")
  stderr = "overlap: {name} has no speech in loop 012A\n"
  with_tool(() => {
    expect run_command("parts --loop 12a -a {name}", input: dinner)
      == CommandResult { exit_code: 2, stderr }
  })
}

test "a retake is refused for a fault in any loop" with scenarios {
  command = each(
    "align --loop 11",
    "parts --loop 11",
    "align --loop 5",
    "parts --loop 5",
    "parts --loop 11 -a luis",
  )
  fault = each("A: [a|x|b]\nB: [b|y|a]", "A: [a|x", "# Loop 13")
  with_tool(() => {
    result = run_command(command, input: "{dinner}\n{fault}")
    expect result.exit_code == 1 and result.stdout == ""
  })
}

test "a retake warns of its own wide lines alone" with scenarios {
  input = "# Loop 1\nA: no\n# Loop 2\nA: jamás"
  with_tool(() => {
    expect run_command("align -w 8 --loop 1", input: input).stderr == ""
    expect run_command("align -w 8 --loop 2", input: input).stderr.contains("1 line couldn't")
  })
}

test "a compact page has no blank lines between speeches" with scenarios {
  input = "ANA: Hola.\nLUIS: ¿Quién es?\n\nANA: Soy yo.\nANA: Abre.\n"
  stdout = "ANA:   Hola.\nLUIS:  ¿Quién es?\nANA:   Soy yo.\nANA:   Abre.\n"
  with_tool(() => {
    expect run_command("align --compact", input: input) == CommandResult { stdout }
    expect run_command("align --compact", input: "") == CommandResult {}
  })
}

test "a compact page has the usual page's lines at its width" with scenarios {
  command = each("align --width 40 --compact", "align --compact - --width 40")
  input = """
    # Loop 12, 00:04:31
    ANA: Yo nunca dije que [m1|fuera tu culpa, Luis.|m2]
    LUIS: [m1|¡Claro que sí lo dijiste!|m2] Ayer, en la ce[m3|na.
    MAMÁ: [m3|¡Ya!

    MAMÁ: Siéntense, que se enfría el mole.
    """

  stdout = """
    # Loop 12, 00:04:31
    ANA:   Yo nunca dije que [fuera tu
    LUIS:                    [¡Claro que sí
    ANA+:  culpa, Luis.]
    LUIS+: lo dijiste! ] Ayer, en la ce[na.
    MAMÁ:                              [¡Ya!
    MAMÁ:  Siéntense, que se enfría el mole.

    """

  with_tool(() => {
    expect run_command(command, input: input) == CommandResult { stdout }
  })
}

test "loops stand apart on a compact page" with scenarios {
  input = """
    # Capítulo 3
    # Loop 1
    # calle
    ANA: Hola.
    # pausa
    EVA: Pasa.
    # portazo
    # Loop 2
    # Loop 3
    ANA: Adiós.
    # Loop final
    """

  stdout = """
    # Capítulo 3

    # Loop 1
    # calle
    ANA:  Hola.
    # pausa
    EVA:  Pasa.
    # portazo

    # Loop 2

    # Loop 3
    ANA:  Adiós.
    # Loop final

    """

  with_tool(() => {
    expect run_command("align --compact", input: input) == CommandResult { stdout }
  })
}

test "align prints one loop as it is on the whole compact page" with scenarios {
  command = each("align --compact --loop 12a", "align --loop 12a -w 30 --compact")
  input = dinner.replace("# portazo", "LUIS: Siéntate.\n# portazo")
  stdout = """
    # Loop 012A
    LUIS:       Llegas [tarde.
    ANA:               [Perdón.
    LUIS:       Siéntate.
    # portazo

    """

  with_tool(() => {
    expect run_command(command, input: input) == CommandResult { stdout }
  })
}

test "a compact page doesn't join two overlaps that begin in one column" with scenarios {
  input = "ANA: Hola.\n\nANA: [m1|¡Ay!\nEVA: [m1|¡Uy!\n\nANA: [m2|Perdón.\nEVA: [m2|Pasa.\n"
  stdout = "ANA:  Hola.\nANA:  [¡Ay!\nEVA:  [¡Uy!\n\nANA:  [Perdón.\nEVA:  [Pasa.\n"
  with_tool(() => {
    expect run_command("align --compact", input: input) == CommandResult { stdout }
    expect run_command("unalign", input: stdout) == CommandResult { stdout: input }
  })
}

test "a compact page has the usual warning" with scenarios {
  input = "ANA: No me voy a quedar aquí toda la noche.\nEVA: Otorrinolaringólogo.\n"
  stdout = """
    ANA:  No me voy a
          quedar aquí
          toda la noche.
    EVA:  Otorrinolaringólogo.

    """

  stderr = "overlap: warning: 1 line couldn't be broken to fit a width of 20\n"
  with_tool(() => {
    expect run_command("align --compact --width 20", input: input)
      == CommandResult { stdout, stderr }
  })
}

test "a compact page has the usual refusals" with scenarios {
  input = "ANA: El [color|rojo [cosa|coche\nLUIS: [cosa|¿Cuál? [color|¡No!\n"
  with_tool(() => {
    stderr = run_command("align", input: input).stderr
    expect stderr.contains("impossible order")
    expect run_command("align --compact", input: input) == CommandResult { exit_code: 1, stderr }
    expect run_command("align edit --compact --loop 5")
      == CommandResult { exit_code: 2, stderr: "overlap: the script has no loop 5\n" }
  })
}

test "only align has --compact, and it takes no value" with scenarios {
  command = each("parts --compact", "unalign --compact", "loops --compact", "align --compact=yes")
  with_tool(() => {
    result = run_command(command, input: "ANA: Hola.\n")
    expect result.exit_code == 2 and result.stdout == "" and result.stderr.contains("--compact")
    expect run_command("align --help").stdout.contains("--compact")
  })
}

test "a colon in a direction doesn't end the name" with scenarios {
  input = """
    # Loop 1
    ANA: Hola.
    # Loop 2
    ANA (al teléfono: bajito): Soy yo: Ana.
    LUIS (a las 10:30 (OFF): grita): ¡Ya!
    ANA (al teléfono: bajito)+: Abre.
    """

  stdout = "actor\tloops\twords\tin\nANA\t2\t5\t1, 2\nLUIS\t1\t1\t2\n"
  with_tool(() => {
    expect run_command("loops", input: input) == CommandResult { stdout }
  })
}

test "every command refuses a direction that isn't closed, or doesn't end the name" with scenarios {
  command = each("unalign", "align", "parts", "loops")
  label = each("ANA (OFF", "ANA (OFF) bajito")
  with_tool(() => {
    result = run_command(command, input: "ANA:  Hola.\n\n{label}: Adiós.\n")
    expect result.exit_code == 1 and result.stdout == ""
    expect result.stderr.starts_with("<stdin>:3:1: ") and result.stderr.contains("direction")
  })
}

test "every command refuses an indented line below a timecode, though it has a colon"
    with scenarios {
  command = each("unalign", "align", "parts", "loops")
  input = "ANA:  Escúchame bien.\n# 00:04:31 portazo\n      Te lo digo claro: no vuelvas.\n"
  with_tool(() => {
    result = run_command(command, input: input)
    expect result.exit_code == 1 and result.stdout == ""
    expect result.stderr.starts_with("<stdin>:3:7: ") and result.stderr.contains("indented")
  })
}

test "a speech that only ends with another comes in over it" with scenarios {
  input = "ANA: Llegué a las ocho y no había nadie.|a]\nLUIS: Pues, claro.|a]\n"
  ana = "== ANA ==\n\n> at the start\n    Llegué a las ocho y no había nadie.]\n"
  luis = "== LUIS ==\n\n> over ANA: Llegué a las ocho y no\n    Pues, claro.]\n"
  with_tool(() => {
    expect run_command("parts", input: input) == CommandResult { stdout: "{ana}\n\n{luis}" }
  })
}

test "an actor who has spoken on alone is cued by her own words" with scenarios {
  input = """
    # Loop 1
    LUIS: Yo [a|no.
    ANA: [a|Te estuve esperando hasta las tres de la mañana.
    ANA: Ya vete.
    # Loop 2
    LUIS: Ya [a|me voy.
    ANA: [a|Pues ándale.
    ANA: Y cierra.
    """

  stdout = """
    == ANA ==

    # Loop 1
    > over LUIS: Yo
        [Te estuve esperando hasta las tres de la mañana.

    > after ANA: … hasta las tres de la mañana.
        Ya vete.

    # Loop 2
    > over LUIS: Ya
        [Pues ándale.

    > after LUIS: Ya me voy.
        Y cierra.

    """

  with_tool(() => {
    expect run_command("parts --actor ana", input: input) == CommandResult { stdout }
  })
}

test "a third voice doesn't turn an overlap into a turn" with scenarios {
  page = """
    ANA:   Te dije que no vinieras a esta casa [nunca.
    LUIS:                      Yo sólo [quería [verte.
    EVA:                               [¡Vete!

    """

  input = """
    ANA: Te dije que no vinieras a esta casa [m1|nunca.
    LUIS: Yo sólo [m2|quería [m1|verte.
    EVA: [m2|¡Vete!

    """

  with_tool(() => {
    expect run_command("unalign", input: page) == CommandResult { stdout: input }
    expect run_command("align", input: input) == CommandResult { stdout: page }
    expect run_command("parts -a luis", input: input).stdout
      .starts_with("== LUIS ==\n\n> over ANA: Te dije que no vinieras\n")
  })
}

test "a third voice moves with a speech that only ends with another" with scenarios {
  input = """
    ANA: Te dije que no vinieras a esta casa.|m1]
    LUIS: [m2|Yo sólo quería.|m1]
    EVA: [m2|¡Vete!
    """

  stdout = """
    ANA:   Te dije que no vinieras a esta casa.]
    LUIS:                      [Yo sólo quería.]
    EVA:                       [¡Vete!

    """

  with_tool(() => {
    expect run_command("align", input: input) == CommandResult { stdout }
  })
}

test "a word is broken at its second bracket, and goes on in the next block" with scenarios {
  input = "ANA: Fue tu [a|cul|b]pa.\nLUIS: [a|¡Nunca jamás!|b]\n"
  stdout = """
    ANA:   Fue tu [cul·
    LUIS:         [¡Nunca

    ANA+:        ]pa.
    LUIS+: jamás!]

    """

  with_tool(() => {
    expect run_command("align --width 22", input: input) == CommandResult { stdout }
  })
}

test "unalign lines up brackets by tab stops, and keeps those that end alone" with scenarios {
  input = "ANA:\tYo no\t[fui.]\nLUIS:\t\t[¡Claro que sí!]\n"
  stdout = "ANA: Yo no [m1|fui.|]\nLUIS: [m1|¡Claro que sí!|]\n"
  with_tool(() => {
    expect run_command("unalign", input: input) == CommandResult { stdout }
  })
}

test "a refusal names the file that was read" with scenarios {
  stderr = """
    cena.txt:1:17: this [ lines up with no other bracket in its block
    cena.txt:2:14: this [ lines up with no other bracket in its block

    """

  with_tool(() => {
    scenarios.write_file("cena.txt", "ANA:   Yo nunca [fui.\nLUIS:        [¡Claro!\n")
    expect run_command("unalign cena.txt") == CommandResult { exit_code: 1, stderr }
  })
}

test "each of three voices has a cue for every entrance" with scenarios {
  input = """
    ANA: Te dije que no vinieras a esta casa [m1|nunca.
    LUIS: Yo sólo [m2|quería [m1|verte.
    EVA: [m2|¡Vete!
    """

  stdout = """
    == ANA ==

    > at the start
        Te dije que no vinieras a esta casa
    > over LUIS: Yo sólo quería
        [nunca.


    == LUIS ==

    > over ANA: Te dije que no vinieras
        Yo sólo [quería
    > over ANA: … que no vinieras a esta casa
        [verte.


    == EVA ==

    > over LUIS: Yo sólo
        [¡Vete!

    """

  with_tool(() => {
    expect run_command("parts", input: input) == CommandResult { stdout }
  })
}

test "a narrow part wraps its words, and a cue that ends inside a word" with scenarios {
  input = "ANA: Lo dijiste ayer en la ce[a|na.\nLUIS: [a|¡Yo nunca dije semejante cosa!\n"
  stdout = """
    == LUIS ==

    > over ANA: … en la
    > ce-
        [¡Yo nunca dije
        semejante cosa!

    """

  with_tool(() => {
    expect run_command("parts --actor luis --cue-words 3 --width 20", input: input)
      == CommandResult { stdout }
  })
}

test "an overlap waits for a speech that's listed inside it and meets nobody" with scenarios {
  input = "ANA: Yo [a|no fui, te [b|lo juro.\nLUIS: [a|¡Ja!\nEVA: Calma.\nLUIS: [b|¡Mientes!\n"
  stdout = """
    ANA:   Yo [no fui, te
    LUIS:     [¡Ja!

    EVA:   Calma.

    ANA+:  [lo juro.
    LUIS:  [¡Mientes!

    """

  with_tool(() => {
    expect run_command("align", input: input) == CommandResult { stdout }
  })
}

test "the loop start has the notes and speeches above the first heading" with scenarios {
  input = "# Capítulo 1\nNARRADOR: Era de noche.\n# Loop 1\nANA: Hola.\n"
  stdout = "# Capítulo 1\n\nNARRADOR:  Era de noche.\n"
  with_tool(() => {
    expect run_command("align --loop start", input: input) == CommandResult { stdout }
  })
}

test "an actor who isn't in the cast exits with 2" with scenarios {
  stderr = "overlap: eva isn't in the cast (ANA, LUIS)\n"
  with_tool(() => {
    expect run_command("parts --actor eva", input: "ANA: Hola.\nLUIS: Adiós.\n")
      == CommandResult { exit_code: 2, stderr }
  })
}
