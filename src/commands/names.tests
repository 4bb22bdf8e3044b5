// Actors' names, their directions and the lines that continue a speech.
import server/scenarios { CommandResult, run_command }
import /src/main { with_tool }

test "a page labels a speech with its actor's first spelling and its direction" with scenarios {
  input = """
    ANA: Hola.
    ana(OFF): Yo nunca dije que [a|fuera tu culpa, Luis.|b]
    LUIS: [a|¡Claro que sí lo dijiste!|b]
    """

  stdout = """
    ANA:        Hola.

    ANA (OFF):  Yo nunca dije que [fuera tu
    LUIS:                         [¡Claro que sí

    ANA (OFF)+: culpa, Luis.]
    LUIS+:      lo dijiste! ]

    """

  with_tool(() => {
    expect run_command("align --width 44", input: input) == CommandResult { stdout }
  })
}

test "an actor's part has her speeches under every direction" with scenarios {
  input = """
    ANA: Hola, Luis.
    LUIS: ¿Dónde estás?
    ANA (OFF): En la [a|cocina.
    LUIS: [a|Ya voy para allá.
    ANA: Aquí.
    """

  stdout = """
    == ANA ==

    > at the start
        Hola, Luis.

    > after LUIS: ¿Dónde estás?
        (OFF) En la [cocina.

    > after LUIS: Ya voy para allá.
        Aquí.

    """

  with_tool(() => {
    expect run_command("parts --actor ana", input: input) == CommandResult { stdout }
    expect run_command("parts --actor \"ana (off)\"", input: input) == CommandResult { stdout }
  })
}

test "a colon in a direction doesn't end the name" with scenarios {
  input = """
    # Loop 1
    ANA: Hola.
    # Loop 2
    ANA (al teléfono: bajito): Soy yo: Ana.
    LUIS (a las 10:30 (OFF): grita): ¡Ya!
    ANA (al teléfono: bajito)+: Abre.
    """

  stdout = "actor\tloops\twords\tin\nANA\t2\t5\t1, 2\nLUIS\t1\t1\t2\n"
  with_tool(() => {
    expect run_command("loops", input: input) == CommandResult { stdout }
  })
}

test "every command refuses a direction that isn't closed, or doesn't end the name" with scenarios {
  command = each("unalign", "align", "parts", "loops")
  label = each("ANA (OFF", "ANA (OFF) bajito")
  with_tool(() => {
    result = run_command(command, input: "ANA:  Hola.\n\n{label}: Adiós.\n")
    expect result.exit_code == 1 and result.stdout == ""
    expect result.stderr.starts_with("<stdin>:3:1: ") and result.stderr.contains("direction")
  })
}

test "a speech is continued with its own direction, or with none" with scenarios {
  input = """
    ANA (OFF):  Estoy en [la
    LUIS:                [¿Dónde

    ANA+:       cocina.
    LUIS+:      estás?

    Ana (off)+: Ven.

    Ana:        Aquí.

    (TODOS):    ¡Sorpresa!
    """

  stdout = """
    ANA (OFF): Estoy en [m1|la cocina. Ven.
    LUIS: [m1|¿Dónde estás?

    ANA: Aquí.

    (TODOS): ¡Sorpresa!

    """

  with_tool(() => {
    expect run_command("unalign", input: input) == CommandResult { stdout }
  })
}

test "a speech isn't continued with another direction" with scenarios {
  input = "ANA (OFF):  Ya voy.\n\nANA:        Aquí estoy,\n\nANA (OFF)+: Luis.\n"
  stderr = "<stdin>:5:1: ANA's latest speech, on line 3, doesn't have the direction (OFF)\n"
  with_tool(() => {
    expect run_command("unalign", input: input) == CommandResult { exit_code: 1, stderr }
  })
}

test "every command refuses an indented line below a timecode, though it has a colon"
    with scenarios {
  command = each("unalign", "align", "parts", "loops")
  input = "ANA:  Escúchame bien.\n# 00:04:31 portazo\n      Te lo digo claro: no vuelvas.\n"
  with_tool(() => {
    result = run_command(command, input: input)
    expect result.exit_code == 1 and result.stdout == ""
    expect result.stderr.starts_with("<stdin>:3:7: ") and result.stderr.contains("indented")
  })
}
