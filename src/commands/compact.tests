// The option --compact.
import server/scenarios { CommandResult, run_command }
import /src/main { dinner, with_tool }

test "a compact page has no blank lines between speeches" with scenarios {
  input = "ANA: Hola.\nLUIS: ¿Quién es?\n\nANA: Soy yo.\nANA: Abre.\n"
  stdout = "ANA:   Hola.\nLUIS:  ¿Quién es?\nANA:   Soy yo.\nANA:   Abre.\n"
  with_tool(() => {
    expect run_command("align --compact", input: input) == CommandResult { stdout }
    expect run_command("align --compact", input: "") == CommandResult {}
  })
}

test "a compact page has the usual page's lines at its width" with scenarios {
  command = each("align --width 40 --compact", "align --compact - --width 40")
  input = """
    # Loop 12, 00:04:31
    ANA: Yo nunca dije que [m1|fuera tu culpa, Luis.|m2]
    LUIS: [m1|¡Claro que sí lo dijiste!|m2] Ayer, en la ce[m3|na.
    MAMÁ: [m3|¡Ya!

    MAMÁ: Siéntense, que se enfría el mole.
    """

  stdout = """
    # Loop 12, 00:04:31
    ANA:   Yo nunca dije que [fuera tu
    LUIS:                    [¡Claro que sí
    ANA+:  culpa, Luis.]
    LUIS+: lo dijiste! ] Ayer, en la ce[na.
    MAMÁ:                              [¡Ya!
    MAMÁ:  Siéntense, que se enfría el mole.

    """

  with_tool(() => {
    expect run_command(command, input: input) == CommandResult { stdout }
  })
}

test "loops stand apart on a compact page" with scenarios {
  input = """
    # Capítulo 3
    # Loop 1
    # calle
    ANA: Hola.
    # pausa
    EVA: Pasa.
    # portazo
    # Loop 2
    # Loop 3
    ANA: Adiós.
    # Loop final
    """

  stdout = """
    # Capítulo 3

    # Loop 1
    # calle
    ANA:  Hola.
    # pausa
    EVA:  Pasa.
    # portazo

    # Loop 2

    # Loop 3
    ANA:  Adiós.
    # Loop final

    """

  with_tool(() => {
    expect run_command("align --compact", input: input) == CommandResult { stdout }
  })
}

test "align prints one loop as it is on the whole compact page" with scenarios {
  command = each("align --compact --loop 12a", "align --loop 12a -w 30 --compact")
  input = dinner.replace("# portazo", "LUIS: Siéntate.\n# portazo")
  stdout = """
    # Loop 012A
    LUIS:       Llegas [tarde.
    ANA:               [Perdón.
    LUIS:       Siéntate.
    # portazo

    """

  with_tool(() => {
    expect run_command(command, input: input) == CommandResult { stdout }
  })
}

test "a compact page doesn't join two overlaps that begin in one column" with scenarios {
  input = "ANA: Hola.\n\nANA: [m1|¡Ay!\nEVA: [m1|¡Uy!\n\nANA: [m2|Perdón.\nEVA: [m2|Pasa.\n"
  stdout = "ANA:  Hola.\nANA:  [¡Ay!\nEVA:  [¡Uy!\n\nANA:  [Perdón.\nEVA:  [Pasa.\n"
  with_tool(() => {
    expect run_command("align --compact", input: input) == CommandResult { stdout }
    expect run_command("unalign", input: stdout) == CommandResult { stdout: input }
  })
}

test "a compact page has the usual warning" with scenarios {
  input = "ANA: No me voy a quedar aquí toda la noche.\nEVA: Otorrinolaringólogo.\n"
  stdout = """
    ANA:  No me voy a
          quedar aquí
          toda la noche.
    EVA:  Otorrinolaringólogo.

    """

  stderr = "overlap: warning: 1 line couldn't be broken to fit a width of 20\n"
  with_tool(() => {
    expect run_command("align --compact --width 20", input: input)
      == CommandResult { stdout, stderr }
  })
}

test "a compact page has the usual refusals" with scenarios {
  input = "ANA: El [color|rojo [cosa|coche\nLUIS: [cosa|¿Cuál? [color|¡No!\n"
  with_tool(() => {
    stderr = run_command("align", input: input).stderr
    expect stderr.contains("impossible order")
    expect run_command("align --compact", input: input) == CommandResult { exit_code: 1, stderr }
    expect run_command("align edit --compact --loop 5")
      == CommandResult { exit_code: 2, stderr: "overlap: the script has no loop 5\n" }
  })
}

test "only align has --compact, and it takes no value" with scenarios {
  command = each("parts --compact", "unalign --compact", "loops --compact", "align --compact=yes")
  with_tool(() => {
    result = run_command(command, input: "ANA: Hola.\n")
    expect result.exit_code == 2 and result.stdout == "" and result.stderr.contains("--compact")
    expect run_command("align --help").stdout.contains("--compact")
  })
}
