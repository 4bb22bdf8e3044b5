// Actors' parts and their cues.
import server/scenarios { CommandResult, run_command }
import /src/main { with_tool }

test "parts prints everyone, or the one actor who's asked for" with scenarios {
  with_tool(() => {
    ana = "== ANA ==\n\n> at the start\n    Yo no [fui.]\n"
    luis = "== LUIS ==\n\n> over ANA: Yo no\n    [¡Claro]\n"
    expect run_command("parts edit") == CommandResult { stdout: "{ana}\n\n{luis}" }
    expect run_command("parts edit --actor luis") == CommandResult { stdout: luis }
    expect run_command("parts edit --cue-words 1").stdout.contains("> over ANA: … no\n")
    expect run_command("parts edit -a EVA")
      == CommandResult { exit_code: 2, stderr: "overlap: EVA isn't in the cast (ANA, LUIS)\n" }
    expect run_command("parts", input: "A: [a|x|b]\nB: [b|y|a]").exit_code == 1
  })
}

test "an actor who isn't in the cast exits with 2" with scenarios {
  stderr = "overlap: eva isn't in the cast (ANA, LUIS)\n"
  with_tool(() => {
    expect run_command("parts --actor eva", input: "ANA: Hola.\nLUIS: Adiós.\n")
      == CommandResult { exit_code: 2, stderr }
  })
}

test "a narrow part wraps its words, and a cue that ends inside a word" with scenarios {
  input = "ANA: Lo dijiste ayer en la ce[a|na.\nLUIS: [a|¡Yo nunca dije semejante cosa!\n"
  stdout = """
    == LUIS ==

    > over ANA: … en la
    > ce-
        [¡Yo nunca dije
        semejante cosa!

    """

  with_tool(() => {
    expect run_command("parts --actor luis --cue-words 3 --width 20", input: input)
      == CommandResult { stdout }
  })
}

test "each of three voices has a cue for every entrance" with scenarios {
  input = """
    ANA: Te dije que no vinieras a esta casa [m1|nunca.
    LUIS: Yo sólo [m2|quería [m1|verte.
    EVA: [m2|¡Vete!
    """

  stdout = """
    == ANA ==

    > at the start
        Te dije que no vinieras a esta casa
    > over LUIS: Yo sólo quería
        [nunca.


    == LUIS ==

    > over ANA: Te dije que no vinieras
        Yo sólo [quería
    > over ANA: … que no vinieras a esta casa
        [verte.


    == EVA ==

    > over LUIS: Yo sólo
        [¡Vete!

    """

  with_tool(() => {
    expect run_command("parts", input: input) == CommandResult { stdout }
  })
}

test "a speech that only ends with another comes in over it" with scenarios {
  input = "ANA: Llegué a las ocho y no había nadie.|a]\nLUIS: Pues, claro.|a]\n"
  ana = "== ANA ==\n\n> at the start\n    Llegué a las ocho y no había nadie.]\n"
  luis = "== LUIS ==\n\n> over ANA: Llegué a las ocho y no\n    Pues, claro.]\n"
  with_tool(() => {
    expect run_command("parts", input: input) == CommandResult { stdout: "{ana}\n\n{luis}" }
  })
}

test "an actor who has spoken on alone is cued by her own words" with scenarios {
  input = """
    # Loop 1
    LUIS: Yo [a|no.
    ANA: [a|Te estuve esperando hasta las tres de la mañana.
    ANA: Ya vete.
    # Loop 2
    LUIS: Ya [a|me voy.
    ANA: [a|Pues ándale.
    ANA: Y cierra.
    """

  stdout = """
    == ANA ==

    # Loop 1
    > over LUIS: Yo
        [Te estuve esperando hasta las tres de la mañana.

    > after ANA: … hasta las tres de la mañana.
        Ya vete.

    # Loop 2
    > over LUIS: Ya
        [Pues ándale.

    > after LUIS: Ya me voy.
        Y cierra.

    """

  with_tool(() => {
    expect run_command("parts --actor ana", input: input) == CommandResult { stdout }
  })
}
