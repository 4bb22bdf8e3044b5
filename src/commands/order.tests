// Who speaks when, and orders that are impossible.
import server/scenarios { CommandResult, run_command }
import /src/main { with_tool }

test "a third voice doesn't turn an overlap into a turn" with scenarios {
  page = """
    ANA:   Te dije que no vinieras a esta casa [nunca.
    LUIS:                      Yo sólo [quería [verte.
    EVA:                               [¡Vete!

    """

  input = """
    ANA: Te dije que no vinieras a esta casa [m1|nunca.
    LUIS: Yo sólo [m2|quería [m1|verte.
    EVA: [m2|¡Vete!

    """

  with_tool(() => {
    expect run_command("unalign", input: page) == CommandResult { stdout: input }
    expect run_command("align", input: input) == CommandResult { stdout: page }
    expect run_command("parts -a luis", input: input).stdout
      .starts_with("== LUIS ==\n\n> over ANA: Te dije que no vinieras\n")
  })
}

test "a third voice moves with a speech that only ends with another" with scenarios {
  input = """
    ANA: Te dije que no vinieras a esta casa.|m1]
    LUIS: [m2|Yo sólo quería.|m1]
    EVA: [m2|¡Vete!
    """

  stdout = """
    ANA:   Te dije que no vinieras a esta casa.]
    LUIS:                      [Yo sólo quería.]
    EVA:                       [¡Vete!

    """

  with_tool(() => {
    expect run_command("align", input: input) == CommandResult { stdout }
  })
}

test "an overlap waits for a speech that's listed inside it and meets nobody" with scenarios {
  input = "ANA: Yo [a|no fui, te [b|lo juro.\nLUIS: [a|¡Ja!\nEVA: Calma.\nLUIS: [b|¡Mientes!\n"
  stdout = """
    ANA:   Yo [no fui, te
    LUIS:     [¡Ja!

    EVA:   Calma.

    ANA+:  [lo juro.
    LUIS:  [¡Mientes!

    """

  with_tool(() => {
    expect run_command("align", input: input) == CommandResult { stdout }
  })
}

test "unalign refuses columns that demand an impossible order" with scenarios {
  with_tool(() => {
    stderr = """
      <stdin>:1:4: these meeting points demand an impossible order:
        A reaches "m1" (line 1, column 4) before "m2" (line 1, column 7)
        B reaches "m2" (line 2, column 7) before "m1" (line 3, column 4)
      <stdin>:1:4: if brackets share a column by chance, put a blank line between their overlaps

      """

    expect run_command("unalign", input: "A: [a [b\nB:    [c\n   [d")
      == CommandResult { exit_code: 1, stderr }
  })
}

test "align refuses an impossible order" with scenarios {
  with_tool(() => {
    result = run_command("align", input: "A: [a|x|b]\nB: [b|y|a]")
    expect result.exit_code == 1 and result.stdout == ""
    expect result.stderr.contains("impossible order")
  })
}

test "a direction doesn't free a speech from its actor's order" with scenarios {
  input = "ANA: Uno [a|dos\nANA (OFF): tres [b|cuatro\nLUIS: [b|x y [a|z\n"
  stderr = """
    <stdin>:1:10: these meeting points demand an impossible order:
      ANA reaches "a" (line 1, column 10) before "b" (line 2, column 17)
      LUIS reaches "b" (line 3, column 7) before "a" (line 3, column 14)

    """

  with_tool(() => {
    expect run_command("align", input: input) == CommandResult { exit_code: 1, stderr }
  })
}
