// The option --loop.
import server/scenarios { CommandResult, run_command }
import /src/main { dinner, with_tool }

test "align prints one loop as it is on the whole page" with scenarios {
  stdout = """
    # Loop 012A

    LUIS:       Llegas [tarde.
    ANA:               [Perdón.

    # portazo

    """

  with_tool(() => {
    expect run_command("align --loop 12a", input: dinner) == CommandResult { stdout }
  })
}

test "parts prints one loop's actors, in the order of the whole cast" with scenarios {
  ana = "== ANA ==\n\n# Loop 012A\n> over LUIS: Llegas\n    [Perdón.\n"
  luis = "== LUIS ==\n\n# Loop 012A\n> at the start\n    Llegas [tarde.\n"
  with_tool(() => {
    expect run_command("parts --loop 12A", input: dinner)
      == CommandResult { stdout: "{ana}\n\n{luis}" }
    expect run_command("parts --loop 0012a -a luis", input: dinner)
      == CommandResult { stdout: luis }
  })
}

test "an empty loop has its notes on the page, and no parts" with scenarios {
  input = "# Loop 1\n# nota\n# Loop 2\nA: x"
  with_tool(() => {
    expect run_command("align --loop 1", input: input)
      == CommandResult { stdout: "# Loop 1\n# nota\n" }
    expect run_command("parts --loop 1", input: input) == CommandResult {}
  })
}

test "the loop start has the notes and speeches above the first heading" with scenarios {
  input = "# Capítulo 1\nNARRADOR: Era de noche.\n# Loop 1\nANA: Hola.\n"
  stdout = "# Capítulo 1\n\nNARRADOR:  Era de noche.\n"
  with_tool(() => {
    expect run_command("align --loop start", input: input) == CommandResult { stdout }
  })
}

test "a script with no headings is all the loop start" with scenarios {
  command = each("align edit", "parts edit")
  with_tool(() => {
    expect run_command("{command} --loop start") == run_command(command)
    expect run_command("{command} --loop START") == run_command(command)
  })
}

test "a retake warns of its own wide lines alone" with scenarios {
  input = "# Loop 1\nA: no\n# Loop 2\nA: jamás"
  with_tool(() => {
    expect run_command("align -w 8 --loop 1", input: input).stderr == ""
    expect run_command("align -w 8 --loop 2", input: input).stderr.contains("1 line couldn't")
  })
}

test "an unknown loop exits with 2" with scenarios {
  command = each("align", "parts")
  name = each("12", "start")
  stderr = "overlap: the script has no loop {name}\n"
  with_tool(() => {
    expect run_command("{command} --loop {name}", input: "# título\n{dinner}")
      == CommandResult { exit_code: 2, stderr }
  })
}

test "an actor with no speech in the loop exits with 2, whether or not she's in the cast"
    with scenarios {
  name = each("EVA", "NADIE")
  stderr = "overlap: {name} has no speech in loop 012A\n"
  with_tool(() => {
    expect run_command("parts --loop 12a -a {name}", input: dinner)
      == CommandResult { exit_code: 2, stderr }
  })
}

test "a retake is refused for a fault in any loop" with scenarios {
  command = each(
    "align --loop 11",
    "parts --loop 11",
    "align --loop 5",
    "parts --loop 5",
    "parts --loop 11 -a luis",
  )
  fault = each("A: [a|x|b]\nB: [b|y|a]", "A: [a|x", "# Loop 13")
  with_tool(() => {
    result = run_command(command, input: "{dinner}\n{fault}")
    expect result.exit_code == 1 and result.stdout == ""
  })
}
