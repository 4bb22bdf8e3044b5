// Headings, and the table of each actor's loops.
import server/scenarios { CommandResult, run_command }
import /src/main { with_tool }

test "unalign numbers points through the file, and begins a speech after a heading" with scenarios {
  input = """
    # Loop 1
    ANA (OFF): Ya [voy.
    LUIS:         [¡Ana!
    #loop 2
    ANA+:      Un [momento.
    EVA:          [¡Corre!
    """

  stdout = """
    # Loop 1
    ANA (OFF): Ya [m1|voy.
    LUIS: [m1|¡Ana!

    #loop 2
    ANA (OFF): Un [m2|momento.
    EVA: [m2|¡Corre!

    """

  with_tool(() => {
    expect run_command("unalign", input: input) == CommandResult { stdout }
  })
}

test "another loop may reuse a point's name" with scenarios {
  input = """
    # Loop 1
    ANA: Yo no [a|fui.
    LUIS: [a|¡Sí!
    # Loop 2
    LUIS: Te [a|vi.
    ANA: [a|¡Mientes!
    """

  stdout = """
    # Loop 1

    ANA:   Yo no [fui.
    LUIS:        [¡Sí!

    # Loop 2

    LUIS:  Te [vi.
    ANA:      [¡Mientes!

    """

  with_tool(() => {
    expect run_command("align", input: input) == CommandResult { stdout }
  })
}

test "a part has each loop's heading, and no note or cue from another loop" with scenarios {
  input = """
    # Loop 1
    # calle
    ANA: Hola.
    # Loop 2, 00:00:20
    # cocina
    LUIS: ¿Quién es?
    # pausa
    ANA: Soy yo.
    # portazo
    # Loop 3
    # Loop 4
    ANA: [a|¡Ay!
    LUIS: [a|¡Uy!
    """

  stdout = """
    == ANA ==

    # Loop 1
    # calle
    > at the start
        Hola.

    # Loop 2, 00:00:20
    # pausa
    > after LUIS: ¿Quién es?
        Soy yo.

    # Loop 4
    > with LUIS, at the start
        [¡Ay!


    == LUIS ==

    # Loop 2, 00:00:20
    # cocina
    > at the start
        ¿Quién es?

    # Loop 4
    > with ANA, at the start
        [¡Uy!

    """

  with_tool(() => {
    expect run_command("parts", input: input) == CommandResult { stdout }
  })
}

test "loops counts each actor's loops and words" with scenarios {
  input = """
    NARRADOR: Capítulo uno.
    # Loop 09
    ANA (OFF): Ayer — en la ce[a|na.
    LUIS: [a|(risas) ¡Ya!
    ana: Bueno.
    # Loop 10
    # Loop 9B, 00:04:31
    ANA+: Me voy.
    # Loop final
    NARRADOR: …
    """

  stdout = "actor\tloops\twords\tin\nNARRADOR\t2\t2\tstart, 9B\nANA\t2\t7\t09, 9B\nLUIS\t1\t2\t09\n"
  with_tool(() => {
    expect run_command("loops", input: input) == CommandResult { stdout }
    expect run_command("loops edit").stdout.ends_with("\nANA\t1\t3\tstart\nLUIS\t1\t1\tstart\n")
  })
}

test "every command refuses a repeated loop number" with scenarios {
  command = each("unalign", "align", "parts", "loops")
  input = "# Loop 7a\nANA: Hola.\n\n# LOOP 007A, 00:01:10\nLUIS: Adiós.\n"
  stderr = "<stdin>:4:1: loop 007A has two headings, on line 1 and line 4\n"
  with_tool(() => {
    expect run_command(command, input: input) == CommandResult { exit_code: 1, stderr }
  })
}

test "loops refuses a point's name that's used once in its loop" with scenarios {
  input = "# Loop 1\nANA: Yo no [a|fui.\nLUIS: [a|¡Sí!\n# Loop 2\nEVA: [a|¡Basta!\n"
  stderr = "<stdin>:5:6: no other bracket in loop 2 has the meeting point \"a\"\n"
  with_tool(() => {
    expect run_command("loops", input: input) == CommandResult { exit_code: 1, stderr }
  })
}
