// These tests run the real main on a simulated machine. They cover input, output and warnings, and
// commands/ has a file for each other subject.
import server/scenarios { CommandResult, run_command }

const on_the_page = "ANA:   Yo no [fui.  ]\nLUIS:        [¡Claro]\n"
const to_edit = "ANA: Yo no [m1|fui.|m2]\nLUIS: [m1|¡Claro|m2]\n"

pub const dinner = """
  # Loop 11
  ANA (OFF): Ya llegué.
  EVA: Pasa.
  # Loop 012A
  LUIS: Llegas [a|tarde.
  ANA: [a|Perdón.
  # portazo
  # Loop 13
  EVA: A cenar.
  """

// The machine has one short script in both notations, as the files "page" and "edit".
pub fn with_tool(scene: fn()) {
  scenarios.run(main, autostart: false, files: [("page", on_the_page), ("edit", to_edit)], scene)
}

test "unalign reads a file or standard input" with scenarios {
  with_tool(() => {
    expect run_command("unalign page") == CommandResult { stdout: to_edit }
    expect run_command("unalign", input: on_the_page) == CommandResult { stdout: to_edit }
    expect run_command("unalign -", input: on_the_page) == CommandResult { stdout: to_edit }
  })
}

test "a refused script prints nothing, and exits with 1" with scenarios {
  with_tool(() => {
    stderr = "<stdin>:2:4: this [ lines up with no other bracket in its block\n"
    expect run_command("unalign", input: "A: x\nB: [y") == CommandResult { exit_code: 1, stderr }
  })
}

test "a refusal names the file that was read" with scenarios {
  stderr = """
    cena.txt:1:17: this [ lines up with no other bracket in its block
    cena.txt:2:14: this [ lines up with no other bracket in its block

    """

  with_tool(() => {
    scenarios.write_file("cena.txt", "ANA:   Yo nunca [fui.\nLUIS:        [¡Claro!\n")
    expect run_command("unalign cena.txt") == CommandResult { exit_code: 1, stderr }
  })
}

test "input that can't be read exits with 2" with scenarios {
  with_tool(() => {
    expect run_command("unalign x")
      == CommandResult { exit_code: 2, stderr: "overlap: \"x\": no such file or folder\n" }
    expect run_command("unalign", input: [0xf1])
      == CommandResult { exit_code: 2, stderr: "overlap: save the script as UTF-8 text first\n" }
  })
}

test "align rebuilds the page, and warns of lines that can't fit" with scenarios {
  with_tool(() => {
    expect run_command("align edit") == CommandResult { stdout: on_the_page }
    expect run_command("align -w 8", input: "A: no, jamás") == CommandResult {
      stdout: "A:  no,\n    jamás\n",
      stderr: "overlap: warning: 1 line couldn't be broken to fit a width of 8\n",
    }

    expect run_command("align edit -w 0").exit_code == 2
  })
}

test "the warning counts columns, in notes and in parts too" with scenarios {
  with_tool(() => {
    warning = "overlap: warning: 1 line couldn't be broken to fit a width of 8\n"
    expect run_command("align -w 8", input: "A: cafe\u{301}").stderr == ""
    expect run_command("align -w 8", input: "A: 漢字x").stderr == warning
    expect run_command("align -w 8", input: "#\tx\nA: a").stderr == warning
    expect run_command("parts -w 8", input: "A: nada").stderr == ""
    expect run_command("parts -w 8", input: "A: nunca").stderr == warning
  })
}
