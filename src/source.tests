import ./samples { short_runs }

// Shows each speech as its actor and its tokens, with each bracket's column.
fn outline(text: Str) -> Text {
  source = parse(text) catch refused { return refused.report("in") }
  source.drafts
    .map(draft => "{source.actors[draft.actor]}={draft.tokens.map(shown).join("")}")
    .join("")
}

fn shown(token: Token) -> Text {
  match token.kind {
    :text(text) => text
    :bracket(side) => "{side.symbol}{token.at.column}"
    :space => " "
    :line_end => "/"
  }
}

test "a speech goes on below its name, or after NAME+" {
  expect outline("ANA: uno\n     dijo: #2\nLUIS: no\n\nANA+: tres")
    == "ANA=uno/dijo: #2/tres/LUIS=no/"
}

test "a line continues a speech once it's past the name, unless a note comes between" {
  expect outline("ANA: x\n    B: y") == "ANA=x/B: y/"
  expect outline("ANA: x\n   B: y") == "ANA=x/B=y/"
  expect outline("ANA: x\n# nota\n    y").starts_with("in:3:5: expected \"NAME:\"")
}

const partings: List<Text> = ["", "\n", " \t\n", "# nota\n", "\n\t\t# nota\n", "# Loop 2\n\n"]

test "a line makes a new actor just when it isn't indented past the last name above" {
  for label in ["ANA", "  ANA", "ANA+", "ANA (a: b)"] {
    for parting in partings {
      for indent in 0..14 {
        above = "RODRIGO: x\nANA: x\n{label}: x\n{parting}"
        text = "{above}{" ".repeat(indent)}EVA: y"
        if indent <= label.size {
          expect parse(text).actors == ["RODRIGO", "ANA", "EVA"]
        } else if parting == "" {
          expect parse(text).actors == ["RODRIGO", "ANA"]
        } else {
          expect outline(text).starts_with("in:{above.count("\n") + 1}:{indent + 1}: ")
          expect outline(text).contains("indented")
        }
      }
    }
  }
}

test "below a note or a blank line, an indented note is a note and an indented + is refused" {
  parting = each(partings[1..])
  expect parse("A: x\n{parting}\t# Loop 3\nB: y").loops.last()?.name == "3"
  expect outline("A: x\n{parting}\tA+: y").contains("indented")
  expect outline("{parting}\tA: x") == "A=x/"
}

test "names that are set flush right begin their own speeches" {
  expect outline("RODRIGO: uno\n    ANA: dos") == "RODRIGO=uno/ANA=dos/"
}

test "a name is the same whatever its case, spacing or way of typing an accent" {
  expect parse("TÍA  LOLA: a\nti\u{301}a lola : b\nTIA LOLA: c").actors == ["TÍA LOLA", "TIA LOLA"]
}

// Each speech's actor and direction.
fn speakers(text: Str) -> List<Text> {
  source = parse(text)
  source.drafts.map(draft => "{source.actors[draft.actor]}|{draft.direction else ""}")
}

test "a direction runs from a name's first parenthesis to its end" {
  expect speakers("Ana(OFF): a\nANA  ( ríe,\t bajo ) y (V.O.) : b\nANA\u{a0}(x)\u{a0}: c\nANA: d")
    == ["Ana|(OFF)", "Ana|( ríe, bajo ) y (V.O.)", "Ana|(x)", "Ana|"]
}

test "any other name with parentheses is all actor" {
  name = each("(TODOS)", "(TODOS) (OFF)", "(TODOS) 2", "(A: B)", "ANA)", "\u{a0}(OFF)")
  expect speakers("{name}: x") == ["{name}|"]
}

test "a direction that's left open or isn't last is refused" {
  line = each("ANA (OFF) 2: x", "ANA (OFF: x", "(TODOS: x", "ANA (OFF: x)", "ANA (OFF+: x")
  expect outline("ANA: x\n{line}").starts_with("in:2:1: a direction has to be closed")
}

fn is_closed(text: Str) -> Bool {
  var left = text.replace(":", "").replace("x", "").replace(" ", "")
  while left.contains("()") { left = left.replace("()", "") }
  not left.has('(')
}

test "whatever follows an actor's parenthesis, the speech is hers or its direction is refused" {
  for run in short_runs("():x ") {
    rest = "({run}: x"
    colon = List
      .filled_by(rest.size, at => at)
      .first_where(at => rest[at] == ':' and is_closed(rest[..at]))
    direction = rest[..colon else 0].words().list().join(" ")
    if direction.ends_with(")") {
      expect speakers("ANA {rest}") == ["ANA|{direction}"]
    } else {
      expect outline("ANA {rest}").starts_with("in:1:1: a direction")
    }
  }
}

test "a direction before a + has to be that of the actor's latest speech" {
  expect outline("A (RÍE  MÁS): x\nA+: y\na(ri\u{301}e más) +: z") == "A=x/y/z/"
  expect outline("A (OFF): x\nA (RÍE): y\nA (OFF)+: z")
    == "in:3:1: A's latest speech, on line 2, doesn't have the direction (OFF)"
}

test "columns are counted as they're seen" {
  expect outline("Ñ: ¿e\u{301}漢 [x]") == "Ñ=¿e\u{301}漢 [9x]11/"
  expect outline("A:\tx\t[y") == "A=x [17y/"
  expect outline("\u{feff}A: [x\r\n\u{feff}B: [y\r\n") == "A=[4x/B=[4y/"
}

test "notes go with the speech below them" {
  source = parse("# uno [\n\n# dos\nA: x\n# fin")
  expect source.drafts[0].notes == ["# uno [", "# dos"]
  expect source.last_notes == ["# fin"]
}

test "a line that belongs to nobody is refused" {
  line = each("ESCENA 1", ": x", "+: x", "A++: x", "A+ (OFF): x", "[a: x", "TC 00:01:02")
  expect outline("A: x\n{line}").starts_with("in:2:1: expected \"NAME:\"")
  expect outline("A: x\n\n   y").starts_with("in:3:4: expected \"NAME:\"")
  expect outline("A: x\nB+: y") == "in:2:1: B has no earlier speech to continue"
}

expect outline("A: é\u{1b}x") == "in:1:5: remove the control character U+001B"

test "a line of invisible characters is blank, unless it's indented as part of a speech" {
  expect outline("A: x\n   \u{200b}\n   y") == "A=x/\u{200b}/y/"
  expect parse("A: x\n\u{a0}\nB: y").drafts[1].tokens[0].block == 1
}

// A name that kept the mark would lose it on the page, and read back as someone else's or as a
// note.
test "byte order marks in a line's indentation aren't part of its name or note" {
  indent = each(" \u{feff}", "\u{feff}\u{feff}\u{feff}")
  expect outline("ANA: x\n{indent}ANA: y") == "ANA=x/ANA=y/"
  expect parse("ANA: x\n{indent}# TC: y").last_notes == ["# TC: y"]
}

test "a loop runs down to the next heading, and may be empty" {
  source = parse("A: a\n# Loop 09\n# nota\nB: b\nA: c\n \u{feff}# Loop 1\n#loop 9B, fin\nA: d")
  expect source.loops.map(each => each.name) == ["start", "09", "1", "9B"]
  expect source.drafts.map(draft => draft.loop_index) == [0, 1, 1, 3]
}

test "a line that continues a speech is no heading" {
  expect outline("# Loop 1\nA: x\n   # Loop 1") == "A=x/# Loop 1/"
}
