// The editable notation, in which each bracket carries its meeting point's name: [m1|words|m2]
import unicode
import ./refusal { Refusal }
import ./script { Atom, Mark, Piece, Script, Speech, build, stray_tie, tie }
import ./source { Side, Token }

pub fn parse(text: Str) -> Script {
  script = build(source.parse(text), interpret)
  script.refuse_lone_brackets((point, _, own_loop) => {
    if point.name.is_empty() { return none }
    scope = if own_loop.heading is none { "" } else { " in loop {own_loop.name}" }
    "no other bracket{scope} has the meeting point \"{point.name}\""
  })

  script
}

fn interpret(tokens: [Token]) -> List<Atom> {
  var atoms = List<Atom>(), index = 0
  while index < tokens.size {
    token = tokens[index]
    index += 1
    match token.kind {
      :space | :line_end => atoms.push(:space)
      :text(text) => atoms.push(spoken(token, text))
      :bracket(:opening) => {
        :text(text) = tokens[index].kind else fail unnamed(token)
        (name, some(letters)) = text.cut('|') else fail unnamed(token)
        if name.is_empty() { fail unnamed(token) }
        atoms.push(mark(:opening, token, name))
        if not letters.is_empty() { atoms.push(spoken(token, letters)) }
        index += 1
      }
      :bracket(:closing) => {
        some(:letters(text)) = atoms.pop() else fail unnamed(token)
        (letters, some(name)) = text.cut_last('|') else fail unnamed(token)
        if not letters.is_empty() { atoms.push(spoken(token, letters)) }
        atoms.push(mark(:closing, token, name))
      }
    }
  }

  atoms
}

fn spoken(token: Token, letters: Str) -> Atom {
  if letters.ends_with(tie) { fail stray_tie(token.at) }
  :letters(letters)
}

fn mark(side: Side, token: Token, name: Str) -> Atom {
  key: Text? = if name.is_empty() { none } else { unicode.name_key(name) }
  :mark(Mark { side, at: token.at, key, name })
}

fn unnamed(token: Token) -> Refusal {
  Refusal(token.at, "in an editable script, a bracket names its meeting point, as in [m1|words|m2]")
}

// Writes a speech on each line, and keeps speeches that overlap in one paragraph.
pub fn write(script: Script) -> Text {
  var text = ""
  for index, speech in script.speeches {
    if index > 0 and not meets_earlier_speech(script, speech) { text.push('\n') }
    for note in speech.notes { text.add("{note}\n") }

    words = script.spell(speech.start, speech.end, piece => with_name(script, piece))
    text.add("{script.label(speech)}: {words}\n")
  }

  if not text.is_empty() and not script.last_notes.is_empty() { text.push('\n') }
  for note in script.last_notes { text.add("{note}\n") }

  text
}

fn meets_earlier_speech(script: Script, speech: Speech) -> Bool {
  script.pieces[speech.start..speech.end].any(piece => {
    piece.bracket is some(bracket) and script.points[bracket.point].pieces[0] < speech.start
  })
}

fn with_name(script: Script, piece: Piece) -> Text {
  bracket = piece.bracket else return piece.text
  name = script.points[bracket.point].name
  match bracket.side {
    :opening => "{piece.lead}[{name}|{piece.text}"
    :closing => "{piece.lead}|{name}]{piece.text}"
  }
}
