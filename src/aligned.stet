// The aligned notation, in which the brackets in one column of one block mark the same moment.
import ./order
import ./refusal { Complaint, Refusal }
import ./script { Atom, Mark, Script, build, stray_tie, tie }
import ./source { Token }

// Names the meeting points m1, m2 and so on, in the order of the speeches.
pub fn parse(text: Str) -> Script {
  var script = build(source.parse(text), interpret), named = 0
  script.refuse_lone_brackets((_, side, _) => {
    if side == :closing { return none }
    "this [ lines up with no other bracket in its block"
  })

  for edit point in script.points {
    if not point.is_shared() { continue }
    named += 1
    point.name = "m{named}"
  }

  order.refuse_if_impossible(script) catch refused {
    hint = Complaint {
      at: refused.complaints[0].at,
      message: "if brackets share a column by chance, put a blank line between their overlaps",
    }

    fail Refusal { complaints: refused.complaints + [hint] }
  }

  script
}

fn interpret(tokens: [Token]) -> List<Atom> {
  var atoms = List<Atom>(), is_tied = false
  for index, token in tokens {
    match token.kind {
      :space | :line_end => if not is_tied { atoms.push(:space) }
      :bracket(side) => {
        atoms.push(:mark(Mark { side, at: token.at, key: "{token.block}:{token.at.column}" }))
        is_tied = false
      }
      :text(text) => {
        var letters: Str = text
        while letters.ends_with(tie) { letters = letters.trim_suffix(tie) }

        is_tied = letters.size < text.size
        if is_tied and not begins_with_bracket(tokens[index + 1..]) { fail stray_tie(token.at) }
        if not letters.is_empty() { atoms.push(:letters(letters)) }
      }
    }
  }

  atoms
}

// The bracket may be on the speech's next line.
fn begins_with_bracket(tokens: [Token]) -> Bool {
  tokens.first_where(token => token.kind is not :line_end)?.kind is some(:bracket(_))
}
