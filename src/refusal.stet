// Why a script can't be accepted, and where.

// Both count from 1. A column is a place on the page, so an accent takes none and 漢 takes two.
pub data Position { line: Int, column: Int }

pub data Complaint { at: Position, message: Text }
pub data Refusal { complaints: List<Complaint> }

pub fn Refusal.new(at: Position, message: Str) -> Refusal {
  Refusal { complaints: [Complaint { at, message }] }
}

pub fn Refusal.report(self, file: Str) -> Text {
  @complaints.map(each => "{file}:{each.at.line}:{each.at.column}: {each.message}").join("\n")
}
