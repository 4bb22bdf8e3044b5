// A label is what stands before the colon of a speech, such as "ANA", "ANA (OFF)" or "ANA (OFF)+".
import unicode

pub data Label {
  actor: Text,
  direction: Text?,
  is_continuation: Bool,  // it ends with "+"
  size: Int,              // how many bytes of its line come before the colon
}

pub table LabelError | message: Str {
  no_label           | "expected \"NAME:\", a note after #, or words indented past the name above"
  broken_direction   | "a direction has to be closed, and to end the name, as in \"NAME (OFF):\""
}

// Reads the label that a line begins with. A valid one has an actor, then perhaps a direction, and
// then perhaps one "+". It has no square bracket, and its colon isn't a timecode's.
pub fn parse(line: Str) -> Label {
  colon = find_colon(line) else {
    fail if line.has(':') { LabelError.broken_direction } else { LabelError.no_label }
  }

  typed = line[..colon].trim()
  name = typed.trim_suffix("+").words().list().join(" ")
  (actor, direction) = split_direction(name) else fail LabelError.broken_direction
  has_bracket = name.has('[') or name.has(']')
  if actor.is_empty() or actor.ends_with("+") or has_bracket or is_between_digits(line, colon) {
    fail LabelError.no_label
  }

  Label { actor, direction, is_continuation: typed.ends_with("+"), size: colon }
}

// Finds the colon that ends a line's label, which is the first outside parentheses.
pub fn find_colon(line: Str) -> Int? {
  var depth = 0
  for at, byte in line.bytes {
    match byte {
      '(' => depth += 1
      ')' if depth > 0 => depth -= 1
      ':' if depth == 0 => return at
      else => {}
    }
  }

  none
}

// Splits "ANA (OFF)" into its actor and its direction, or returns none if the direction isn't
// closed at the name's end. A name such as "(TODOS)" is all actor.
pub fn split_direction(name: Str) -> (Str, Str?)? {
  (before, rest) = unicode.split_prefix_where(name, char => char != '(')
  if before.is_blank() or rest.is_empty() { return (name, none) }

  direction = unicode.trim(rest)
  if not direction.ends_with(")") { return none }
  (unicode.split_suffix_where(before, char => char.is_space()).0, direction)
}

fn is_between_digits(line: Str, at: Int) -> Bool {
  line.get(at - 1) is some('0'..='9') and line.get(at + 1) is some('0'..='9')
}
