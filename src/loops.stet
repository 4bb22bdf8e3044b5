// A loop is the stretch of a script that the studio records, retakes and pays for as one.

// The name is the heading's number as it was typed.
pub data Loop { name: Text, heading: Text? }

// Whatever precedes any heading. It's first in every list of loops, even if it has no speech.
pub const start = Loop { name: "start", heading: none }

const name_chars = ascii_set_where(char => char is '0'..='9' | 'a'..='z' | 'A'..='Z')

// Returns the loop's number if this line is a heading, as "12A" for "# Loop 12A, 00:04:31".
pub fn number_in(line: Str) -> Str? {
  title = (try line.strip_prefix("#")).trim_start()
  gap = try title.find_in(ascii_set(" \t"))
  rest = title[gap..].trim_start()
  if not title[..gap].equals_no_case_ascii("loop") or not (try rest.get(0)).is_digit() {
    return none
  }

  rest[..rest.skip(0, name_chars)]
}

// Two names are one loop's if they have the same key. A number keeps a digit at its front, so that
// "0start" isn't taken for "start".
pub fn key_of(name: Str) -> Text {
  var rest = name
  while rest.size > 1 and rest[0] == '0' and rest[1].is_digit() { rest = rest[1..] }
  rest.lower_ascii()
}

// Of the notes above a speech, the ordinary ones that are in its own loop.
pub fn below_headings(notes: [Text]) -> [Text] {
  last = notes.find_last_where(note => number_in(note) is not none) else return notes
  notes[last + 1..]
}
