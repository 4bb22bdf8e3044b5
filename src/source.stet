// Reads what the aligned and the editable notations share: names, notes, loops, blocks and
// continued lines. It leaves the meaning of a bracket to each notation.
import unicode
import ./labels { Label }
import ./loops { Loop }
import ./refusal { Position, Refusal }

const tab_stop = 8

pub table Side | symbol: Str {
  opening      | "["
  closing      | "]"
}

pub type Kind = text(Text) | bracket(Side) | space | line_end
pub data Token { kind: Kind, at: Position, block: Int }

// A speech as it was typed, with the notes above it. Its last token is always a line's end.
pub data Draft {
  actor: Int,
  direction: Text?,
  line: Int,
  loop_index: Int,
  notes: List<Text>,
  tokens: List<Token> = [],
}

pub data Source {
  actors: List<Text> = [],
  loops: List<Loop> = [loops.start],
  drafts: List<Draft> = [],
  last_notes: List<Text> = [],  // the notes that no speech follows
}

// The last name above, and how far a line has to be indented to be past it. It has no speech to
// continue once a note or a blank line has come between.
data Above { draft: Int?, indent: Int }

type Reader {
  source: Source = Source {},
  latest_drafts: Map<Text, Int> = Map(),  // by the key of the actor's name
  heading_lines: Map<Text, Int> = Map(),  // by the key of the loop's number
  above: Above? = none,
  block: Int = 0,
}

pub fn parse(text: Str) -> Source {
  var reader = Reader {}

  // Files that were joined end to end can have a byte order mark on any line.
  for index, line in text.lines() { reader.add_line(line.trim_prefix("\u{feff}"), index + 1) }

  reader.source
}

fn Reader.add_line(edit self, line: Str, number: Int) {
  indent = advance(0, line[..line.size - line.trim_start().size])
  is_indented = @above is some(above) and indent >= above.indent
  continued: Int? = if is_indented { @above?.draft } else { none }

  // An invisible word, such as a zero-width space, can be wrapped onto a line of its own.
  if line.trim().is_empty() or (line.is_blank() and continued is none) {
    @block += 1
    @part_from_above()
    return
  }

  refuse_controls(line, number)
  at = Position { line: number, column: indent + 1 }
  if continued is some(draft) {
    @source.drafts[draft].tokens.append(tokenize(line.trim(), at, @block))
    return
  }

  unmarked = without_leading_marks(line)
  if unmarked.trim_start().starts_with("#") {
    @add_note(unmarked.trim(), at)
  } else if is_indented {
    fail Refusal(at, "expected \"NAME:\" or \"NAME+:\", not indented, below a note or a blank line")
  } else {
    @add_named_line(unmarked, at)
  }
}

fn Reader.part_from_above(edit self) {
  if edit @above is some(above) { above.draft = none }
}

// A name that began with a byte order mark would lose it once it was printed at the start of a
// line.
fn without_leading_marks(line: Str) -> Text {
  (indentation, rest) = unicode.split_prefix_where(line, char => char is ' ' | '\t' | '\u{feff}')
  indentation.replace("\u{feff}", "") + rest
}

fn Reader.add_note(edit self, note: Str, at: Position) {
  @source.last_notes.push(note)
  @part_from_above()

  number = loops.number_in(note) else return
  first: Int = @heading_lines.get_or_insert(loops.key_of(number), at.line)
  if first != at.line {
    fail Refusal(at, "loop {number} has two headings, on line {first} and line {at.line}")
  }

  @source.loops.push(Loop { name: number, heading: note })
}

fn Reader.current_loop(self) -> Int { @source.loops.size - 1 }

fn Reader.add_named_line(edit self, line: Str, at: Position) {
  label = labels.parse(line) catch e { fail Refusal(at, e.message) }
  draft = @draft_for(label, at)
  words = line[label.size + 1..]
  start = Position { ..at, column: advance(0, line[..line.size - words.trim_start().size]) + 1 }
  @source.drafts[draft].tokens.append(tokenize(words.trim(), start, @block))
  @above = Above { draft, indent: advance(0, line[..label.size]) + 1 }
}

// Returns the speech that a label such as "ANA" or "ANA (OFF)" begins, or that "ANA+" continues.
// No speech runs past a heading, so there "ANA+" begins another with the same direction.
fn Reader.draft_for(edit self, label: Label, at: Position) -> Int {
  name = label.actor
  var direction = label.direction
  key = key_of(name)
  latest: Int? = @latest_drafts.get(key)
  if label.is_continuation {
    draft = latest else fail Refusal(at, "{name} has no earlier speech to continue")
    speech = @source.drafts[draft]
    if direction is some(given) and speech.direction.map(key_of) != key_of(given) {
      fail Refusal(
        at,
        "{name}'s latest speech, on line {speech.line}, doesn't have the direction {given}",
      )
    }

    if speech.loop_index == @current_loop() { return draft }
    direction = speech.direction
  }

  actor = if latest is some(draft) { @source.drafts[draft].actor } else { @source.actors.size }
  if latest is none { @source.actors.push(name) }
  notes = replace(edit @source.last_notes, [])
  @latest_drafts[key] = @source.drafts.size
  @source.drafts.push(Draft { actor, direction, line: at.line, loop_index: @current_loop(), notes })
  @source.drafts.size - 1
}

// Two names are one actor's if they have the same key, whatever directions follow them.
pub fn actor_key(name: Str) -> Text {
  (actor, _) = labels.split_direction(name) else return key_of(name)
  key_of(actor)
}

fn key_of(text: Str) -> Text { unicode.name_key(unicode.words(text).join(" ")) }

const blanks = ascii_set(" \t")
const separators = ascii_set(" \t[]")

fn tokenize(words: Str, start: Position, block: Int) -> List<Token> {
  var tokens = List<Token>(), rest = words, at = start
  while not rest.is_empty() {
    (kind, size) = first_token(rest)
    tokens.push(Token { kind, at, block })
    at.column = advance(at.column - 1, rest[..size]) + 1
    rest = rest[size..]
  }

  tokens.push(Token { kind: :line_end, at, block })
  tokens
}

// Returns the token and its size in bytes.
fn first_token(words: Str) -> (Kind, Int) {
  match words[0] {
    '[' => (:bracket(:opening), 1)
    ']' => (:bracket(:closing), 1)
    ' ' | '\t' => (:space, words.skip(0, blanks))
    else => {
      size = words.find_in_or_end(separators)
      (:text(words[..size]), size)
    }
  }
}

// How many columns a line fills, with its tabs.
pub fn width_of(line: Str) -> Int { advance(0, line) }

// Returns how many columns are filled once `text` is written after the first `filled`.
fn advance(filled: Int, text: Str) -> Int {
  var total = filled, rest = text
  loop {
    (stretch, after_tab) = rest.cut('\t')
    total += unicode.display_width(stretch)
    rest = after_tab else return total
    total += tab_stop - total % tab_stop
  }
}

// These characters move the cursor or turn the text around, so a column would mean nothing.
fn refuse_controls(line: Str, number: Int) {
  for (offset, char) in unicode.char_indices(line) {
    if char != '\t' and char.is_unsafe_to_print() {
      at = Position { line: number, column: advance(0, line[..offset]) + 1 }
      fail Refusal(at, "remove the control character U+{Int(char).hex(4).upper_ascii()}")
    }
  }
}
