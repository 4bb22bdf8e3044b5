// A script with no page: who says what, and which brackets mark the same moment.
import unicode
import ./loops { Loop }
import ./refusal { Complaint, Position, Refusal }
import ./source { Draft, Side, Source, Token }

// On the page, this pads a word where spaces would split it, as in "[cul···]pa".
pub const tie = "·"

pub fn stray_tie(at: Position) -> Refusal {
  Refusal(
    at,
    "a word can't end with {tie}, which is only for padding a bracket in an aligned script",
  )
}

pub data Bracket { side: Side, point: Int, at: Position }

// The smallest thing that's set on a page, and is never broken: a word, or a bracket with the
// letters that touch it. In "cul[pa", the lead is "cul" and the text is "pa".
pub data Piece {
  actor: Int,
  speech: Int,
  lead: Text = "",
  bracket: Bracket? = none,
  text: Text = "",
  is_tied: Bool = false,  // it finishes the previous piece's word, as "]pa" does in "[cul]pa"
}

// Its pieces are those in start..end, and it has at least one.
pub data Speech {
  actor: Int,
  direction: Text?,  // such as "(OFF)"
  line: Int,
  loop_index: Int,
  notes: List<Text>,  // all those since the previous speech, including any headings
  start: Int,
  end: Int,
  first_shared_point: Int? = none,
}

// A meeting point, and the pieces that hold its brackets. A "]" that meets nobody has a point to
// itself, with no name, so that it too gets a column of its own.
pub data Point { name: Text, pieces: List<Int> = [] }

pub data Script {
  actors: List<Text>,
  loops: List<Loop>,
  speeches: List<Speech> = [],
  pieces: List<Piece> = [],
  points: List<Point> = [],
  last_notes: List<Text>,
}

pub fn Point.is_shared(self) -> Bool { @pieces.size > 1 }

pub fn Piece.has_bracket(self, side: Side) -> Bool {
  @bracket is some(bracket) and bracket.side == side
}

pub fn Piece.has_letters(self) -> Bool { not @lead.is_empty() or not @text.is_empty() }

pub fn Piece.begins_with_bracket(self) -> Bool { @bracket is not none and @lead.is_empty() }

// Whether it's this bracket and nothing else.
pub fn Piece.is_bare(self, side: Side) -> Bool { @has_bracket(side) and not @has_letters() }

pub fn Piece.as_printed(self) -> Text {
  bracket = @bracket else return @text
  "{@lead}{bracket.side.symbol}{@text}"
}

pub fn Piece.width_after_lead(self) -> Int {
  unicode.display_width(@text) + if @bracket is none { 0 } else { 1 }
}

pub fn Script.speech_of(self, piece: Int) -> read Speech { @speeches[@pieces[piece].speech] }

pub fn Script.loop_of(self, piece: Int) -> Int { @speech_of(piece).loop_index }

// There's only a loop `start` if it has a speech.
pub fn Script.find_loop(self, name: Str) -> Int? {
  key = loops.key_of(name)
  index = try @loops.find_where(each => loops.key_of(each.name) == key)
  if index > 0 or @speeches.first()?.loop_index == 0 { index } else { none }
}

// What stands before a speech's colon, such as "ANA" or "ANA (OFF)".
pub fn Script.label(self, speech: Speech) -> Text {
  name = @actors[speech.actor]
  if speech.direction is some(direction) { "{name} {direction}" } else { name }
}

// The pieces at the first point that a speech shares with another, if there is one.
pub fn Script.first_meeting(self, speech: Int) -> [Int] {
  point = @speeches[speech].first_shared_point else return []
  @points[point].pieces
}

// The other pieces at this one's meeting point.
pub fn Script.partners(self, index: Int) -> List<Int> {
  bracket = @pieces[index].bracket else return []
  @points[bracket.point].pieces.filter(partner => partner != index)
}

// Visits all the pieces at this one's point, or just this one if it has no bracket.
pub fn Script.each_piece_with(self, index: Int, visit: fn(Int)) {
  if @pieces[index].bracket is some(bracket) {
    for piece in @points[bracket.point].pieces { visit(piece) }
  } else {
    visit(index)
  }
}

// Whether a piece follows the one before it in its speech with no space between them.
pub fn Script.touches_previous(self, index: Int) -> Bool {
  piece = @pieces[index]
  if index == @speech_of(index).start { return false }
  piece.is_tied or piece.is_bare(:closing) or @pieces[index - 1].is_bare(:opening)
}

// Writes the pieces in start..end as running text.
pub fn Script.spell(self, start: Int, end: Int, write: fn(Piece) -> Text) -> Text {
  var text = ""
  for index in start..end {
    if index > start and not @touches_previous(index) { text.push(' ') }
    text.add(write(@pieces[index]))
  }

  text
}

// What a notation makes of a speech's tokens. A loop's marks that have the same key are one point.
pub type Atom = letters(Text) | space | mark(Mark)
pub data Mark { side: Side, at: Position, key: Text?, name: Text = "" }

pub fn build(source: Source, interpret: fn([Token]) -> List<Atom> fails Refusal) -> Script {
  var builder = Builder {
    script: Script { actors: source.actors, loops: source.loops, last_notes: source.last_notes },
  }

  for draft in source.drafts { builder.add_speech(draft, interpret(draft.tokens)) }

  for piece in builder.script.pieces {
    bracket = piece.bracket else continue
    edit speech = builder.script.speeches[piece.speech]
    if speech.first_shared_point is none and builder.script.points[bracket.point].is_shared() {
      speech.first_shared_point = bracket.point
    }
  }

  builder.script
}

// Refuses each bracket that meets no other, if `objection` has something to say about it.
pub fn Script.refuse_lone_brackets(self, objection: fn(Point, Side, Loop) -> Text?) {
  var complaints = List<Complaint>()
  for piece in @pieces {
    bracket = piece.bracket else continue
    point = @points[bracket.point]
    if point.is_shared() { continue }

    own_loop = @loops[@speeches[piece.speech].loop_index]
    if objection(point, bracket.side, own_loop) is some(message) {
      complaints.push(Complaint { at: bracket.at, message })
    }
  }

  if not complaints.is_empty() { fail Refusal { complaints } }
}

type Builder { script: Script, points_by_key: Map<Text, Int> = Map() }

// Padding may add spaces on either side of a bracket. So all that's kept of the spacing between two
// runs of letters is whether there's any, which decides whether they're one word or two.
fn Builder.add_speech(edit self, draft: Draft, atoms: [Atom]) {
  if @script.speeches.last()?.loop_index != draft.loop_index { @points_by_key = Map() }

  blank = Piece { actor: draft.actor, speech: @script.speeches.size }
  var pieces = List<Piece>(), brackets = List<Bracket>()
  for word in atoms.split_where(atom => atom is :space) {
    // Brackets are held until the next letters of a stem, and so pass any punctuation outside it.
    (start, end) = stem_of(word, follows_word: not pieces.is_empty())
    var punctuation = ""
    for index, atom in word {
      match atom {
        :space => {}
        :mark(mark) =>
          brackets.push(Bracket { side: mark.side, point: @point_for(mark), at: mark.at })
        :letters(text) if index < start => punctuation.add(text)
        :letters(text) if index >= end => pieces[pieces.size - 1].text.add(text)
        :letters(text) => {
          if index == start {
            begin_word(edit pieces, blank, brackets, punctuation + text)
          } else {
            continue_word(edit pieces, blank, brackets, text)
          }

          brackets.clear()
        }
      }
    }
  }

  for bracket in brackets { pieces.push(Piece { ..blank, bracket }) }

  @keep_speech(draft, pieces)
}

// Returns the range of a word's atoms that's left without the punctuation at its ends. A word of
// nothing but punctuation is all stem, unless it comes straight after a "]". Then it has no stem,
// and is the end of the word before.
fn stem_of(word: [Atom], follows_word: Bool) -> (Int, Int) {
  if word.find_where(is_spoken) is some(first) and word.find_last_where(is_spoken) is some(last) {
    return (first, last + 1)
  }

  start = word.find_where(atom => atom is :letters(_)) else return (0, 0)
  is_after_closing = word.get(start - 1) is some(:mark(mark)) and mark.side == :closing
  if is_after_closing and follows_word { (0, 0) } else { (start, word.size) }
}

fn is_spoken(atom: Atom) -> Bool { atom is :letters(text) and has_more_than_punctuation(text) }

pub fn has_more_than_punctuation(text: Str) -> Bool { not text.chars.all(is_punctuation) }

fn is_punctuation(char: Char) -> Bool {
  char is '¿' | '¡' | '?' | '!' | ',' | '.' | ';' | ':' | '…' | '—' | '«' | '»' | '“' | '”' | '"'
    | '(' | ')'
}

fn begin_word(edit pieces: List<Piece>, blank: Piece, brackets: [Bracket], text: Str) {
  for bracket in brackets { pieces.push(Piece { ..blank, bracket }) }

  if brackets.last()?.side != :opening { pieces.push(blank) }
  pieces[pieces.size - 1].text = text
}

fn continue_word(edit pieces: List<Piece>, blank: Piece, brackets: [Bracket], text: Str) {
  for bracket in brackets {
    last = pieces.size - 1
    if pieces[last].bracket is none {
      pieces[last] = Piece { ..blank, lead: pieces[last].text, bracket }
    } else {
      pieces.push(Piece { ..blank, bracket, is_tied: true })
    }
  }

  pieces[pieces.size - 1].text.add(text)
}

fn Builder.point_for(edit self, mark: Mark) -> Int {
  fresh = @script.points.size
  point: Int = if mark.key is some(key) { @points_by_key.get_or_insert(key, fresh) } else { fresh }
  if point == fresh { @script.points.push(Point { name: mark.name }) }
  point
}

fn Builder.keep_speech(edit self, draft: Draft, take pieces: List<Piece>) {
  if pieces.is_empty() {
    at = Position { line: draft.line, column: 1 }
    fail Refusal(at, "{@script.actors[draft.actor]}'s speech is empty")
  }

  start = @script.pieces.size
  for piece in take pieces {
    if piece.bracket is some(bracket) {
      @script.points[bracket.point].pieces.push(@script.pieces.size)
    }

    @script.pieces.push(piece)
  }

  end = @script.pieces.size
  @script.speeches.push(Speech {
    actor: draft.actor,
    direction: draft.direction,
    line: draft.line,
    loop_index: draft.loop_index,
    notes: draft.notes,
    start,
    end,
  })
}
