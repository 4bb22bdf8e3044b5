// A beat is what takes one spot in a band: a word, or all of one point's brackets. This is the one
// place that says which columns a beat may have.
import unicode { display_width }
import ./script { Script }

// An actor comes to a beat from an earlier one, which is at least `distance` columns before it.
pub data Link { from: Int, distance: Int, is_in_speech: Bool }

pub data Beat {
  piece: Int,  // one bracket stands for all those of its point
  is_point: Bool,
  links: List<Link> = [],
  lead: Int = 0,                    // the columns that it needs to the left of its own
  room_needed: Int = 0,             // and those that it needs from its own on
  is_continued: Bool = false,       // a speech goes on here from an earlier band
  is_in_first_words: Bool = false,  // its speech began in this band, and has had no bracket yet
}

// An actor's latest piece in a band, and the position of its beat.
pub data Latest { piece: Int, beat: Int }

// Makes the beat that follows `earlier` in a band. `latest` has an entry for each actor.
pub fn Beat.new(script: Script, piece: Int, earlier: [Beat], latest: [Latest?]) -> Beat {
  var beat = Beat { piece, is_point: script.pieces[piece].bracket is not none }
  script.each_piece_with(piece, index => {
    is_in_speech = index > script.speech_of(index).start
    lead = display_width(script.pieces[index].lead)
    beat.lead = max(beat.lead, lead)
    beat.room_needed = max(beat.room_needed, room_needed(script, index))
    if latest[script.pieces[index].actor] is some(previous) {
      distance = columns_before_lead(script, previous.piece, index) + lead
      beat.links.push(Link { from: previous.beat, distance, is_in_speech })
    } else if is_in_speech {
      beat.is_continued = true
    }
  })

  beat.is_in_first_words = not beat.is_point
    and not beat.is_continued
    and beat.links.all(link => not link.is_in_speech or earlier[link.from].is_in_first_words)
  beat
}

// The fewest columns from an actor's piece to the start of her next. Even a word that has no width
// takes one, so that what follows it is later.
fn columns_before_lead(script: Script, previous: Int, index: Int) -> Int {
  space = if script.touches_previous(index) { 0 } else { 1 }
  max(script.pieces[previous].width_after_lead(), 1) + space
}

// This saves a column for a "]" or a tie that follows the piece.
fn room_needed(script: Script, index: Int) -> Int {
  is_followed = index + 1 < script.pieces.size and script.touches_previous(index + 1)
  script.pieces[index].width_after_lead() + if is_followed { 1 } else { 0 }
}

// The first column that all its actors can reach, given those of the beats before it.
pub fn Beat.earliest(self, columns: [Int]) -> Int {
  var column = @lead
  for link in @links { column = max(column, columns[link.from] + link.distance) }
  column
}

pub fn Beat.fits(self, column: Int, room: Int) -> Bool { column + @room_needed <= room }

// Gives a band's beats their columns, one after another.
pub type Columns {
  pub readonly by_beat: List<Int> = [],
  taken: Set<Int> = Set(),  // those of the points
}

pub fn Columns.new() -> Columns { Columns {} }

// The first column that the next beat may have, from `wanted` on.
pub fn Columns.first_free(self, beat: Beat, wanted: Int = 0) -> Int {
  var column = max(wanted, beat.earliest(@by_beat))

  // Two different moments in one column would be read as one.
  while beat.is_point and @taken.has(column) { column += 1 }
  column
}

pub fn Columns.push(edit self, beat: Beat, column: Int) {
  @by_beat.push(column)
  if beat.is_point { @taken.add(column) }
}

pub fn Columns.clear(edit self) {
  @by_beat.clear()
  @taken = Set()
}
