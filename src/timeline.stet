// Looks up who says what, and when. Time is the bands and columns of a layout.
import unicode { display_width }
import ./layout
import ./rules { Row, Spot }
import ./script { Script }

// A run of letters, which is this piece's text or else its lead. In a cue, it stands for the speech
// as far as there.
pub data Heard { piece: Int, is_lead_only: Bool = false }

pub type Timeline {
  pub readonly script: read Script,
  pub readonly spots: [Spot],
  pub readonly bands: List<List<Row>>,

  // Each band's runs of letters, in the order that they end.
  said: List<List<Heard>> = [],

  // For each band that has several rows, its words from left to right. Asking every speech in a
  // band for each entrance would be slow in an overlap of thousands.
  begun: Map<Int, List<Begun>> = Map(),
}

// Of the words that a band has up to a column, the one that ends last.
data Begun { column: Int, latest: Heard }

pub fn Timeline.new(script: Script, spots: [Spot]) -> Timeline {
  var timeline = Timeline { script, spots, bands: layout.bands(script, spots) }
  timeline.said = timeline.bands.map(rows => {
    rows.flat_map(row => said_in(script, row)).sorted_by(heard => timeline.letters_end(heard))
  })

  var begun = Map<Int, List<Begun>>()
  for band, rows in timeline.bands {
    if rows.size > 1 { begun[band] = timeline.begun_in(rows) }
  }

  timeline.begun = begun
  timeline
}

fn said_in(script: Script, row: Row) -> List<Heard> {
  var said = List<Heard>()
  for piece in row.start..row.end {
    if not script.pieces[piece].lead.is_empty() { said.push(Heard { piece, is_lead_only: true }) }
    if not script.pieces[piece].text.is_empty() { said.push(Heard { piece }) }
  }

  said
}

fn Timeline.begun_in(self, rows: [Row]) -> List<Begun> {
  var words = List<Heard>(), begun = List<Begun>()
  for row in rows {
    for piece in row.start..row.end {
      if @last_letters(piece, piece + 1, @spots[piece].band) is some(word) { words.push(word) }
    }
  }

  words.sort_by_int(word => @spots[word.piece].column)
  for word in words {
    so_far: Heard = begun.last()?.latest else word

    // A tie is settled by the order of the speeches.
    pair = if so_far.piece < word.piece { [so_far, word] } else { [word, so_far] }
    latest = @latest(pair) else panic("a pair isn't empty")
    begun.push(Begun { column: @spots[word.piece].column, latest })
  }

  begun
}

// The column at which a whole piece starts, with its lead and its bracket.
pub fn Timeline.piece_start(self, index: Int) -> Int {
  @spots[index].column - display_width(@script.pieces[index].lead)
}

pub fn Timeline.piece_end(self, index: Int) -> Int {
  @spots[index].column + @script.pieces[index].width_after_lead()
}

// The column at which just this run of letters starts.
pub fn Timeline.letters_start(self, heard: Heard) -> Int {
  if heard.is_lead_only { return @piece_start(heard.piece) }
  @piece_end(heard.piece) - display_width(@script.pieces[heard.piece].text)
}

pub fn Timeline.letters_end(self, heard: Heard) -> Int {
  if heard.is_lead_only { @spots[heard.piece].column } else { @piece_end(heard.piece) }
}

// The one that ends last.
pub fn Timeline.latest(self, candidates: [Heard]) -> Heard? {
  claim (result is none) == candidates.is_empty()
  claim if result is some(last) {
    candidates.has(last) and every other in candidates { @letters_end(other) <= @letters_end(last) }
  }

  candidates.max_by(heard => @letters_end(heard))
}

// The last letters of the pieces in start..end, if they're in this band.
pub fn Timeline.last_letters(self, start: Int, end: Int, band: Int) -> Heard? {
  piece = start + try @script.pieces[start..end].find_last_where(each => each.has_letters())
  if @spots[piece].band != band { return none }
  Heard { piece, is_lead_only: @script.pieces[piece].text.is_empty() }
}

// The letters that lead up to a piece's bracket in its own row.
pub fn Timeline.letters_before_bracket(self, index: Int) -> Heard? {
  if not @script.pieces[index].lead.is_empty() { return Heard { piece: index, is_lead_only: true } }
  @last_letters(@script.speech_of(index).start, index, @spots[index].band)
}

pub fn Timeline.latest_before_brackets(self, brackets: [Int]) -> Heard? {
  @latest(brackets.filter_map(index => @letters_before_bracket(index)))
}

// The latest of the words that these speeches have begun, in a row's band, when that row starts.
pub fn Timeline.latest_begun_by(self, speeches: [Int], row: Row) -> Heard? {
  (band, column) = (@spots[row.start].band, @piece_start(row.start))
  @latest(speeches.filter_map(index => {
    speech = @script.speeches[index]
    count = @spots[speech.start..speech.end].partition_point(spot => {
      (spot.band, spot.column) < (band, column)
    })

    @last_letters(speech.start, speech.start + count, band)
  }))
}

// The same for all the other speeches in the band, if it has any.
pub fn Timeline.latest_begun_by_anyone(self, row: Row) -> Heard? {
  begun = try @begun.get(@spots[row.start].band)
  column = @piece_start(row.start)
  begun[..begun.partition_point(each => each.column < column)].last()?.latest
}

// The letters that end last in a band, of those said by the actors who are wanted.
pub fn Timeline.latest_in_band(self, band: Int, is_wanted: fn(Int) -> Bool) -> Heard? {
  @said[band].last_where(heard => is_wanted(@script.pieces[heard.piece].actor))
}

// The other actors' letters that end after the column `since`, and by the start of a piece.
pub fn Timeline.others_ending_between(self, since: Int, index: Int) -> List<Heard> {
  until = @piece_start(index)
  said = @said[@spots[index].band]
  later = said[said.partition_point(heard => @letters_end(heard) <= since)..]
  later[..later.partition_point(heard => @letters_end(heard) <= until)].filter(heard => {
    @script.pieces[heard.piece].actor != @script.pieces[index].actor
  })
}

// Whether more letters follow in the same row.
pub fn Timeline.has_more_to_say(self, heard: Heard) -> Bool {
  (heard.is_lead_only and not @script.pieces[heard.piece].text.is_empty())
    or @spoken_piece_after(heard.piece) is not none
}

// The first piece that has letters, from this one to the end of its row.
pub fn Timeline.spoken_piece_from(self, index: Int) -> Int? {
  if @script.pieces[index].has_letters() { index } else { @spoken_piece_after(index) }
}

fn Timeline.spoken_piece_after(self, index: Int) -> Int? {
  rest = @script.pieces[index + 1..@script.speech_of(index).end]
  next = index + 1 + try rest.find_where(piece => piece.has_letters())
  if @spots[next].band == @spots[index].band { next } else { none }
}

// Returns the last `count` words heard, with a hyphen if the cue falls inside the last of them.
pub fn Heard.words(self, script: Script, count: Int) -> Text {
  var backward = List<Text>(), word = ""
  if @is_lead_only or script.pieces.get(@piece + 1)?.is_tied == true { word = "-" }
  for index in reverse script.speech_of(@piece).start..@piece + 1 {
    piece = script.pieces[index]
    is_cut = index == @piece and @is_lead_only
    word = "{piece.lead}{if is_cut { "" } else { piece.text }}{word}"
    if piece.is_tied or word.is_empty() { continue }
    if backward.size == count {
      backward.push("…")
      break
    }

    backward.push(replace(edit word, ""))
  }

  backward.reversed().join(" ")
}
