// Finds each entrance, and the words that an actor listens for before making it. Who speaks when
// is read from a layout with no right edge, so that the cues don't depend on a page's width.
import unicode { display_width }
import ./layout
import ./rules { Row, Spot }
import ./script { Script }

// A speech as far as this piece's end, or only as far as its lead.
pub data Heard { piece: Int, is_lead_only: Bool = false }

pub type Cue =
  | beginning     // nothing comes before it in its loop
  | after(Heard)  // the speaker stops there
  | over(Heard)   // the speaker goes on

pub data Entrance {
  piece: Int,
  cue: Cue,
  together_with: List<Int> = [],  // the actors who come in at the same moment
}

// Returns each speech's entrances in order. The first is at the speech's first piece.
pub fn entrances(script: Script) -> List<List<Entrance>> {
  spots = layout.place(script, Int.max_value())
  timeline = Timeline(script, spots)
  var by_speech = List.filled(script.speeches.size, List<Entrance>())
  for band in timeline.bands {
    for row in band {
      is_continued = row.start > script.speeches[row.speech].start
      if is_continued and timeline.next_letters(row.start) is none { continue }

      by_speech[row.speech].push(timeline.entrance(row, row.start, timeline.cue_for_row(row)))
      for piece in row.start + 1..row.end {
        cue = timeline.cue_within_row(row, piece) else continue
        by_speech[row.speech].push(timeline.entrance(row, piece, cue))
      }
    }
  }

  by_speech
}

type Timeline {
  script: read Script,
  spots: [Spot],
  bands: List<List<Row>>,
  said: List<List<Heard>> = [],  // each band's words and parts of words, in the order that they end
  begun: List<List<Begun>> = [],  // for each band, from left to right
}

// Of the words that a band has up to a column, the one that ends last.
data Begun { column: Int, latest: Heard }

fn Timeline.new(script: Script, spots: [Spot]) -> Timeline {
  var timeline = Timeline { script, spots, bands: layout.bands(script, spots) }
  timeline.said = timeline.bands.map(band => {
    band.flat_map(row => said_in(script, row)).sorted_by(heard => timeline.end_of(heard))
  })

  timeline.begun = timeline.bands.map(band => timeline.begun_in(band))
  timeline
}

// Asking every speech in a band for each entrance would be slow in an overlap of thousands.
fn Timeline.begun_in(self, band: [Row]) -> List<Begun> {
  var words = List<Heard>(), begun = List<Begun>()
  if band.size == 1 { return begun }  // Nobody else comes in there.

  for row in band {
    for piece in row.start..row.end {
      if @last_letters(piece, piece + 1, @spots[piece].band) is some(word) { words.push(word) }
    }
  }

  words.sort_by_int(word => @spots[word.piece].column)
  for word in words {
    so_far: Heard = begun.last()?.latest else word

    // A tie is settled by the order of the speeches.
    pair = if so_far.piece < word.piece { [so_far, word] } else { [word, so_far] }
    latest = @latest(pair) else panic("a pair isn't empty")
    begun.push(Begun { column: @spots[word.piece].column, latest })
  }

  begun
}

fn said_in(script: Script, row: Row) -> List<Heard> {
  var said = List<Heard>()
  for piece in row.start..row.end {
    if not script.pieces[piece].lead.is_empty() { said.push(Heard { piece, is_lead_only: true }) }
    if not script.pieces[piece].text.is_empty() { said.push(Heard { piece }) }
  }

  said
}

fn Timeline.entrance(self, row: Row, index: Int, cue: Cue) -> Entrance {
  joining = @partners_on_entering(row, index).filter(partner => @comes_in_at(partner))
  Entrance { piece: index, cue, together_with: joining.map(each => @script.pieces[each].actor) }
}

// The other brackets at the moment when a piece begins: at its own, or at a "]" just before it. An
// actor who begins with a lead is already speaking when the others come in at its bracket.
fn Timeline.partners_on_entering(self, row: Row, index: Int) -> List<Int> {
  piece = @script.pieces[index]
  if piece.bracket is not none and piece.lead.is_empty() { return @partners(index) }

  is_after_stop = index > row.start
    and @script.pieces[index - 1].is_bare(:closing)
    and @start_column(index) == @end_column(index - 1) + 1
  if is_after_stop { @partners(index - 1) } else { [] }
}

// Whether an actor breaks a silence at this piece's bracket, with no more waiting.
fn Timeline.comes_in_at(self, index: Int) -> Bool {
  @activity_before(index) == :silent
    and @next_letters(index) is some(next)
    and @heard_since(@end_column(index), next) is none
}

fn Timeline.cue_for_row(self, row: Row) -> Cue {
  piece = @script.pieces[row.start]
  if piece.lead.is_empty() and @heard_from(@partners(row.start)) is some(heard) {
    return @cue(heard, row.start)
  }

  // No bracket fixes the moment, so go by the columns: first of the speeches that this one meets.
  spot = @spots[row.start]
  start = Spot { ..spot, column: @start_column(row.start) }
  met = @script.first_meeting(row.speech).map(partner => @script.pieces[partner].speech)
  nearby = @heard_before(met, start) else @anyone_heard_before(start)
  if nearby is some(heard) { return @cue(heard, row.start) }

  for band in reverse 0..spot.band {
    if @script.loop_of(@bands[band][0].start) != @script.loop_of(row.start) { break }
    if @last_heard_in(band, piece.actor) is some(heard) { return :after(heard) }
  }

  :beginning
}

fn Timeline.cue_within_row(self, row: Row, index: Int) -> Cue? {
  piece = @script.pieces[index]
  if piece.has_bracket(:opening) and piece.lead.is_empty() and not piece.is_tied {
    // Someone who is speaking anyway takes no cue from an actor who had stopped or fallen silent.
    own = @activity_before(index)
    partners = @partners(index).filter(each => Int(@activity_before(each)) >= Int(own))
    if @heard_from(partners) is some(heard) { return @cue(heard, index) }
  }

  if piece.has_letters() { @cue_after_wait(row, index) } else { none }
}

// An actor who runs out of words waits for the others, and comes in again. The cue is from those
// who share the brackets there, if they've spoken, and several overlaps may end in a row.
fn Timeline.cue_after_wait(self, row: Row, index: Int) -> Cue? {
  own = @last_letters(row.start, index, @spots[index].band) else Heard { piece: row.start }
  last = try @heard_since(@end_of(own), index)

  var awaited: List<Int> = if @script.pieces[index].lead.is_empty() { @partners(index) } else { [] }
  for stop in reverse row.start..index {
    if not @script.pieces[stop].is_bare(:closing) { break }
    awaited.append(@partners(stop))
  }

  @cue(@heard_from(awaited) else last, index)
}

// The last that the others say before a piece, if they say a whole word after the column `since`.
fn Timeline.heard_since(self, since: Int, index: Int) -> Heard? {
  until = @start_column(index)
  said = @said[@spots[index].band]
  later = said[said.partition_point(heard => @end_of(heard) <= since)..]
  between = later[..later.partition_point(heard => @end_of(heard) <= until)].filter(heard => {
    @script.pieces[heard.piece].actor != @script.pieces[index].actor
  })

  // A word is whole if a space or a bracket parts it from the letters on each side.
  piece = @script.pieces[index]
  first_letter = if piece.bracket is not none and piece.lead.is_empty() { until + 1 } else { until }
  has_word =
    between.any(heard => since < @start_of(heard) < until and @end_of(heard) < first_letter)
  if has_word { @latest(between) } else { none }
}

// Cues the piece `entrance` by these words, unless their speaker then had to wait for someone else.
fn Timeline.cue(self, words: Heard, entrance: Int) -> Cue {
  heard = @heard_since(@end_of(words), entrance) else words
  is_unfinished = @has_more_to_say(heard) or @end_of(heard) > @start_column(entrance)
  if is_unfinished { :over(heard) } else { :after(heard) }
}

// Whether more letters follow in the same row.
fn Timeline.has_more_to_say(self, heard: Heard) -> Bool {
  (heard.is_lead_only and not @script.pieces[heard.piece].text.is_empty())
    or @letters_after(heard.piece) is not none
}

// The first piece that has letters, from this one to the end of its row.
fn Timeline.next_letters(self, index: Int) -> Int? {
  if @script.pieces[index].has_letters() { index } else { @letters_after(index) }
}

fn Timeline.letters_after(self, index: Int) -> Int? {
  rest = @script.pieces[index + 1..@script.speech_of(index).end]
  next = index + 1 + try rest.find_where(piece => piece.has_letters())
  if @spots[next].band == @spots[index].band { next } else { none }
}

// What an actor is doing on reaching a bracket, from the least to the most.
type Activity =
  | silent   // has said nothing yet in this row, or has had to wait
  | stopped  // has just come to a "]"
  | speaking

fn Timeline.activity_before(self, index: Int) -> Activity {
  own = @heard_at_bracket(index) else return :silent
  if @heard_since(@end_of(own), index) is not none { return :silent }

  piece = @script.pieces[index]
  is_in_word = piece.is_tied or not piece.lead.is_empty()
  if not is_in_word and @script.pieces[index - 1].is_bare(:closing) { :stopped } else { :speaking }
}

// The other pieces at this one's meeting point.
fn Timeline.partners(self, index: Int) -> List<Int> {
  bracket = @script.pieces[index].bracket else return []
  @script.points[bracket.point].pieces.filter(partner => partner != index)
}

fn Timeline.heard_from(self, brackets: [Int]) -> Heard? {
  @latest(brackets.filter_map(index => @heard_at_bracket(index)))
}

fn Timeline.heard_at_bracket(self, index: Int) -> Heard? {
  if not @script.pieces[index].lead.is_empty() { return Heard { piece: index, is_lead_only: true } }
  @last_letters(@script.speech_of(index).start, index, @spots[index].band)
}

// The last word that any of these speeches begins to the left of a spot.
fn Timeline.heard_before(self, speeches: [Int], limit: Spot) -> Heard? {
  @latest(speeches.filter_map(index => {
    speech = @script.speeches[index]
    count = @spots[speech.start..speech.end].partition_point(spot => {
      (spot.band, spot.column) < (limit.band, limit.column)
    })

    @last_letters(speech.start, speech.start + count, limit.band)
  }))
}

fn Timeline.anyone_heard_before(self, limit: Spot) -> Heard? {
  begun = @begun[limit.band]
  begun[..begun.partition_point(each => each.column < limit.column)].last()?.latest
}

// The others' words that end last, or the listener's own if she has said a whole word since.
fn Timeline.last_heard_in(self, band: Int, listener: Int) -> Heard? {
  own: Heard? = @said[band].last_where(heard => @script.pieces[heard.piece].actor == listener)
  other =
    @said[band].last_where(heard => @script.pieces[heard.piece].actor != listener) else return own
  if own is some(last) and @is_word_after(last, other) { last } else { other }
}

// Whether all of the word that `last` finishes comes after other words in its band.
fn Timeline.is_word_after(self, last: Heard, other: Heard) -> Bool {
  var piece = last.piece
  while @script.pieces[piece].is_tied { piece -= 1 }

  first = Heard { piece, is_lead_only: not @script.pieces[piece].lead.is_empty() }
  @spots[piece].band == @spots[other.piece].band and @start_of(first) >= @end_of(other)
}

fn Timeline.last_letters(self, start: Int, end: Int, band: Int) -> Heard? {
  piece = start + try @script.pieces[start..end].find_last_where(each => each.has_letters())
  if @spots[piece].band != band { return none }
  Heard { piece, is_lead_only: @script.pieces[piece].text.is_empty() }
}

fn Timeline.latest(self, candidates: [Heard]) -> Heard? {
  claim (result is none) == candidates.is_empty()
  claim if result is some(last) {
    candidates.has(last) and every other in candidates { @end_of(other) <= @end_of(last) }
  }

  candidates.max_by(heard => @end_of(heard))
}

fn Timeline.start_of(self, heard: Heard) -> Int {
  if heard.is_lead_only { return @start_column(heard.piece) }
  @end_column(heard.piece) - display_width(@script.pieces[heard.piece].text)
}

fn Timeline.end_of(self, heard: Heard) -> Int {
  if heard.is_lead_only { @spots[heard.piece].column } else { @end_column(heard.piece) }
}

fn Timeline.start_column(self, index: Int) -> Int {
  @spots[index].column - display_width(@script.pieces[index].lead)
}

fn Timeline.end_column(self, index: Int) -> Int {
  @spots[index].column + @script.pieces[index].width_after_lead()
}

// Returns the last `count` words heard, with a hyphen if the cue falls inside the last of them.
pub fn Heard.words(self, script: Script, count: Int) -> Text {
  var backward = List<Text>(), word = ""
  if @is_lead_only or script.pieces.get(@piece + 1)?.is_tied == true { word = "-" }
  for index in reverse script.speech_of(@piece).start..@piece + 1 {
    piece = script.pieces[index]
    is_cut = index == @piece and @is_lead_only
    word = "{piece.lead}{if is_cut { "" } else { piece.text }}{word}"
    if piece.is_tied or word.is_empty() { continue }
    if backward.size == count {
      backward.push("…")
      break
    }

    backward.push(replace(edit word, ""))
  }

  backward.reversed().join(" ")
}
