// The rules for where an actor makes an entrance, and which words she listens for first. Who speaks
// when is read from a layout with no right edge, so that the cues don't depend on a page's width.
import ./layout
import ./rules { Row }
import ./script { Script }
import ./timeline { Heard, Timeline }

pub type Cue =
  | beginning     // nothing comes before it in its loop
  | after(Heard)  // the speaker stops there
  | over(Heard)   // the speaker goes on

pub data Entrance {
  piece: Int,
  cue: Cue,
  together_with: List<Int> = [],  // the actors who come in at the same moment
}

// Returns each speech's entrances in order. The first is at the speech's first piece.
pub fn entrances(script: Script) -> List<List<Entrance>> {
  spots = layout.place(script, Int.max_value())
  timeline = Timeline(script, spots)
  var by_speech = List.filled(script.speeches.size, List<Entrance>())
  for band in timeline.bands {
    for row in band {
      is_continued = row.start > script.speeches[row.speech].start
      if is_continued and timeline.spoken_piece_from(row.start) is none { continue }

      by_speech[row.speech].push(entrance_at(timeline, row, row.start, cue_for_row(timeline, row)))
      for piece in row.start + 1..row.end {
        cue = cue_within_row(timeline, row, piece) else continue
        by_speech[row.speech].push(entrance_at(timeline, row, piece, cue))
      }
    }
  }

  by_speech
}

fn entrance_at(timeline: Timeline, row: Row, index: Int, cue: Cue) -> Entrance {
  joining = partners_on_entering(timeline, row, index).filter(each => comes_in_at(timeline, each))
  together_with = joining.map(each => timeline.script.pieces[each].actor)
  Entrance { piece: index, cue, together_with }
}

// The other brackets at the moment when a piece begins: at its own, or at a "]" just before it. An
// actor who begins with a lead is already speaking when the others come in at its bracket.
fn partners_on_entering(timeline: Timeline, row: Row, index: Int) -> List<Int> {
  script = timeline.script
  if script.pieces[index].begins_with_bracket() { return script.partners(index) }

  is_after_stop = index > row.start
    and script.pieces[index - 1].is_bare(:closing)
    and timeline.piece_start(index) == timeline.piece_end(index - 1) + 1
  if is_after_stop { script.partners(index - 1) } else { [] }
}

// Whether an actor breaks a silence at this piece's bracket, with no more waiting.
fn comes_in_at(timeline: Timeline, index: Int) -> Bool {
  activity_before(timeline, index) == :silent
    and timeline.spoken_piece_from(index) is some(next)
    and words_waited_for(timeline, timeline.piece_end(index), next) is none
}

fn cue_for_row(timeline: Timeline, row: Row) -> Cue {
  script = timeline.script
  if script.pieces[row.start].begins_with_bracket()
      and timeline.latest_before_brackets(script.partners(row.start)) is some(heard) {
    return cue_by(timeline, heard, row.start)
  }

  // No bracket fixes the moment, so go by the columns: first of the speeches that this one meets.
  met = script.first_meeting(row.speech).map(partner => script.pieces[partner].speech)
  nearby = timeline.latest_begun_by(met, row) else timeline.latest_begun_by_anyone(row)
  if nearby is some(heard) { return cue_by(timeline, heard, row.start) }

  listener = script.pieces[row.start].actor
  for band in reverse 0..timeline.spots[row.start].band {
    if script.loop_of(timeline.bands[band][0].start) != script.loop_of(row.start) { break }
    if closing_words(timeline, band, listener) is some(heard) { return :after(heard) }
  }

  :beginning
}

fn cue_within_row(timeline: Timeline, row: Row, index: Int) -> Cue? {
  piece = timeline.script.pieces[index]
  if piece.has_bracket(:opening) and piece.lead.is_empty() and not piece.is_tied {
    // Someone who is speaking anyway takes no cue from an actor who had stopped or fallen silent.
    own = activity_before(timeline, index)
    partners = timeline.script.partners(index)
    as_active = partners.filter(each => Int(activity_before(timeline, each)) >= Int(own))
    if timeline.latest_before_brackets(as_active) is some(heard) {
      return cue_by(timeline, heard, index)
    }
  }

  if piece.has_letters() { cue_after_wait(timeline, row, index) } else { none }
}

// An actor who runs out of words waits for the others, and comes in again. The cue is from those
// who share the brackets there, if they've spoken, and several overlaps may end in a row.
fn cue_after_wait(timeline: Timeline, row: Row, index: Int) -> Cue? {
  script = timeline.script
  band = timeline.spots[index].band
  own = timeline.last_letters(row.start, index, band) else Heard { piece: row.start }
  last = try words_waited_for(timeline, timeline.letters_end(own), index)

  var awaited = List<Int>()
  if script.pieces[index].begins_with_bracket() { awaited = script.partners(index) }
  for stop in reverse row.start..index {
    if not script.pieces[stop].is_bare(:closing) { break }
    awaited.append(script.partners(stop))
  }

  cue_by(timeline, timeline.latest_before_brackets(awaited) else last, index)
}

// Cues the piece `entrance` by these words, unless their speaker then had to wait for someone else.
fn cue_by(timeline: Timeline, words: Heard, entrance: Int) -> Cue {
  heard = words_waited_for(timeline, timeline.letters_end(words), entrance) else words
  is_unfinished =
    timeline.has_more_to_say(heard) or timeline.letters_end(heard) > timeline.piece_start(entrance)
  if is_unfinished { :over(heard) } else { :after(heard) }
}

// An actor waits if the others say a whole word between the column `since` and her piece. Returns
// the last that they say, or none if she doesn't wait.
fn words_waited_for(timeline: Timeline, since: Int, index: Int) -> Heard? {
  between = timeline.others_ending_between(since, index)
  if between.is_empty() { return none }

  // A word is whole if a space or a bracket parts it from the letters on each side.
  until = timeline.piece_start(index)
  first_letter = if timeline.script.pieces[index].begins_with_bracket() { until + 1 } else { until }
  has_word = between.any(heard => {
    since < timeline.letters_start(heard) < until and timeline.letters_end(heard) < first_letter
  })

  if has_word { timeline.latest(between) } else { none }
}

// What cues a speech that follows a band: the others' words that end last, or the listener's own if
// she has said a whole word since.
fn closing_words(timeline: Timeline, band: Int, listener: Int) -> Heard? {
  own = timeline.latest_in_band(band, actor => actor == listener)
  other = timeline.latest_in_band(band, actor => actor != listener) else return own
  if own is some(last) and is_word_after(timeline, last, other) { last } else { other }
}

// Whether all of the word that `last` finishes comes after other words in its band.
fn is_word_after(timeline: Timeline, last: Heard, other: Heard) -> Bool {
  var piece = last.piece
  while timeline.script.pieces[piece].is_tied { piece -= 1 }

  first = Heard { piece, is_lead_only: not timeline.script.pieces[piece].lead.is_empty() }
  timeline.spots[piece].band == timeline.spots[other.piece].band
    and timeline.letters_start(first) >= timeline.letters_end(other)
}

// What an actor is doing on reaching a bracket, from the least to the most.
type Activity =
  | silent   // has said nothing yet in this row, or has had to wait
  | stopped  // has just come to a "]"
  | speaking

fn activity_before(timeline: Timeline, index: Int) -> Activity {
  own = timeline.letters_before_bracket(index) else return :silent
  if words_waited_for(timeline, timeline.letters_end(own), index) is not none { return :silent }

  pieces = timeline.script.pieces
  is_in_word = pieces[index].is_tied or not pieces[index].lead.is_empty()
  if not is_in_word and pieces[index - 1].is_bare(:closing) { :stopped } else { :speaking }
}
