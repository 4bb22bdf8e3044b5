// Gives each piece a spot on the page. A page is a series of bands, like the systems of a musical
// score: time runs from left to right in each, and each speech that's under way has a row in it.
import unicode { display_width }
import ./order
import ./rules { Row }
import ./script { Piece, Script }
import ./timing
import ./turns { Turns }

// Returns a spot for each piece. `room` is how many columns there are beside the names, and only
// what doesn't fit in an empty band goes past that.
pub fn place(script: Script, room: Int) -> List<rules.Spot> {
  claim if succeeds { rules.is_faithful(script.pieces, result) }
  claim if fails {
    every spots: List<rules.Spot> { not rules.is_faithful(script.pieces, spots) }
  }

  order.refuse_if_impossible(script)

  var setter = Setter {
    room,
    turns: Turns(script),
    spots: List.filled(script.pieces.size, rules.Spot { band: 0, column: 0 }),
    latest: List.filled(script.actors.size, none),
  }

  setter.set_all(script)
  if not rules.check_layout(script.pieces, setter.spots) { panic("the layout breaks a rule") }
  setter.spots
}

// An actor's latest piece, and where it is in its band's beats.
data Latest { piece: Int, beat: Int }

type Setter {
  room: Int,
  turns: Turns,
  spots: List<rules.Spot>,
  latest: List<Latest?>,  // for each actor
  band: Int = 0,
  beats: List<List<Int>> = [],  // this band's pieces as they were set, with a point's together
  bracket_columns: Set<Int> = Set(),  // those that this band's points have taken

  // Where in `beats` a speech came in without meeting anyone yet. The band is split there after
  // all, unless a speech from before goes on in it, and so would be broken off.
  seams: List<Int> = [],

  held_over: Deque<Int> = Deque(),  // the pieces that are ready, but didn't fit in this band
}

// Takes the first of these steps that it can, again and again. Their order decides who speaks when.
fn Setter.set_all(edit self, script: Script) {
  loop {
    next = @turns.next_speech(script)
    if @turns.take_ready_piece() is some(piece) {
      // Those who are speaking go as far as they can before anyone who's listed later is called.
      @set_or_hold_over(script, piece)
    } else if next is some(speech) and @is_awaited(script, speech) {
      // This comes before ending a full band, so that an interruption is set beside the words that
      // it cuts into, and doesn't wait for a third actor's further lines.
      @turns.call(script, speech)
    } else if not @held_over.is_empty() {
      // Any other speech does wait for those lines, or it would talk over them.
      @go_on_in_next_band(script)
    } else if @turns.is_deadlocked() {
      // Only now is it sure that nobody can go on. Calling a later speech wouldn't free them, and
      // would put it ahead of them.
      @turns.break_deadlock(script)
    } else if next is some(speech) {
      @begin_new_turn(script, speech)
    } else {
      @end_band(script)
      return
    }
  }
}

// Whether someone in this band has just reached the point where a speech first meets them.
fn Setter.is_awaited(self, script: Script, speech: Int) -> Bool {
  script.first_meeting(speech).any(piece => @last_in_band(script, piece) == piece - 1)
}

fn Setter.go_on_in_next_band(edit self, script: Script) {
  @end_band(script)

  // What doesn't fit here either is held over again.
  count = @held_over.size
  for _ in 0..count {
    piece = @held_over.pop_front() else panic("that many were held over")
    @set_or_hold_over(script, piece)
  }
}

// Calls a speech once everyone else has finished, or is waiting at a meeting point.
fn Setter.begin_new_turn(edit self, script: Script, speech: Int) {
  meets_band = script.first_meeting(speech).any(piece => @last_in_band(script, piece) is not none)
  @turns.call(script, speech)

  // A speech that can't begin yet is no reason to break off the others.
  if meets_band or not @turns.is_anyone_ready() { return }

  if @beats.last() is some(beat)
      and @turns.may_speak_together(script.pieces[beat[0]].speech, speech) {
    @seams.push(@beats.size)
  } else {
    @end_band(script)
  }
}

// The latest piece that this piece's speech has in this band.
fn Setter.last_in_band(self, script: Script, index: Int) -> Int? {
  piece = script.pieces[index]
  last = try @latest[piece.actor]?.piece
  if @spots[last].band == @band and script.pieces[last].speech == piece.speech {
    last
  } else {
    none
  }
}

fn Setter.end_band(edit self, script: Script) {
  var start = 0
  for end in @seams + [@beats.size] {
    if start == end { continue }
    for beat in @beats[start..end] {
      for piece in beat { @spots[piece].band = @band }
    }

    timing.close_gaps(script, @beats[start..end], @room, edit @spots)
    @band += 1
    start = end
  }

  @beats.clear()
  @seams.clear()
  @bracket_columns = Set()
}

fn Setter.set_or_hold_over(edit self, script: Script, index: Int) {
  bracket = script.pieces[index].bracket
  together: List<Int> = if bracket is some(own) { script.points[own.point].pieces } else { [index] }
  var column = 0
  for member in together {
    column = max(column, @leftmost_column(script, member))
    @join_seams_before(script, member)
  }

  // Two different moments in one column would be read as one.
  while bracket is not none and @bracket_columns.has(column) { column += 1 }

  is_too_wide = together.any(member => column + timing.room_needed(script, member) > @room)
  if is_too_wide and not @beats.is_empty() {
    @held_over.push_back(index)
    return
  }

  if bracket is not none { @bracket_columns.add(column) }
  for member in together { @set(script, member, column) }
  @beats.push(together)
}

// Keeps the band whole between this piece and the one before it in its speech.
fn Setter.join_seams_before(edit self, script: Script, index: Int) {
  if @last_in_band(script, index) is none { return }

  last_beat = @latest[script.pieces[index].actor]?.beat else return
  while @seams.last() is some(seam) and seam > last_beat { _ = @seams.pop() }
}

fn Setter.leftmost_column(self, script: Script, index: Int) -> Int {
  piece = script.pieces[index]
  lead = display_width(piece.lead)
  last = @latest[piece.actor]?.piece else return lead
  if @spots[last].band != @band { return lead }
  @spots[last].column + timing.distance(script, last, index)
}

fn Setter.set(edit self, script: Script, index: Int, column: Int) {
  piece = script.pieces[index]
  @spots[index] = rules.Spot { band: @band, column }
  @latest[piece.actor] = Latest { piece: index, beat: @beats.size }
  @turns.advance(script, index)
}

// Each band has only its own rows, in the script's order.
pub spec fn are_bands(pieces: [Piece], spots: [rules.Spot], bands: [List<Row>]) -> Bool {
  every band, rows in bands {
    every j, row in rows {
      rules.is_row(pieces, spots, row)
        and spots[row.start].band == band
        and every i in 0..j { rows[i].end <= row.start }
    }
  }
}

// Returns each band's rows, in the order of their speeches.
pub fn bands(script: Script, spots: [rules.Spot]) -> List<List<Row>> {
  require spots.size == script.pieces.size
  claim are_bands(script.pieces, spots, result)
  claim every index in 0..spots.size { rules.has_piece(result, index) }

  var all = List<List<Row>>()
  for index, piece in script.pieces {
    invariant every rows in all {
      every row in rows { row.end <= index }
    }

    band = spots[index].band
    while all.size <= band { all.push([]) }

    edit rows = all[band]
    if rows.last() is some(last) and last.speech == piece.speech and last.end == index {
      rows[rows.size - 1].end = index + 1
    } else {
      rows.push(Row { speech: piece.speech, start: index, end: index + 1 })
    }
  }

  all
}
