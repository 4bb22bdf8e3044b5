// Gives each piece a spot on the page. A page is a series of bands, like the systems of a musical
// score: time runs from left to right in each, and each speech that's under way has a row in it.
import ./band { Band }
import ./order
import ./rules { Row }
import ./script { Piece, Script }
import ./timing
import ./turns { Turns }

// Returns a spot for each piece. `room` is how many columns there are beside the names, and only
// what doesn't fit in an empty band goes past that.
pub fn place(script: Script, room: Int) -> List<rules.Spot> {
  claim if succeeds { rules.is_faithful(script.pieces, result) }
  claim if fails {
    every spots: List<rules.Spot> { not rules.is_faithful(script.pieces, spots) }
  }

  order.refuse_if_impossible(script)

  var setter = Setter {
    turns: Turns(script),
    band: Band(script, room),
    spots: List.filled(script.pieces.size, rules.Spot { band: 0, column: 0 }),
  }

  setter.set_all(script)
  if not rules.check_layout(script.pieces, setter.spots) { panic("the layout breaks a rule") }
  setter.spots
}

// Sets the pieces as their turns come, and decides when a band ends.
type Setter {
  turns: Turns,
  band: Band,
  held_over: Deque<Int> = Deque(),  // the pieces that are ready, but didn't fit in this band
  bands_ended: Int = 0,
  spots: List<rules.Spot>,  // a piece gets its spot when its band ends
}

// Takes the first of these steps that it can, again and again. Their order decides who speaks when.
fn Setter.set_all(edit self, script: Script) {
  loop {
    next = @turns.next_speech(script)
    if @turns.take_ready_piece() is some(piece) {
      // Those who are speaking go as far as they can before anyone who's listed later is called.
      @set_or_hold_over(script, piece)
    } else if next is some(speech) and @is_awaited(script, speech) {
      // This comes before ending a full band, so that an interruption is set beside the words that
      // it cuts into, and doesn't wait for a third actor's further lines.
      @turns.call(script, speech)
    } else if not @held_over.is_empty() {
      // Any other speech does wait for those lines, or it would talk over them.
      @go_on_in_next_band(script)
    } else if @turns.is_deadlocked() {
      // Only now is it sure that nobody can go on. Calling a later speech wouldn't free them, and
      // would put it ahead of them.
      @turns.break_deadlock(script)
    } else if next is some(speech) {
      @begin_new_turn(script, speech)
    } else {
      @end_band(script)
      return
    }
  }
}

// Whether someone in this band has just reached the point where a speech first meets them.
fn Setter.is_awaited(self, script: Script, speech: Int) -> Bool {
  script.first_meeting(speech).any(piece => @band.last_of_speech(script, piece) == piece - 1)
}

fn Setter.go_on_in_next_band(edit self, script: Script) {
  @end_band(script)

  // What doesn't fit here either is held over again.
  count = @held_over.size
  for _ in 0..count {
    piece = @held_over.pop_front() else panic("that many were held over")
    @set_or_hold_over(script, piece)
  }
}

// Calls a speech once everyone else has finished, or is waiting at a meeting point.
fn Setter.begin_new_turn(edit self, script: Script, speech: Int) {
  meets_band =
    script.first_meeting(speech).any(piece => @band.last_of_speech(script, piece) is not none)
  @turns.call(script, speech)

  // A speech that can't begin yet is no reason to break off the others.
  if meets_band or not @turns.is_anyone_ready() { return }

  if @band.last_piece() is some(last)
      and @turns.may_speak_together(script.pieces[last].speech, speech) {
    @band.add_seam()
  } else {
    @end_band(script)
  }
}

fn Setter.set_or_hold_over(edit self, script: Script, piece: Int) {
  if @band.add_if_room(script, piece) {
    script.each_piece_with(piece, index => @turns.advance(script, index))
  } else {
    @held_over.push_back(piece)
  }
}

fn Setter.end_band(edit self, script: Script) {
  room = @band.room
  @band.drain(script, (beats, leftmost) => {
    for index, column in timing.final_columns(beats, leftmost, room) {
      spot = rules.Spot { band: @bands_ended, column }
      script.each_piece_with(beats[index].piece, piece => { @spots[piece] = spot })
    }

    @bands_ended += 1
  })
}

// Each band has only its own rows, in the script's order.
pub spec fn are_bands(pieces: [Piece], spots: [rules.Spot], bands: [List<Row>]) -> Bool {
  every band, rows in bands {
    every j, row in rows {
      rules.is_row(pieces, spots, row)
        and spots[row.start].band == band
        and every i in 0..j { rows[i].end <= row.start }
    }
  }
}

// Returns each band's rows, in the order of their speeches.
pub fn bands(script: Script, spots: [rules.Spot]) -> List<List<Row>> {
  require spots.size == script.pieces.size
  claim are_bands(script.pieces, spots, result)
  claim every index in 0..spots.size { rules.has_piece(result, index) }

  var all = List<List<Row>>()
  for index, piece in script.pieces {
    invariant every rows in all {
      every row in rows { row.end <= index }
    }

    band = spots[index].band
    while all.size <= band { all.push([]) }

    edit rows = all[band]
    if rows.last() is some(last) and last.speech == piece.speech and last.end == index {
      rows[rows.size - 1].end = index + 1
    } else {
      rows.push(Row { speech: piece.speech, start: index, end: index + 1 })
    }
  }

  all
}
