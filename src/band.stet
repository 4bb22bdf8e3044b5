// The band that's being filled: what fits in it, and where it's split once it's full.
import ./beats { Beat, Columns, Latest }
import ./script { Script }

pub type Band {
  pub readonly room: Int,
  beats: List<Beat> = [],
  columns: Columns = Columns(),  // each beat is as far left as it can be
  latest: List<Latest?>,         // for each actor

  // Where in `beats` a speech came in without meeting anyone yet. The band is split there after
  // all, unless a speech from before goes on in it, and so would be broken off.
  seams: List<Int> = [],
}

pub fn Band.new(script: Script, room: Int) -> Band {
  Band { room, latest: List.filled(script.actors.size, none) }
}

pub fn Band.last_piece(self) -> Int? { @beats.last()?.piece }

// The latest piece that this piece's speech has in the band.
pub fn Band.last_of_speech(self, script: Script, index: Int) -> Int? {
  piece = script.pieces[index]
  last = try @latest[piece.actor]?.piece
  if script.pieces[last].speech == piece.speech { last } else { none }
}

// Adds a piece with all those at its point, or returns false if they don't fit. An empty band takes
// anything.
pub fn Band.add_if_room(edit self, script: Script, piece: Int) -> Bool {
  beat = Beat(script, piece, @beats, @latest)

  // Its speeches go on, even if that has to be in the next band.
  @join_seams_before(beat)

  column = @columns.first_free(beat)
  if not beat.fits(column, @room) and not @beats.is_empty() { return false }

  script.each_piece_with(piece, index => {
    @latest[script.pieces[index].actor] = Latest { piece: index, beat: @beats.size }
  })

  @columns.push(beat, column)
  @beats.push(beat)
  true
}

pub fn Band.add_seam(edit self) { @seams.push(@beats.size) }

// Keeps the band whole between this beat and the one before it in each of its speeches.
fn Band.join_seams_before(edit self, beat: Beat) {
  for link in beat.links {
    if not link.is_in_speech { continue }
    while @seams.last() is some(seam) and seam > link.from { _ = @seams.pop() }
  }
}

// Splits the band at its seams, and passes on each part's beats and columns as a band of its own.
// That leaves this one empty.
pub fn Band.drain(edit self, script: Script, set_band: fn([Beat], [Int])) {
  @add_seam()  // This ends the last part.

  var start = 0
  for end in @seams {
    if start == end { continue }
    if start > 0 { detach(edit @beats[start..end], start) }
    set_band(@beats[start..end], @columns.by_beat[start..end])
    start = end
  }

  for beat in @beats {
    script.each_piece_with(beat.piece, index => { @latest[script.pieces[index].actor] = none })
  }

  @beats.clear()
  @seams.clear()
  @columns.clear()
}

// Makes the beats that were at `start` and after it forget those before them.
fn detach(edit beats: [Beat], start: Int) {
  for edit beat in beats {
    beat.links.retain(link => link.from >= start)
    for edit link in beat.links { link.from -= start }
  }
}
