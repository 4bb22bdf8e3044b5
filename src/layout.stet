// Gives each piece a spot on the page. A page is a series of bands, like the systems of a musical
// score: time runs from left to right in each, and each speech that's under way has a row in it.
import unicode { display_width }
import ./order
import ./overlaps { Overlap }
import ./rules { Row }
import ./script { Piece, Script }
import ./timing

// Returns a spot for each piece. `room` is how many columns there are beside the names, and only
// what doesn't fit in an empty band goes past that.
pub fn place(script: Script, room: Int) -> List<rules.Spot> {
  claim if succeeds { rules.is_faithful(script.pieces, result) }
  claim if fails {
    every spots: List<rules.Spot> { not rules.is_faithful(script.pieces, spots) }
  }

  order.refuse_if_impossible(script)

  var setter = Setter {
    room,
    overlaps: overlaps.by_speech(script),
    spots: List.filled(script.pieces.size, rules.Spot { band: 0, column: 0 }),
    voices: List.filled(script.actors.size, Voice {}),
    arrivals: List.filled(script.points.size, 0),
  }

  setter.set_all(script)
  if not rules.check_layout(script.pieces, setter.spots) { panic("the layout breaks a rule") }
  setter.spots
}

// How far an actor has got.
data Voice {
  speeches: Deque<Int> = Deque(),  // those that have been called and aren't finished
  last_piece: Int? = none,
  last_beat: Int = 0,  // where that piece is in its band's beats
}

type Setter {
  room: Int,
  overlaps: List<Overlap>,  // for each speech
  spots: List<rules.Spot>,
  voices: List<Voice>,
  arrivals: List<Int>,  // for each point, how many of its actors have reached it
  called: Int = 0,      // speeches are called in the script's order, and this many have been
  band: Int = 0,
  beats: List<List<Int>> = [],  // this band's pieces as they were set, with a point's together
  bracket_columns: Set<Int> = Set(),  // those that this band's points have taken

  // Where in `beats` a speech came in without meeting anyone yet. The band is split there after
  // all, unless a speech from before goes on in it, and so would be broken off.
  seams: List<Int> = [],

  // Speeches that were called while their actors were busy, and can now be called again.
  put_off: Heap<Int> = Heap(),

  // A whole overlap doesn't begin until all its actors are free, or it would be broken off for the
  // rest of their earlier speeches. These are the ones that wait, with the actors who are busy.
  waiting: Map<Overlap, Set<Int>> = Map(),
  farthest_met: Int = 0,     // the last speech that's tied to one that has been called
  is_tangled: Bool = false,  // an overlap has had to begin before its actors were free

  // The pieces that wait for nothing, to try in this band and in the next. One bracket stands for
  // all those of its point.
  ready: Deque<Int> = Deque(),
  held_over: Deque<Int> = Deque(),
}

fn Setter.set_all(edit self, script: Script) {
  loop {
    if @ready.pop_front() is some(index) {
      @set_or_hold_over(script, index)
    } else if @is_next_speech_due(script) {
      @call_next_speech(script)
    } else if not @held_over.is_empty() {
      @end_band(script)
      swap(edit @ready, edit @held_over)
    } else if @is_deadlocked() {
      @is_tangled = true
      @stop_waiting(script, @deadlocked_overlap(script))
    } else if @next_speech(script) is some(speech) {
      meets_band = script.first_meeting(speech).any(at => @last_in_band(script, at) is not none)
      @call_next_speech(script)

      // A speech that can't begin yet is no reason to break off the others.
      if meets_band or @ready.is_empty() { continue }
      if @may_join_band(script, speech) { @seams.push(@beats.size) } else { @end_band(script) }
    } else {
      @end_band(script)
      return
    }
  }
}

fn Setter.next_speech(self, script: Script) -> Int? {
  if @put_off.peek() is some(speech) { return speech }
  if @called < script.speeches.size { @called } else { none }
}

// Whether someone in this band has just reached the point where the next speech first meets them.
fn Setter.is_next_speech_due(self, script: Script) -> Bool {
  @next_speech(script) is some(speech)
    and script.first_meeting(speech).any(index => { @last_in_band(script, index) == index - 1 })
}

// Whether overlaps are waiting for speeches that can't end without them.
fn Setter.is_deadlocked(self) -> Bool {
  not @waiting.is_empty() and @put_off.is_empty() and @called > @farthest_met
}

// Follows who waits for whom, until that leads round to the same overlap.
fn Setter.deadlocked_overlap(self, script: Script) -> Overlap {
  var seen = Set<Overlap>(), actor = @waiting.value_at(0).keys()[0]
  loop {
    next = @next_piece(script, actor)
    overlap = @overlaps[script.pieces[next].speech]
    if @waiting.get(overlap) is some(busy) {
      if not seen.add(overlap) { return overlap }
      actor = busy.keys()[0]
    } else {
      bracket = script.pieces[next].bracket else panic("nothing else holds a speech up")
      late = script.points[bracket.point].pieces.first_where(
        at => @next_piece(script, script.pieces[at].actor) != at
      ) else panic("someone has yet to reach the point")
      actor = script.pieces[late].actor
    }
  }
}

fn Setter.next_piece(self, script: Script, actor: Int) -> Int {
  speech = @voices[actor].speeches.first() else panic("the actor has a speech to finish")
  start = script.speeches[speech].start
  if @voices[actor].last_piece is some(last) and last >= start { last + 1 } else { start }
}

// Whether a speech is tied to those in this band, even if it's only through others or later on.
// Tangled overlaps may share a band too, since neither can be set before the other.
fn Setter.may_join_band(self, script: Script, speech: Int) -> Bool {
  beat = @beats.last() else return false
  current = @overlaps[script.pieces[beat[0]].speech]
  current == @overlaps[speech] or (@is_tangled and current.size > 1 and @overlaps[speech].size > 1)
}

// The latest piece that this piece's speech has in this band.
fn Setter.last_in_band(self, script: Script, index: Int) -> Int? {
  piece = script.pieces[index]
  last = try @voices[piece.actor].last_piece
  if @spots[last].band == @band and script.pieces[last].speech == piece.speech {
    last
  } else {
    none
  }
}

fn Setter.end_band(edit self, script: Script) {
  var start = 0
  for end in @seams + [@beats.size] {
    if start == end { continue }
    for beat in @beats[start..end] {
      for piece in beat { @spots[piece].band = @band }
    }

    timing.close_gaps(script, @beats[start..end], @room, edit @spots)
    @band += 1
    start = end
  }

  @beats.clear()
  @seams.clear()
  @bracket_columns = Set()
}

fn is_listed_first(speech: Int, other: Int) -> Bool { speech < other }

fn Setter.call_next_speech(edit self, script: Script) {
  if @put_off.pop(is_listed_first) is some(again) {
    @reach(script, script.speeches[again].start)
    return
  }

  speech = script.speeches[@called]
  overlap = @overlaps[@called]
  if @called > @farthest_met { @is_tangled = false }
  @farthest_met = max(@farthest_met, overlap.last)
  if @called == overlap.first and overlap.is_whole() { @wait_for_actors(script, overlap) }

  @voices[speech.actor].speeches.push_back(@called)
  @called += 1
  if @voices[speech.actor].speeches.size == 1 and not @waiting.has(overlap) {
    @reach(script, speech.start)
  }
}

fn Setter.wait_for_actors(edit self, script: Script, overlap: Overlap) {
  actors = script.speeches[overlap.first..overlap.last + 1].map(speech => speech.actor)
  busy = actors.filter(actor => not @voices[actor].speeches.is_empty())
  if not busy.is_empty() { @waiting[overlap] = Set.of(busy) }
}

fn Setter.stop_waiting(edit self, script: Script, overlap: Overlap) {
  @waiting.swap_remove(overlap)
  for speech in overlap.first..=overlap.last {
    if @voices[script.speeches[speech].actor].speeches.first() == speech {
      @put_off.push(speech, is_listed_first)
    }
  }
}

// Records that this piece is the next that its actor speaks.
fn Setter.reach(edit self, script: Script, index: Int) {
  if script.pieces[index].bracket is some(bracket) {
    @arrivals[bracket.point] += 1
    if @arrivals[bracket.point] < script.points[bracket.point].pieces.size { return }
  }

  @ready.push_back(index)
}

fn Setter.set_or_hold_over(edit self, script: Script, index: Int) {
  bracket = script.pieces[index].bracket
  together: List<Int> = if bracket is some(own) { script.points[own.point].pieces } else { [index] }
  var column = 0
  for member in together {
    column = max(column, @leftmost_column(script, member))
    @join_seams_before(script, member)
  }

  // Two different moments in one column would be read as one.
  while bracket is not none and @bracket_columns.has(column) { column += 1 }

  is_too_wide = together.any(member => column + timing.room_needed(script, member) > @room)
  if is_too_wide and not @beats.is_empty() {
    @held_over.push_back(index)
    return
  }

  if bracket is not none { @bracket_columns.add(column) }
  for member in together { @set(script, member, column) }
  @beats.push(together)
}

// Keeps the band whole between this piece and the one before it in its speech.
fn Setter.join_seams_before(edit self, script: Script, index: Int) {
  if @last_in_band(script, index) is none { return }

  last_beat = @voices[script.pieces[index].actor].last_beat
  while @seams.last() is some(seam) and seam > last_beat { _ = @seams.pop() }
}

fn Setter.leftmost_column(self, script: Script, index: Int) -> Int {
  piece = script.pieces[index]
  lead = display_width(piece.lead)
  last = @voices[piece.actor].last_piece else return lead
  if @spots[last].band != @band { return lead }
  @spots[last].column + timing.distance(script, last, index)
}

fn Setter.set(edit self, script: Script, index: Int, column: Int) {
  piece = script.pieces[index]
  @spots[index] = rules.Spot { band: @band, column }
  @voices[piece.actor].last_piece = index
  @voices[piece.actor].last_beat = @beats.size
  if index + 1 < script.speeches[piece.speech].end {
    @reach(script, index + 1)
    return
  }

  _ = @voices[piece.actor].speeches.pop_front()
  next: Int = @voices[piece.actor].speeches.first() else return
  if edit @waiting.get(@overlaps[next]) is some(busy) {
    busy.swap_remove(piece.actor)
    if busy.is_empty() { @stop_waiting(script, @overlaps[next]) }
  } else {
    @put_off.push(next, is_listed_first)
  }
}

// Each band has only its own rows, in the script's order.
pub spec fn are_bands(pieces: [Piece], spots: [rules.Spot], bands: [List<Row>]) -> Bool {
  every band, rows in bands {
    every j, row in rows {
      rules.is_row(pieces, spots, row)
        and spots[row.start].band == band
        and every i in 0..j { rows[i].end <= row.start }
    }
  }
}

// Returns each band's rows, in the order of their speeches.
pub fn bands(script: Script, spots: [rules.Spot]) -> List<List<Row>> {
  require spots.size == script.pieces.size
  claim are_bands(script.pieces, spots, result)
  claim every index in 0..spots.size { rules.has_piece(result, index) }

  var all = List<List<Row>>()
  for index, piece in script.pieces {
    invariant every rows in all {
      every row in rows { row.end <= index }
    }

    band = spots[index].band
    while all.size <= band { all.push([]) }

    edit rows = all[band]
    if rows.last() is some(last) and last.speech == piece.speech and last.end == index {
      rows[rows.size - 1].end = index + 1
    } else {
      rows.push(Row { speech: piece.speech, start: index, end: index + 1 })
    }
  }

  all
}
