// Whose turn it is to speak. Speeches are called in the script's order, and an actor's next piece
// is ready once nothing holds it up. Nothing here depends on a page or its columns.
import ./overlaps { Overlap }
import ./script { Script }

// How far an actor has got.
data Voice {
  speeches: Deque<Int> = Deque(),  // those that have been called and aren't finished
  spoken: Int = 0,                 // how many pieces she has said of the first of them
}

pub type Turns {
  overlaps: List<Overlap>,  // for each speech
  voices: List<Voice>,
  arrivals: List<Int>,  // for each point, how many of its actors have reached it
  called: Int = 0,      // how many of the script's speeches have been called

  // The pieces that wait for nothing. One bracket stands for all those of its point.
  ready: Deque<Int> = Deque(),

  // Speeches that couldn't begin when they were called, and can now be called again.
  put_off: Heap<Int> = Heap(),

  // A whole overlap doesn't begin until all its actors are free, or it would be broken off for the
  // rest of their earlier speeches. These are the ones that wait, with the actors who are busy.
  waiting: Map<Overlap, Set<Int>> = Map(),
  farthest_met: Int = 0,     // the last speech that's tied to one that has been called
  is_tangled: Bool = false,  // an overlap has had to begin before its actors were free
}

pub fn Turns.new(script: Script) -> Turns {
  Turns {
    overlaps: overlaps.by_speech(script),
    voices: List.filled(script.actors.size, Voice {}),
    arrivals: List.filled(script.points.size, 0),
  }
}

// A speech that was put off comes first, since it's listed above any that hasn't been called.
pub fn Turns.next_speech(self, script: Script) -> Int? {
  if @put_off.peek() is some(speech) { return speech }
  if @called < script.speeches.size { @called } else { none }
}

fn is_listed_first(speech: Int, other: Int) -> Bool { speech < other }

// Lets a speech begin, unless its actor is busy or its overlap has to wait.
pub fn Turns.call(edit self, script: Script, speech: Int) {
  require @next_speech(script) == speech

  if speech < @called {
    _ = @put_off.pop(is_listed_first)
    @reach(script, script.speeches[speech].start)
  } else {
    @call_first_time(script, speech)
  }
}

fn Turns.call_first_time(edit self, script: Script, index: Int) {
  speech = script.speeches[index]
  overlap = @overlaps[index]
  if index > @farthest_met { @is_tangled = false }
  @farthest_met = max(@farthest_met, overlap.last)
  if index == overlap.first and overlap.is_whole() { @wait_for_actors(script, overlap) }

  @voices[speech.actor].speeches.push_back(index)
  @called += 1
  if @voices[speech.actor].speeches.size == 1 and not @waiting.has(overlap) {
    @reach(script, speech.start)
  }
}

fn Turns.wait_for_actors(edit self, script: Script, overlap: Overlap) {
  actors = script.speeches[overlap.first..overlap.last + 1].map(speech => speech.actor)
  busy = actors.filter(actor => not @voices[actor].speeches.is_empty())
  if not busy.is_empty() { @waiting[overlap] = Set.of(busy) }
}

fn Turns.stop_waiting(edit self, script: Script, overlap: Overlap) {
  @waiting.swap_remove(overlap)
  for speech in overlap.first..=overlap.last {
    if @voices[script.speeches[speech].actor].speeches.first() == speech {
      @put_off.push(speech, is_listed_first)
    }
  }
}

// Records that this piece is the next that its actor speaks.
fn Turns.reach(edit self, script: Script, index: Int) {
  if script.pieces[index].bracket is some(bracket) {
    @arrivals[bracket.point] += 1
    if @arrivals[bracket.point] < script.points[bracket.point].pieces.size { return }
  }

  @ready.push_back(index)
}

pub fn Turns.is_anyone_ready(self) -> Bool { not @ready.is_empty() }

pub fn Turns.take_ready_piece(edit self) -> Int? { @ready.pop_front() }

// Moves an actor on from the piece that she had reached.
pub fn Turns.advance(edit self, script: Script, index: Int) {
  piece = script.pieces[index]
  if index + 1 < script.speeches[piece.speech].end {
    @voices[piece.actor].spoken += 1
    @reach(script, index + 1)
  } else {
    @finish_speech(script, piece.actor)
  }
}

fn Turns.finish_speech(edit self, script: Script, actor: Int) {
  @voices[actor].spoken = 0
  _ = @voices[actor].speeches.pop_front()
  next: Int = @voices[actor].speeches.first() else return
  if edit @waiting.get(@overlaps[next]) is some(busy) {
    busy.swap_remove(actor)
    if busy.is_empty() { @stop_waiting(script, @overlaps[next]) }
  } else {
    @put_off.push(next, is_listed_first)
  }
}

// Two speeches may be heard together if they're tied, even if it's only through others or later on.
// So may tangled overlaps, since neither can be played before the other.
pub fn Turns.may_speak_together(self, speech: Int, other: Int) -> Bool {
  @overlaps[speech] == @overlaps[other]
    or (@is_tangled and @overlaps[speech].size > 1 and @overlaps[other].size > 1)
}

// Whether overlaps are waiting for speeches that can't end without them, given that every piece
// that was ready has been spoken.
pub fn Turns.is_deadlocked(self) -> Bool {
  not @waiting.is_empty() and @put_off.is_empty() and @called > @farthest_met
}

pub fn Turns.break_deadlock(edit self, script: Script) {
  @is_tangled = true
  @stop_waiting(script, @deadlocked_overlap(script))
}

// Follows who waits for whom, until that leads round to the same overlap.
fn Turns.deadlocked_overlap(self, script: Script) -> Overlap {
  var seen = Set<Overlap>(), actor = @waiting.value_at(0).keys()[0]
  loop {
    next = @next_piece(script, actor)
    overlap = @overlaps[script.pieces[next].speech]
    if @waiting.get(overlap) is some(busy) {
      if not seen.add(overlap) { return overlap }
      actor = busy.keys()[0]
    } else {
      bracket = script.pieces[next].bracket else panic("nothing else holds a speech up")
      late = script.points[bracket.point].pieces.first_where(
        at => @next_piece(script, script.pieces[at].actor) != at
      ) else panic("someone has yet to reach the point")
      actor = script.pieces[late].actor
    }
  }
}

fn Turns.next_piece(self, script: Script, actor: Int) -> Int {
  speech = @voices[actor].speeches.first() else panic("the actor has a speech to finish")
  script.speeches[speech].start + @voices[actor].spoken
}
