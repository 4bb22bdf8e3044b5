// Reads a finished page against its script. It knows nothing of the layout, and goes by the text
// alone, as the studio will.
import unicode { display_width }
import ./labels
import ./loops
import ./rules { Spot }
import ./script { Script, tie }

// Returns the block and the column in which each piece's bracket is printed. It's none unless the
// page has, besides notes, just each actor's pieces, in order and under their speech's label and
// their loop's heading, with every word whole and apart from the next.
pub fn find_brackets(script: Script, page: Str) -> List<Spot>? {
  var reader = Proofreader {
    unread: List.filled(script.actors.size, Deque<Int>()),
    found: List.filled(script.pieces.size, Spot { band: 0, column: 0 }),
  }

  for index, piece in script.pieces { reader.unread[piece.actor].push_back(index) }
  for speech in script.speeches { reader.actors[script.label(speech)] = speech.actor }
  for line in page.lines() {
    if not reader.accepts_line(script, line) { return none }
  }

  if reader.unread.all(pieces => pieces.is_empty()) { reader.found } else { none }
}

type Proofreader {
  unread: List<Deque<Int>>,  // for each actor, the pieces that are still to come
  found: List<Spot>,
  actors: Map<Text, Int> = Map(),  // by each label that they have
  above: Int? = none,              // the actor on the line above
  block: Int = 0,
  loop_name: Text = loops.start.name,
}

fn Proofreader.accepts_line(edit self, script: Script, line: Str) -> Bool {
  if line.is_empty() or line.starts_with("#") {
    number = loops.number_in(line)
    if number is some(name) { @loop_name = name }
    if line.is_empty() or number is not none { @block += 1 }
    @above = none
    return true
  }

  end_of_label = if line.starts_with(" ") { 0 } else { labels.find_colon(line) else return false }
  label = line[..end_of_label]
  if not label.is_empty() { @above = @actors.get(label.trim_suffix("+")) }
  actor = @above else return false
  first = @unread[actor].first() else return false
  speech = script.speech_of(first)
  if script.loops[speech.loop_index].name != @loop_name { return false }

  is_new_speech = not label.is_empty() and not label.ends_with("+")
  if is_new_speech != (first == speech.start) { return false }
  if not label.is_empty() and label.trim_suffix("+") != script.label(speech) { return false }

  words =
    line[label.size..].strip_prefix(if label.is_empty() { " " } else { ": " }) else return false
  @accepts_words(script, first, line, words)
}

// `words` is the end of the line, and has to hold the piece `first` and some that follow it.
fn Proofreader.accepts_words(edit self, script: Script, first: Int, line: Str, words: Str) -> Bool {
  var rest = words, measured = 0, column = 0
  end = script.speech_of(first).end
  for index in first..end {
    piece = script.pieces[index]
    if piece.is_tied and index > first {
      while rest.starts_with(tie) { rest = rest[tie.size..] }
    } else if rest.starts_with(" ") or index == first or script.touches_previous(index) {
      rest = rest.trim_start()
    } else {
      return false
    }

    rest = rest.strip_prefix(piece.lead) else return false
    if piece.bracket is some(bracket) {
      column += display_width(line[measured..line.size - rest.size])
      measured = line.size - rest.size
      @found[index] = Spot { band: @block, column }
      rest = rest.strip_prefix(bracket.side.symbol) else return false
    }

    rest = rest.strip_prefix(piece.text) else return false
    _ = @unread[piece.actor].pop_front()
    is_mid_word = index + 1 < end and script.pieces[index + 1].is_tied
    if rest == if is_mid_word { tie } else { "" } { return true }
  }

  false
}
