// Prints actors' parts: their own words, under the cue for each entrance.
import unicode
import unicode/wrapping
import ./cues { Entrance }
import ./loops
import ./script { Script, Speech, tie }
import ./timeline { Heard }

pub data Style { width: Int, cue_words: Int }

pub fn write(script: Script, actors: [Int], style: Style, only_loop: Int? = none) -> Text {
  entrances = cues.entrances(script)
  actors.map(actor => write_part(script, entrances, actor, style, only_loop)).join("\n\n")
}

fn write_part(
  script: Script,
  entrances: [List<Entrance>],
  actor: Int,
  style: Style,
  only_loop: Int?,
) -> Text {
  var text = "== {script.actors[actor]} ==\n", nearest: [Text] = [], last_loop = 0
  for index, speech in script.speeches {
    if only_loop is some(wanted) and speech.loop_index != wanted { continue }

    // The nearest notes above a speech, such as a timecode, tell the actor where it is.
    if not speech.notes.is_empty() { nearest = speech.notes }
    if speech.actor != actor { continue }

    text.push('\n')
    if speech.loop_index != last_loop and script.loops[speech.loop_index].heading is some(heading) {
      text.add("{heading}\n")
    }

    last_loop = speech.loop_index
    for note in loops.below_headings(nearest) { text.add("{note}\n") }
    nearest = []
    text.add(write_speech(script, speech, entrances[index], style))
  }

  text
}

fn write_speech(script: Script, speech: Speech, entrances: [Entrance], style: Style) -> Text {
  // The entrances divide the whole speech among them, or else words would be left out or repeated.
  require entrances.first()?.piece == speech.start
  require every i in 1..entrances.size { entrances[i - 1].piece < entrances[i].piece < speech.end }

  // Words from another loop won't be played.
  require entrances.all(entrance => match entrance.cue {
    :beginning => true
    :after(heard) | :over(heard) => script.loop_of(heard.piece) == speech.loop_index
  })

  var text = ""
  for index, entrance in entrances {
    end: Int = entrances.get(index + 1)?.piece else speech.end
    var words = script.spell(entrance.piece, end, piece => piece.as_printed())
    if index == 0 and speech.direction is some(direction) { words = "{direction} {words}" }
    if script.pieces.get(end)?.is_tied == true { words.add(tie) }
    text.add(wrapped(describe(script, entrance, style.cue_words), "> ", style.width))
    text.add(wrapped(words, "    ", style.width))
  }

  text
}

fn describe(script: Script, entrance: Entrance, cue_words: Int) -> Text {
  cue: Text = match entrance.cue {
    :beginning => "at the start"
    :after(heard) => "after {quote(script, heard, cue_words)}"
    :over(heard) => "over {quote(script, heard, cue_words)}"
  }

  others = entrance.together_with.map(actor => script.actors[actor])
  if others.is_empty() { cue } else { "with {others.join(" and ")}, {cue}" }
}

fn quote(script: Script, heard: Heard, cue_words: Int) -> Text {
  "{script.actors[script.pieces[heard.piece].actor]}: {heard.words(script, cue_words)}"
}

fn wrapped(text: Str, prefix: Str, width: Int) -> Text {
  lines =
    wrapping.at_spaces(text, F64(width - prefix.size), word => F64(unicode.display_width(word)))
  lines.map(line => "{prefix}{line}\n").join("")
}
