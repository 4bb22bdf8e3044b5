// Scripts that are set on a page, and then read back from it.
import ./aligned
import ./editable
import ./model { check_labels, check_page, notes_in }
import ./page
import ./samples { Width, each_possible_script, each_short_script, random_turns, typed }

// Each actor's speeches in an editable script, with the points' names left out. This uses the
// program's own reader, so it only shows whether two texts are read alike. It's the model that says
// whether they're read rightly.
pub fn speeches_by_actor(text: Str) -> List<(Text, Text)> {
  script = editable.parse(text)
  speeches = script.speeches.map(speech => {
    (
      script.actors[speech.actor],
      script.spell(speech.start, speech.end, piece => piece.as_printed()),
    )
  })

  speeches.sorted_by(speech => speech.0)
}

test "a page reads back, and can be set at another width" (seed: u16, first: Width, second: Width) {
  each_possible_script(seed, turns => {
    read_back = editable.write(aligned.parse(page.write(editable.parse(typed(turns)), first)))
    expect speeches_by_actor(read_back) == speeches_by_actor(typed(turns))
    check_labels(turns, read_back)
    expect notes_in(read_back.lines()) == turns.flat_map(turn => turn.notes)
    check_page(turns, page.write(editable.parse(read_back), second))
  })
}

test "every short run of letters, marks, spaces and brackets is set rightly, and reads back" {
  width = each(1, 72)
  each_short_script(turns => {
    printed = page.write(editable.parse(typed(turns)), width)
    check_page(turns, printed)
    expect speeches_by_actor(editable.write(aligned.parse(printed)))
      == speeches_by_actor(typed(turns))
  })
}

const damage: List<Text> = [
  "",
  "[",
  "]",
  "|",
  "·",
  ":",
  "+",
  "#",
  "(",
  ")",
  ",",
  " ",
  "\t",
  "\n",
  "\u{301}",
  "\u{200b}",
  "\u{feff}",
  "\n \u{feff}",
]

fn damaged(text: Str, position: u16, insertion: Str) -> Text {
  var chars = text.char_list().map(char => "{char}")
  chars[Int(position) % chars.size] = insertion
  chars.join("")
}

test "a damaged script is refused, or else survives a round trip" (
  seed: u32,
  position: u16,
  width: Width,
) {
  text = typed(random_turns(seed))
  printed = page.write(editable.parse(text), width) catch _ { return }
  for insertion in damage {
    check_round_trip(damaged(text, position, insertion), width)
    script = aligned.parse(damaged(printed, position, insertion)) catch _ { continue }
    check_round_trip(editable.write(script), width)
  }
}

fn check_round_trip(text: Str, width: Int) {
  printed = page.write(editable.parse(text), width) catch _ { return }
  expect speeches_by_actor(editable.write(aligned.parse(printed))) == speeches_by_actor(text)
}
