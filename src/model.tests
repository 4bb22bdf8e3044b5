// Random scripts, checked against a plain account of the rules that uses none of the program's
// code.
import ./aligned
import ./editable
import ./page
import ./parts
import ./samples {
  Item, Turn, Width, can_be_performed, columns, each_possible_script, items_of, label_of, margin_of,
  names, points_of, random_turns, short_runs, typed, without_brackets, without_directions,
  word_count, words_of,
}
import ./tally

// What one actor sees on the page. A place is a bracket's block and column.
data Seen { words: Text = "", places: List<(Int, Int)> = [] }

fn seen_by(name: Str, printed: Str) -> Seen {
  var seen = Seen {}, block = 0, is_mine = false
  for line in printed.lines() {
    if line.is_empty() { block += 1 }
    if line.starts_with("#") { continue }
    is_named = not line.starts_with(" ")
    if is_named { is_mine = line.starts_with(name) }
    if not is_mine { continue }

    for at, byte in line.bytes {
      if byte is '[' | ']' { seen.places.push((block, columns(line[..at]))) }
    }

    words = if is_named { line[label_of(line).size + 1..] } else { line }
    seen.words.add(words.trim() + if line.ends_with("·") { "" } else { " " })
  }

  while seen.words.contains("·[") or seen.words.contains("·]") {
    seen.words = seen.words.replace("·[", "[").replace("·]", "]")
  }

  seen
}

// Each of an actor's lines has the label of the speech that it begins or continues.
fn check_labels(turns: [Turn], printed: Str) {
  for actor, name in names {
    own = turns.filter(turn => turn.actor == actor)
    var begun = 0
    for line in printed.lines().filter(line => line.starts_with(name)) {
      label = label_of(line)
      if not label.ends_with("+") { begun += 1 }
      expect label.trim_suffix("+") == own[begun - 1].label()
    }

    expect begun == own.size
  }
}

pub fn check_page(turns: [Turn], printed: Str) {
  check_labels(turns, printed)

  var brackets = List<(Int, (Int, Int))>()
  for actor, name in names {
    seen = seen_by(name, printed)
    points = points_of(turns, actor)
    expect without_brackets(seen.words) == words_of(turns, actor)
    expect seen.words.replace(" ", "") == items_of(turns, actor).map(ink).join("")
    for index, point in points { brackets.push((point, seen.places[index])) }
  }

  for (point, place) in brackets {
    expect brackets.all(
      ((other_point, other_place)) => (point == other_point) == (place == other_place)
    )
  }
}

fn ink(item: Item) -> Text {
  match item {
    :letters(letters) => letters
    :space => ""
    :opening(_) => "["
    :closing(_) | :lone(_) => "]"
  }
}

// Each note is printed once, in order, and above the line on which its speech begins.
fn check_notes(turns: [Turn], printed: Str) {
  lines = printed.lines()
  expect notes_in(lines) == turns.flat_map(turn => turn.notes)

  var searched = List.filled(names.size, 0), due = 0
  for turn in turns {
    from = searched[turn.actor]
    below = lines[from..].find_where(line => line.starts_with("{turn.label()}:"))
      else panic("each speech begins with its actor's name")
    searched[turn.actor] = from + below + 1
    due += turn.notes.size
    expect notes_in(lines[..from + below]).size >= due
  }
}

pub fn notes_in(lines: [Str]) -> List<Text> {
  lines.filter(line => line.starts_with("#")).map(line => "{line}")
}

// Each actor's speeches in an editable script, with the points' names left out.
pub fn speeches_by_actor(text: Str) -> List<(Text, Text)> {
  script = editable.parse(text)
  speeches = script.speeches.map(speech => {
    (
      script.actors[speech.actor],
      script.spell(speech.start, speech.end, piece => piece.as_printed()),
    )
  })

  speeches.sorted_by(speech => speech.0)
}

test "a script is refused just when it can't be performed" {
  var possible = 0
  for seed in 0..2000 {
    turns = random_turns(u32(seed))
    script = editable.parse(typed(turns))
    printed = page.write(script, 40) catch refused { refused.report("in") }
    expect printed.contains("impossible order") == not can_be_performed(turns)
    if can_be_performed(turns) { possible += 1 }
  }

  expect 500 < possible < 1500
}

test "the page has each actor's words, and one column for each moment" (seed: u16, width: Width) {
  each_possible_script(seed, turns => {
    printed = page.write(editable.parse(typed(turns)), width)
    check_page(turns, printed)
    check_notes(turns, printed)
  })
}

test "a page reads back, and can be set at another width" (seed: u16, first: Width, second: Width) {
  each_possible_script(seed, turns => {
    read_back = editable.write(aligned.parse(page.write(editable.parse(typed(turns)), first)))
    expect speeches_by_actor(read_back) == speeches_by_actor(typed(turns))
    check_labels(turns, read_back)
    expect notes_in(read_back.lines()) == turns.flat_map(turn => turn.notes)
    check_page(turns, page.write(editable.parse(read_back), second))
  })
}

// A speech that's typed as this run. A second actor meets all its brackets.
fn short_script(run: Str) -> List<Turn> {
  var own = List<Item>(), other: List<Item> = [:letters("pues"), :space]
  for point, char in run.char_list() {
    own.push(match char {
      ' ' => :space
      '[' => :opening(point)
      ']' => :closing(point)
      else => :letters("{char}")
    })

    if char is '[' | ']' { other.append([:opening(point), :letters("nunca"), :space]) }
  }

  [Turn { actor: 0, items: own }, Turn { actor: 1, items: other }]
}

fn each_short_script(check: fn(List<Turn>)) {
  for run in short_runs("a, []") {
    if not run.is_blank() { check(short_script(run)) }
  }
}

test "every short run of letters, marks, spaces and brackets is set rightly, and reads back" {
  width = each(1, 72)
  each_short_script(turns => {
    printed = page.write(editable.parse(typed(turns)), width)
    check_page(turns, printed)
    expect speeches_by_actor(editable.write(aligned.parse(printed)))
      == speeches_by_actor(typed(turns))
  })
}

test "the words are counted rightly in every short run of letters, marks, spaces and brackets" {
  each_short_script(turns => {
    expect tally.write(editable.parse(typed(turns))).lines()[1]
      == "ANA\t1\t{word_count(turns, 0)}\tstart"
  })
}

test "no line is too wide for a page that has room for any bracket" (seed: u16, extra: Width) {
  each_possible_script(seed, turns => {
    // The most that one point needs is a word, a bracket, another word and one more bracket.
    words = turns.flat_map(turn => words_of(turns, turn.actor).words().map(columns))
    width = margin_of(turns) + 2 * (words.max() else panic("someone speaks")) + 1 + extra
    expect page.write(editable.parse(typed(turns)), width)
      .lines()
      .all(line => columns(line) <= width)
  })
}

test "a part has its actor's words, with a true cue above each speech" (seed: u16) {
  each_possible_script(seed, turns => {
    script = editable.parse(typed(turns))
    for index, name in script.actors {
      actor = actor_named(name)
      printed = parts.write(script, [index], parts.Style { width: 1000, cue_words: 3 })
      spoken = without_directions(printed).lines().filter(line => line.starts_with(" ")).join(" ")
      expect without_brackets(spoken.replace("·     ", "")) == words_of(turns, actor)
      expect printed.count("\n\n") == turns.count(turn => turn.actor == actor)
      nearest = nearest_notes(turns, actor)
      for speech, paragraph in printed.split_text("\n\n")[1..] {
        expect paragraph.starts_with(nearest[speech].map(note => "{note}\n").join("") + "> ")
      }

      for line in printed.lines() {
        if line.starts_with(">") and not line.ends_with("at the start") { check_cue(turns, line) }
      }
    }
  })
}

test "a direction stands before its speech's first words, and changes nothing else" (seed: u16) {
  style = parts.Style { width: 1000, cue_words: 3 }
  each_possible_script(seed, turns => {
    directed = editable.parse(typed(turns))
    plain = editable.parse(typed(turns.map(turn => Turn { ..turn, direction: none })))
    for index, name in plain.actors {
      var paragraphs = parts.write(plain, [index], style).split_text("\n\n").map(each => "{each}")
      for speech, turn in turns.filter(turn => names[turn.actor] == name) {
        direction = turn.direction else continue
        (cue, some(words)) = paragraphs[speech + 1].cut_text("\n    ") else panic("it has words")
        paragraphs[speech + 1] = "{cue}\n    {direction} {words}"
      }

      expect parts.write(directed, [index], style) == paragraphs.join("\n\n")
    }
  })
}

// For each of an actor's speeches, the nearest notes since their last.
fn nearest_notes(turns: [Turn], actor: Int) -> List<List<Text>> {
  var nearest = List<List<Text>>(), from = 0
  for index, turn in turns {
    if turn.actor != actor { continue }
    nearest.push(
      turns[from..index + 1].last_where(each => not each.notes.is_empty())?.notes else []
    )
    from = index + 1
  }

  nearest
}

fn actor_named(text: Str) -> Int {
  names.find_where(name => text.ends_with(name)) else panic("the text ends with an actor's name")
}

fn check_cue(turns: [Turn], line: Str) {
  (speaker, some(quoted)) = line.cut(':') else panic("a cue names its speaker")
  words = quoted.trim_prefix(" … ").trim_suffix("-").trim()
  expect 1 <= words.words().count() <= 3
  expect words_of(turns, actor_named(speaker)).contains(words)
}

const damage: List<Text> = [
  "",
  "[",
  "]",
  "|",
  "·",
  ":",
  "+",
  "#",
  "(",
  ")",
  ",",
  " ",
  "\t",
  "\n",
  "\u{301}",
  "\u{200b}",
  "\u{feff}",
  "\n \u{feff}",
]

fn damaged(text: Str, position: u16, insertion: Str) -> Text {
  var chars = text.char_list().map(char => "{char}")
  chars[Int(position) % chars.size] = insertion
  chars.join("")
}

test "a damaged script is refused, or else survives a round trip" (
  seed: u32,
  position: u16,
  width: Width,
) {
  text = typed(random_turns(seed))
  printed = page.write(editable.parse(text), width) catch _ { return }
  for insertion in damage {
    check_round_trip(damaged(text, position, insertion), width)
    script = aligned.parse(damaged(printed, position, insertion)) catch _ { continue }
    check_round_trip(editable.write(script), width)
  }
}

fn check_round_trip(text: Str, width: Int) {
  printed = page.write(editable.parse(text), width) catch _ { return }
  expect speeches_by_actor(editable.write(aligned.parse(printed))) == speeches_by_actor(text)
}
