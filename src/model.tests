// A plain account of what a page and a part have to hold. It uses none of the program's code.
import ./samples {
  Item, Turn, columns, items_of, label_of, names, points_of, without_brackets, words_of,
}

// What one actor sees on the page. A place is a bracket's block and column.
data Seen { words: Text = "", places: List<(Int, Int)> = [] }

fn seen_by(name: Str, printed: Str) -> Seen {
  var seen = Seen {}, block = 0, is_mine = false
  for line in printed.lines() {
    if line.is_empty() { block += 1 }
    if line.starts_with("#") { continue }
    is_named = not line.starts_with(" ")
    if is_named { is_mine = line.starts_with(name) }
    if not is_mine { continue }

    for at, byte in line.bytes {
      if byte is '[' | ']' { seen.places.push((block, columns(line[..at]))) }
    }

    words = if is_named { line[label_of(line).size + 1..] } else { line }
    seen.words.add(words.trim() + if line.ends_with("·") { "" } else { " " })
  }

  while seen.words.contains("·[") or seen.words.contains("·]") {
    seen.words = seen.words.replace("·[", "[").replace("·]", "]")
  }

  seen
}

// Each of an actor's lines has the label of the speech that it begins or continues.
pub fn check_labels(turns: [Turn], printed: Str) {
  for actor, name in names {
    own = turns.filter(turn => turn.actor == actor)
    var begun = 0
    for line in printed.lines().filter(line => line.starts_with(name)) {
      label = label_of(line)
      if not label.ends_with("+") { begun += 1 }
      expect label.trim_suffix("+") == own[begun - 1].label()
    }

    expect begun == own.size
  }
}

pub fn check_page(turns: [Turn], printed: Str) {
  check_labels(turns, printed)

  var brackets = List<(Int, (Int, Int))>()
  for actor, name in names {
    seen = seen_by(name, printed)
    points = points_of(turns, actor)
    expect without_brackets(seen.words) == words_of(turns, actor)
    expect seen.words.replace(" ", "") == items_of(turns, actor).map(ink).join("")
    for index, point in points { brackets.push((point, seen.places[index])) }
  }

  for (point, place) in brackets {
    expect brackets.all(
      ((other_point, other_place)) => (point == other_point) == (place == other_place)
    )
  }
}

fn ink(item: Item) -> Text {
  match item {
    :letters(letters) => letters
    :space => ""
    :opening(_) => "["
    :closing(_) | :lone(_) => "]"
  }
}

// Each note is printed once, in order, and above the line on which its speech begins.
pub fn check_notes(turns: [Turn], printed: Str) {
  lines = printed.lines()
  expect notes_in(lines) == turns.flat_map(turn => turn.notes)

  var searched = List.filled(names.size, 0), due = 0
  for turn in turns {
    from = searched[turn.actor]
    below = lines[from..].find_where(line => line.starts_with("{turn.label()}:"))
      else panic("each speech begins with its actor's name")
    searched[turn.actor] = from + below + 1
    due += turn.notes.size
    expect notes_in(lines[..from + below]).size >= due
  }
}

pub fn notes_in(lines: [Str]) -> List<Text> {
  lines.filter(line => line.starts_with("#")).map(line => "{line}")
}

// For each of an actor's speeches, the nearest notes since their last.
pub fn nearest_notes(turns: [Turn], actor: Int) -> List<List<Text>> {
  var nearest = List<List<Text>>(), from = 0
  for index, turn in turns {
    if turn.actor != actor { continue }
    nearest.push(
      turns[from..index + 1].last_where(each => not each.notes.is_empty())?.notes else []
    )
    from = index + 1
  }

  nearest
}

pub fn actor_named(text: Str) -> Int {
  names.find_where(name => text.ends_with(name)) else panic("the text ends with an actor's name")
}

pub fn check_cue(turns: [Turn], line: Str) {
  (speaker, some(quoted)) = line.cut(':') else panic("a cue names its speaker")
  words = quoted.trim_prefix(" … ").trim_suffix("-").trim()
  expect 1 <= words.words().count() <= 3
  expect words_of(turns, actor_named(speaker)).contains(words)
}
