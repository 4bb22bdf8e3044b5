// Random scripts, and a plain account of the rules that uses none of the program's code.
import random
import ./aligned
import ./editable
import ./page
import ./parts

type Item = letters(Text) | space | opening(Int) | closing(Int)
data Turn { actor: Int, items: List<Item> }

const names: List<Text> = ["ANA", "ÑU", "TÍA LOLA", "D"]
const syllables: List<Text> = ["a", "¿qué", "no,", "x|y", "#1:", "l·l", "nunca"]

// Brackets go anywhere: inside words, beside each other and in any order.
fn random_turns(seed: u32) -> List<Turn> {
  var rng = random.new(seed), turns = List<Turn>(), actor = 0
  for _ in 0..2 + rng.below(6) {
    var items = List<Item>()
    for _ in 0..1 + rng.below(10) {
      items.push(:letters(syllables[rng.below(syllables.size)]))
      if rng.below(3) == 0 { items.push(:letters("{items.size}")) }
      items.push(:space)
    }

    if rng.below(10) > 0 { actor = (actor + 1 + rng.below(3)) % names.size }
    turns.push(Turn { actor, items })
  }

  for point in 0..rng.below(8) {
    var turn = rng.below(turns.size)
    for _ in 0..if rng.below(4) == 0 { 3 } else { 2 } {
      at = rng.below(turns[turn].items.size + 1)
      turns[turn].items.insert(
        at,
        if rng.below(2) == 0 { :opening(point) } else { :closing(point) },
      )
      turn = (turn + 1 + rng.below(5) / 4) % turns.size
    }
  }

  turns
}

fn typed(turns: [Turn]) -> Text {
  var text = ""
  for turn in turns {
    words = turn.items.map(item => match item {
      :letters(letters) => letters
      :space => " "
      :opening(point) => "[p{point}|"
      :closing(point) => "|p{point}]"
    })

    text.add("{names[turn.actor]}: {words.join("")}\n")
  }

  text
}

fn items_of(turns: [Turn], actor: Int) -> List<Item> {
  turns.filter(turn => turn.actor == actor).flat_map(turn => turn.items)
}

fn points_of(turns: [Turn], actor: Int) -> List<Int> {
  items_of(turns, actor).filter_map(item => {
    if item is :opening(point) | :closing(point) { some(point) } else { none }
  })
}

fn words_of(turns: [Turn], actor: Int) -> Text {
  var text = ""
  for item in items_of(turns, actor) {
    if item is :letters(letters) { text.add(letters) }
    if item is :space { text.add(" ") }
  }

  text.trim()
}

fn without_brackets(text: Str) -> Text {
  text.replace("[", "").replace("]", "").words().list().join(" ")
}

// Rehearses the script. A point passes once everyone who has it is waiting there.
fn can_be_performed(turns: [Turn]) -> Bool {
  var ahead = List.filled_by(names.size, actor => points_of(turns, actor))
  loop {
    left = ahead.flat_map(points => points)
    passing: Int = left.first_where(point => {
      left.count(other => other == point) == ahead.count(points => points.first() == point)
    }) else return left.is_empty()

    for edit points in ahead { points.retain(point => point != passing) }
  }
}

// What one actor sees on the page. A place is a bracket's block and column.
data Seen { words: Text = "", places: List<(Int, Int)> = [] }

const margin = 11  // "TÍA LOLA+: "

fn seen_by(name: Str, printed: Str) -> Seen {
  var seen = Seen {}, block = 0, is_mine = false
  for line in printed.lines() {
    if line.is_empty() { block += 1 }
    is_named = not line.starts_with(" ")
    if is_named {
      is_mine = line.starts_with("{name}:") or line.starts_with("{name}+:")
    }

    if not is_mine { continue }

    for column, char in line.char_list() {
      if char is '[' | ']' { seen.places.push((block, column)) }
    }

    words = if is_named { line.cut(':').1 else panic("it has a name") } else { line }
    seen.words.add(words.trim() + if line.ends_with("·") { "" } else { " " })
  }

  while seen.words.contains("·[") or seen.words.contains("·]") {
    seen.words = seen.words.replace("·[", "[").replace("·]", "]")
  }

  seen
}

fn check_page(turns: [Turn], printed: Str) {
  var brackets = List<(Int, (Int, Int))>()
  for actor, name in names {
    seen = seen_by(name, printed)
    points = points_of(turns, actor)
    expect without_brackets(seen.words) == words_of(turns, actor)
    expect seen.places.size == points.size
    for index, point in points { brackets.push((point, seen.places[index])) }
  }

  for (point, place) in brackets {
    expect brackets.all(
      ((other_point, other_place)) => (point == other_point) == (place == other_place)
    )
  }
}

// Each actor's speeches in an editable script, with the points' names left out.
fn speeches_by_actor(text: Str) -> List<(Text, Text)> {
  script = editable.parse(text)
  speeches = script.speeches.map(speech => {
    (
      script.actors[speech.actor],
      script.spell(speech.start, speech.end, piece => piece.as_printed()),
    )
  })

  speeches.sorted_by(speech => speech.0)
}

fn each_possible_script(first_seed: u16, check: fn(List<Turn>)) {
  for offset in 0..10 {
    turns = random_turns(u32(Int(first_seed) * 10 + offset))
    if can_be_performed(turns) { check(turns) }
  }
}

type Width = Int where 1 <= it <= 100

test "a script is refused just when it can't be performed" {
  var possible = 0
  for seed in 0..2000 {
    turns = random_turns(u32(seed))
    script = editable.parse(typed(turns))
    printed = page.write(script, 40) catch refused { refused.report("in") }
    expect printed.contains("impossible order") == not can_be_performed(turns)
    if can_be_performed(turns) { possible += 1 }
  }

  expect 500 < possible < 1500
}

test "the page has each actor's words, and one column for each moment" (seed: u16, width: Width) {
  each_possible_script(
    seed,
    turns => check_page(turns, page.write(editable.parse(typed(turns)), width)),
  )
}

test "a page reads back, and can be set at another width" (seed: u16, first: Width, second: Width) {
  each_possible_script(seed, turns => {
    read_back = editable.write(aligned.parse(page.write(editable.parse(typed(turns)), first)))
    expect speeches_by_actor(read_back) == speeches_by_actor(typed(turns))
    check_page(turns, page.write(editable.parse(read_back), second))
  })
}

test "no line is too wide for a page that has room for any bracket" (seed: u16, extra: Width) {
  // The most that one point needs is 5 letters, a bracket, 7 letters and one more bracket.
  width = margin + 13 + extra
  each_possible_script(seed, turns => {
    expect page.write(editable.parse(typed(turns)), width)
      .lines()
      .all(line => line.char_count() <= width)
  })
}

test "a part has its actor's words, with a true cue above each speech" (seed: u16) {
  each_possible_script(seed, turns => {
    script = editable.parse(typed(turns))
    for index, name in script.actors {
      actor = actor_named(name)
      printed = parts.write(script, [index], parts.Style { width: 1000, cue_words: 3 })
      spoken = printed.lines().filter(line => line.starts_with(" ")).join(" ")
      expect without_brackets(spoken) == words_of(turns, actor)
      expect printed.count("\n\n> ") == turns.count(turn => turn.actor == actor)
      for line in printed.lines() {
        if line.starts_with(">") and not line.ends_with("at the start") { check_cue(turns, line) }
      }
    }
  })
}

fn actor_named(text: Str) -> Int {
  names.find_where(name => text.ends_with(name)) else panic("the text ends with an actor's name")
}

fn check_cue(turns: [Turn], line: Str) {
  (speaker, some(quoted)) = line.cut(':') else panic("a cue names its speaker")
  words = quoted.trim_prefix(" …").trim_suffix("-").trim()
  expect 1 <= words.words().count() <= 3
  expect words_of(turns, actor_named(speaker)).contains(words)
}

const damage: List<Text> = [
  "",
  "[",
  "]",
  "|",
  "·",
  ":",
  "+",
  "#",
  " ",
  "\t",
  "\n",
  "\u{301}",
  "\u{200b}",
]

fn damaged(text: Str, position: u16, insertion: Str) -> Text {
  var chars = text.char_list().map(char => "{char}")
  chars[Int(position) % chars.size] = insertion
  chars.join("")
}

test "a damaged script is refused, or else survives a round trip" (
  seed: u32,
  position: u16,
  width: Width,
) {
  text = typed(random_turns(seed))
  printed = page.write(editable.parse(text), width) catch _ { return }
  for insertion in damage {
    check_round_trip(damaged(text, position, insertion), width)
    script = aligned.parse(damaged(printed, position, insertion)) catch _ { continue }
    check_round_trip(editable.write(script), width)
  }
}

fn check_round_trip(text: Str, width: Int) {
  printed = page.write(editable.parse(text), width) catch _ { return }
  expect speeches_by_actor(editable.write(aligned.parse(printed))) == speeches_by_actor(text)
}
