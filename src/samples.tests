// Random scripts, and what the rules say of them. Nothing here uses the program's code, or the
// library that it measures text with.
import random

// A bracket holds its point's number. A lone one is a "]" whose point nobody else has.
pub type Item = letters(Text) | space | opening(Int) | closing(Int) | lone(Int)
pub data Turn { actor: Int, direction: Text? = none, items: List<Item>, notes: List<Text> = [] }

pub fn Turn.label(self) -> Text {
  if @direction is some(direction) { "{names[@actor]} {direction}" } else { names[@actor] }
}

pub type Width = Int where 1 <= it <= 100

pub const names: List<Text> = ["ANA", "ÑU", "TI\u{301}A LOLA", "D", "山田太郎"]

pub const directions: List<Text> = ["(OFF)", "(ri\u{301}e)", "(y (漢) z)", "(1:2 (a:):)"]

// What stands before the colon, on a line of a page that begins with a name.
pub fn label_of(line: Str) -> Str {
  name = names.first_where(each => line.starts_with(each)) else panic("it has a name")
  direction = directions.first_where(each => line.starts_with("{name} {each}"))
  end = name.size + if direction is some(given) { 1 + given.size } else { 0 }
  line[..end + line[end..].find_or_end(':')]
}

pub fn random_direction(edit rng: random.Rng) -> Text? {
  if rng.below(4) == 0 { directions[rng.below(directions.size)] } else { none }
}

// None is wider than 5 columns.
pub const syllables: List<Text> = [
  "a",
  "¿qué",
  "no,",
  "x|y",
  "#1:",
  "l·l",
  "nunca",
  "cafe\u{301}",
  "漢字",
  "❤\u{fe0f}",
  "a\u{a0}él",
  "\u{200b}",
]

pub const marks: List<Text> = "¿¡?!,.;:…—«»“”\"()".char_list().map(char => "{char}")

pub fn random_mark(edit rng: random.Rng) -> Text { marks[rng.below(marks.size)] }

pub const notes: List<Text> = ["# Loop final", "#00:04:31", "# ANA: [ríe]", "# 漢\tfin·"]

// How many columns a terminal gives a text that's made of the samples above.
pub fn columns(text: Str) -> Int {
  var total = 0
  for char in text.chars {
    total += match char {
      '\t' => 8 - total % 8
      '\u{301}' | '\u{303}' | '\u{200b}' => 0
      '\u{4e00}'..='\u{9fff}' => 2
      else => 1  // That includes U+FE0F, which widens the heart before it.
    }
  }

  total
}

// Brackets go anywhere: inside words, beside marks or each other, and in any order.
pub fn random_turns(seed: u32) -> List<Turn> {
  var rng = random.new(seed), turns = List<Turn>(), actor = 0
  for _ in 0..2 + rng.below(6) {
    var items = List<Item>(), notes_above = List<Text>()
    for _ in 0..1 + rng.below(10) {
      if rng.below(4) == 0 { items.push(:letters(random_mark(edit rng))) }
      if rng.below(8) > 0 {
        items.push(:letters(syllables[rng.below(syllables.size)]))
        if rng.below(3) == 0 { items.push(:letters("{items.size}")) }
      } else {
        items.push(:letters(random_mark(edit rng)))
      }

      if rng.below(4) == 0 { items.push(:letters(random_mark(edit rng))) }
      items.push(:space)
    }

    while rng.below(5) == 0 { notes_above.push(notes[rng.below(notes.size)]) }
    if rng.below(10) > 0 { actor = (actor + 1 + rng.below(names.size - 1)) % names.size }
    turns.push(Turn { actor, direction: random_direction(edit rng), items, notes: notes_above })
  }

  shared = rng.below(8)
  for point in 0..shared {
    var turn = rng.below(turns.size)
    for _ in 0..if rng.below(4) == 0 { 3 } else { 2 } {
      at = rng.below(turns[turn].items.size + 1)
      turns[turn].items.insert(
        at,
        if rng.below(2) == 0 { :opening(point) } else { :closing(point) },
      )
      turn = (turn + 1 + rng.below(5) / 4) % turns.size
    }
  }

  for point in shared..shared + rng.below(3) {
    edit items = turns[rng.below(turns.size)].items
    items.insert(rng.below(items.size + 1), :lone(point))
  }

  turns
}

// Spreads a test's generated seed over many scripts, none of which another seed gives.
pub fn spread(seed: u16, count: Int) -> List<u32> {
  List.filled_by(count, offset => u32(Int(seed) * count + offset))
}

pub fn each_possible_script(first_seed: u16, check: fn(List<Turn>)) {
  for seed in spread(first_seed, 30) {
    turns = random_turns(seed)
    if can_be_performed(turns) { check(turns) }
  }
}

const longest_run = 6

// Every text of up to `longest_run` of these characters, shortest first.
pub fn short_runs(alphabet: Str) -> List<Text> {
  var runs: List<Text> = [""], longest: List<Text> = [""]
  for _ in 0..longest_run {
    longest = longest.flat_map(run => alphabet.char_list().map(char => "{run}{char}"))
    runs.extend(longest)
  }

  runs
}

expect Set.of(short_runs("ab")).size == 2.pow(7) - 1

// A speech that's typed as this run. A second actor meets all its brackets.
fn short_script(run: Str) -> List<Turn> {
  var own = List<Item>(), other: List<Item> = [:letters("pues"), :space]
  for point, char in run.char_list() {
    own.push(match char {
      ' ' => :space
      '[' => :opening(point)
      ']' => :closing(point)
      else => :letters("{char}")
    })

    if char is '[' | ']' { other.append([:opening(point), :letters("nunca"), :space]) }
  }

  [Turn { actor: 0, items: own }, Turn { actor: 1, items: other }]
}

pub fn each_short_script(check: fn(List<Turn>)) {
  for run in short_runs("a, []") {
    if not run.is_blank() { check(short_script(run)) }
  }
}

// Writes a script in the editable notation.
pub fn typed(turns: [Turn]) -> Text {
  var text = ""
  for turn in turns {
    for note in turn.notes { text.add("{note}\n") }
    text.add("{turn.label()}: {turn.items.map(spelled).join("")}\n")
  }

  text
}

pub fn margin_of(turns: [Turn]) -> Int {
  turns.map(turn => columns("{turn.label()}+: ")).max() else panic("someone speaks")
}

// Where a bracket was typed. Lines and columns count from 1.
pub data Place { actor: Int, point: Int, line: Int, column: Int }

pub fn places_in(turns: [Turn]) -> List<Place> {
  var places = List<Place>(), line = 0
  for turn in turns {
    line += turn.notes.size + 1
    var filled = columns("{turn.label()}: ")
    for item in turn.items {
      width = columns(spelled(item))
      if point_of(item) is some(point) {
        column = filled + if item is :opening(_) { 1 } else { width }
        places.push(Place { actor: turn.actor, point, line, column })
      }

      filled += width
    }
  }

  places
}

fn spelled(item: Item) -> Text {
  match item {
    :letters(letters) => letters
    :space => " "
    :opening(point) => "[p{point}|"
    :closing(point) => "|p{point}]"
    :lone(_) => "|]"
  }
}

pub fn point_of(item: Item) -> Int? {
  if item is :opening(point) | :closing(point) | :lone(point) { some(point) } else { none }
}

// All that an actor says, as it's to be read.
pub fn items_of(turns: [Turn], actor: Int) -> List<Item> {
  turns.filter(turn => turn.actor == actor).flat_map(turn => as_read(turn.items))
}

fn is_said(item: Item) -> Bool { item is :letters(_) }

fn is_mark(item: Item) -> Bool { item is :letters(text) and marks.has(text) }

fn has_more_than_marks(items: [Item]) -> Bool {
  items.any(item => is_said(item) and not is_mark(item))
}

// Moves a speech's brackets and marks to where they belong.
fn as_read(items: [Item]) -> List<Item> {
  var speech = List<Item>()
  for word in items.split_where(item => item is :space) {
    if has_more_than_marks(word) {
      speech.append(with_brackets_moved(word))
    } else if begins_after_closing(word) and speech.find_last_where(is_said) is some(last) {
      speech = speech[..last + 1] + word.filter(is_said) + speech[last + 1..]
      speech.append(word.filter(item => not is_said(item)))
    } else {
      speech.extend(word)
    }

    speech.push(:space)
  }

  speech
}

fn begins_after_closing(word: [Item]) -> Bool {
  word.find_where(is_said) is some(first)
    and first > 0
    and word[first - 1] is :closing(_) | :lone(_)
}

fn with_brackets_moved(word: [Item]) -> List<Item> {
  var start = List<Item>(), middle = List<Item>(), end = List<Item>()
  for at, item in word {
    if not is_said(item) and not has_more_than_marks(word[..at]) {
      start.push(item)
    } else if not is_said(item) and not has_more_than_marks(word[at..]) {
      end.push(item)
    } else {
      middle.push(item)
    }
  }

  start + middle + end
}

pub fn points_of(turns: [Turn], actor: Int) -> List<Int> {
  items_of(turns, actor).filter_map(point_of)
}

pub fn words_of(turns: [Turn], actor: Int) -> Text {
  var text = ""
  for item in items_of(turns, actor) {
    if item is :letters(letters) { text.add(letters) }
    if item is :space { text.add(" ") }
  }

  text.words().list().join(" ")
}

pub fn word_count(turns: [Turn], actor: Int) -> Int {
  words_of(turns, actor)
    .words()
    .list()
    .count(word => word.chars.any(char => not marks.has("{char}")))
}

pub fn without_brackets(text: Str) -> Text {
  text.replace("[", "").replace("]", "").words().list().join(" ")
}

pub fn without_directions(part: Str) -> Text {
  var text: Text = part
  for direction in directions { text = text.replace("    {direction} ", "    ") }
  text
}

// Rehearses the script. A point passes once everyone who has it is waiting there.
pub fn can_be_performed(turns: [Turn]) -> Bool {
  var ahead = List.filled_by(names.size, actor => points_of(turns, actor))
  loop {
    left = ahead.flat_map(points => points)
    passing: Int = left.first_where(point => {
      left.count(other => other == point) == ahead.count(points => points.first() == point)
    }) else return left.is_empty()

    for edit points in ahead { points.retain(point => point != passing) }
  }
}
