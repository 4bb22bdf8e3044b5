// Random aligned pages, typed as a person might and not by the program's printer.
import random
import ./aligned
import ./blame { check_blame }
import ./editable
import ./model { check_page, notes_in }
import ./page
import ./round_trips { speeches_by_actor }
import ./samples {
  Item, Place, Turn, Width, can_be_performed, columns, names, notes, random_direction, random_mark,
  spread, syllables, typed,
}

// Other ways to type each of `names`, for after its first time.
const spellings: List<Text> = ["Ana", "n\u{303}u", "Tía  Lola", "d ", "山田太郎 "]

// How many columns are filled before a bracket. Every block has the same ones, and some are at tab
// stops.
const stops: List<Int> = [40, 48, 49, 57, 64, 75]

// Types a page, and records the script that it's meant to be.
type Typist {
  rng: random.Rng,
  lines: List<Text> = [],
  turns: List<Turn> = [],
  places: List<Place> = [],
  strays: List<Place> = [],        // each "[" that lines up with nothing
  pending_notes: List<Text> = [],  // those that await a speech
  has_direction_above: Bool = false,
  turns_in_earlier_loops: Int = 0,
}

fn typed_by_hand(seed: u32) -> Typist {
  var typist = Typist { rng: random.new(seed) }
  for block in 0..1 + typist.rng.below(3) {
    typist.add_block(block)
    if typist.rng.below(3) == 0 {
      typist.begin_loop(block)
    } else {
      for _ in 0..1 + typist.rng.below(2) { typist.lines.push(typist.one_of(["", " ", "\t"])) }
    }
  }

  typist
}

fn Typist.text(self, line_end: Str) -> Text { @lines.join(line_end) }

fn Typist.one_of(edit self, choices: [Str]) -> Text { choices[@rng.below(choices.size)] }

// No blank line parts the heading from the blocks on either side.
fn Typist.begin_loop(edit self, number: Int) {
  @pending_notes.push("# Loop {number}")
  @lines.push("# Loop {number}")
  @turns_in_earlier_loops = @turns.size
}

fn Typist.add_block(edit self, block: Int) {
  // For each line, its actor and the stops at which it has a bracket.
  var plan = List<(Int, List<Int>)>(), actor = @rng.below(names.size)
  for _ in 0..1 + @rng.below(4) {
    if @rng.below(4) > 0 { actor = (actor + 1) % names.size }
    plan.push((actor, stops.filter(_ => @rng.below(3) == 0)))
  }

  var above: Int? = none
  for (speaker, own_stops) in plan {
    turn = @begin_line(speaker, is_below_own: above == speaker)
    above = speaker
    for stop in own_stops {
      point = block * 100 + stop
      is_shared = plan.count(((_, each)) => each.has(stop)) > 1
      place = Place { actor: speaker, point, line: @lines.size, column: stop + 1 }
      @places.push(place)
      @fill_up_to(turn, stop)
      if is_shared and @rng.below(2) == 0 {
        @add(turn, "[", :opening(point))
      } else if is_shared {
        @add(turn, "]", :closing(point))
      } else if @rng.below(20) == 0 {
        @add(turn, "[", :opening(point))
        @strays.push(place)
      } else {
        @add(turn, "]", :lone(point))
      }
    }

    if own_stops.is_empty() or @rng.below(2) == 0 { @add_letters(turn, 100) }
    @add(turn, @one_of(["", " ", "\t"]), :space)
  }
}

// Returns the turn that the line begins or continues.
fn Typist.begin_line(edit self, actor: Int, is_below_own: Bool) -> Int {
  latest = @turns.find_last_where(turn => turn.actor == actor)
  if is_below_own and latest is some(turn) and @rng.below(3) > 0 {
    past_direction = if @has_direction_above { "\t\t" } else { "" }
    @lines.push(
      past_direction + @one_of(["\t\t", "\t  \t ", "              ", "                   "])
    )
    return turn
  }

  if @rng.below(8) == 0 {
    @pending_notes.push(notes[@rng.below(notes.size)])
    @lines.push(@pending_notes[@pending_notes.size - 1])
  }

  // A name may be indented too, though not past the one above.
  indent = @one_of(["", "", " "])
  name = if latest is none or @rng.below(2) == 0 { names[actor] } else { spellings[actor] }
  gap = @one_of(["", " ", "   ", "\t"])
  if latest is some(turn) and @rng.below(2) == 0 {
    repeated: Text? = if @rng.below(2) == 0 { @turns[turn].direction?.lower_ascii() } else { none }
    @lines.push("{indent}{name}{@typed_direction(repeated)}+:{gap}")
    if turn >= @turns_in_earlier_loops { return turn }
    return @begin_turn(actor, @turns[turn].direction)
  }

  direction = random_direction(edit @rng)
  @lines.push("{indent}{name}{@typed_direction(direction)}:{gap}")
  @begin_turn(actor, direction)
}

fn Typist.begin_turn(edit self, actor: Int, take direction: Text?) -> Int {
  @turns.push(Turn { actor, direction, items: [], notes: replace(edit @pending_notes, []) })
  @turns.size - 1
}

fn Typist.typed_direction(edit self, direction: Text?) -> Text {
  @has_direction_above = direction is not none
  text = direction else return ""
  @one_of(["", " ", "  "]) + text.replace(" ", @one_of([" ", "  "]))
}

// Types a few words, and pads the rest with spaces and tabs, or with dots after a word.
fn Typist.fill_up_to(edit self, turn: Int, stop: Int) {
  for _ in 0..@rng.below(4) {
    if @filled() < stop and @rng.below(3) > 0 { @add(turn, " ", :space) }
    @add_letters(turn, stop)
  }

  if @turns[turn].items.last() is some(:letters(_)) and @rng.below(3) == 0 {
    @lines[@lines.size - 1].add("·".repeat(stop - @filled()))
  }

  while @filled() < stop {
    is_tab = @filled() / 8 < stop / 8 and @rng.below(2) == 0
    @add(turn, if is_tab { "\t" } else { " " }, :space)
  }
}

fn Typist.add_letters(edit self, turn: Int, limit: Int) {
  letters = if @rng.below(3) == 0 {
    random_mark(edit @rng)
  } else {
    syllables[@rng.below(syllables.size)]
  }

  if @filled() + columns(letters) <= limit { @add(turn, letters, :letters(letters)) }
}

fn Typist.add(edit self, turn: Int, text: Str, take item: Item) {
  @lines[@lines.size - 1].add(text)
  @turns[turn].items.push(item)
}

fn Typist.filled(self) -> Int { columns(@lines[@lines.size - 1]) }

fn Typist.is_sound(self) -> Bool { @strays.is_empty() and can_be_performed(@turns) }

test "a page typed by hand keeps its words, notes and overlaps" (first_seed: u16, width: Width) {
  for seed in spread(first_seed, 10) {
    typist = typed_by_hand(seed)
    if not typist.is_sound() { continue }

    script = editable.write(aligned.parse(typist.text("\n")))
    expect editable.write(aligned.parse(typist.text("\r\n"))) == script
    expect speeches_by_actor(script) == speeches_by_actor(typed(typist.turns))
    expect notes_in(script.lines())
      == typist.turns.flat_map(turn => turn.notes) + typist.pending_notes
    check_page(typist.turns, page.write(editable.parse(script), width))
  }
}

test "a page typed by hand is refused just for its stray brackets or a real circle" {
  var accepted = 0, with_strays = 0, with_circles = 0
  for seed in 0..1000 {
    typist = typed_by_hand(u32(seed))
    _ = aligned.parse(typist.text("\n")) catch refused {
      expect not typist.is_sound()
      lines = refused.report("in").lines().map(line => "{line}")
      if typist.strays.is_empty() {
        _ = check_blame(lines[..lines.size - 1].join("\n"), typist.places)
        with_circles += 1
      } else {
        expect lines.sorted() == typist.strays.map(complaint_at).sorted()
        with_strays += 1
      }

      continue
    }

    expect typist.is_sound()
    accepted += 1
  }

  expect accepted > 300 and with_strays > 50 and with_circles > 50
}

fn complaint_at(stray: Place) -> Text {
  "in:{stray.line}:{stray.column}: this [ lines up with no other bracket in its block"
}
