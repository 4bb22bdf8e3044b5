// Overlaps among many voices, which may be listed in any order.
import graph
import random
import ./editable
import ./layout
import ./model { check_page }
import ./page
import ./samples { Item, Turn, Width, can_be_performed, columns, margin_of, names, spread, typed }
import ./script { Script }

// A scene as it was played, with nobody pausing in a speech. Time goes in beats of five columns,
// and a speech has a word at each beat from its start.
data Played { start: Int, turn: Turn, printed: Text = "" }

fn random_scene(edit rng: random.Rng) -> List<Played> {
  var scene = List<Played>(), speaking: List<Int?> = List.filled(names.size, none)
  for beat in 0..4 + rng.below(12) {
    for actor in 0..names.size {
      if rng.below(5) == 0 { speaking[actor] = none }
      if speaking[actor] is none and rng.below(4) == 0 {
        speaking[actor] = scene.size
        scene.push(Played { start: beat, turn: Turn { actor, items: [] } })
      }
    }

    voices = speaking.filter_map(each => each)
    var meeting = copy voices
    rng.shuffle(edit meeting)
    meeting.truncate(if rng.below(6) == 0 { 3 } else { 2 })
    is_opening = rng.below(3) > 0
    for voice in voices {
      edit played = scene[voice]
      if meeting.size < 2 or not meeting.has(voice) {
        played.add([:letters("pues"), :space], "pues ")
      } else if is_opening {
        played.add([:opening(beat), :letters("oye"), :space], "[oye ")
      } else {
        played.add([:letters("oye"), :closing(beat), :space], "oye] ")
      }
    }
  }

  scene
}

fn Played.add(edit self, take items: List<Item>, printed: Str) {
  @turn.items.append(items)
  @printed.add(printed)
}

// Lists the speeches in any order that keeps each actor's own.
fn shuffled(edit rng: random.Rng, scene: [Played]) -> List<Played> {
  var actors = scene.map(played => played.turn.actor), left: List<Played> = copy scene
  rng.shuffle(edit actors)
  actors.map(actor => {
    left.remove(
      left.find_where(played => played.turn.actor == actor) else panic("she has one left")
    )
  })
}

// The speeches that a chain of meeting points ties to this one, in order.
fn overlap_of(script: Script, speech: Int) -> List<Int> {
  by_point = script.points.map(point => point.pieces.map(at => script.pieces[at].speech))
  graph
    .reachable([speech], each => by_point.filter(met => met.has(each)).flat_map(met => met))
    .keys()
    .sorted()
}

test "a scene that's played without a pause is set as it was played, however it's listed" {
  var tried = 0
  for seed in 0..3000 {
    var rng = random.new(u32(seed))
    scene = shuffled(edit rng, random_scene(edit rng))
    turns = scene.map(played => played.turn)
    script = editable.parse(typed(turns))
    if scene.size < 3 or overlap_of(script, 0).size < scene.size { continue }

    first = scene.map(played => played.start).min() else panic("someone speaks")
    lines = scene.map(played => {
      label = "{played.turn.label()}:"
      padding = margin_of(turns) - columns(label) + 5 * (played.start - first)
      "{label}{" ".repeat(padding)}{played.printed.trim_end()}\n"
    })

    expect page.write(script, 1000) == lines.join("")
    tried += 1
  }

  expect tried > 300
}

// Any speech may meet any other, so overlaps are often listed inside one another.
fn tangled_turns(seed: u32) -> List<Turn> {
  var rng = random.new(seed), turns = List<Turn>()
  for _ in 0..3 + rng.below(7) {
    var items = List<Item>()
    for _ in 0..1 + rng.below(6) {
      items.append([:letters("a".repeat(1 + rng.below(5))), :space])
    }

    turns.push(Turn { actor: rng.below(names.size), items })
  }

  for point in 0..1 + rng.below(7) {
    first = rng.below(turns.size)
    step = 1 + if rng.below(3) > 0 { 0 } else { rng.below(turns.size - 1) }
    for turn in [first, (first + step) % turns.size] {
      at = rng.below(turns[turn].items.size + 1)
      turns[turn].items.insert(at, if rng.below(3) > 0 { :opening(point) } else { :closing(point) })
    }
  }

  turns
}

fn each_tangled_script(first_seed: u16, check: fn(List<Turn>, Script)) {
  for seed in spread(first_seed, 200) {
    turns = tangled_turns(seed)
    if can_be_performed(turns) { check(turns, editable.parse(typed(turns))) }
  }
}

fn is_unbroken_run(speeches: [Int]) -> Bool {
  speeches[speeches.size - 1] - speeches[0] + 1 == speeches.size
}

// Whether actors' own orders put something else after a part of this overlap and before another,
// given that each overlap with no outside speech in it is to be played in one go.
fn is_passed_through(script: Script, overlaps: [List<Int>], own: [Int]) -> Bool {
  all = List.filled_by(script.pieces.size, at => at)
  inside = all.filter(at => own.has(script.pieces[at].speech))
  later = not_before(script, overlaps, inside).filter(at => not inside.has(at))
  not_before(script, overlaps, later).any(at => inside.has(at))
}

fn not_before(script: Script, overlaps: [List<Int>], pieces: [Int]) -> List<Int> {
  graph
    .reachable(pieces, from => {
      own = script.pieces[from]
      List.filled_by(script.pieces.size, at => at).filter(to => {
        other = script.pieces[to]
        (to > from and other.actor == own.actor)
          or (own.bracket is not none and other.bracket?.point == own.bracket?.point)
          or (is_unbroken_run(overlaps[own.speech]) and overlaps[own.speech].has(other.speech))
      })
    })
    .keys()
}

test "given room, an overlap with no outside speech listed inside it has each speech on one line" (
  seed: u16,
) {
  each_tangled_script(seed, (_, script) => {
    spots = layout.place(script, 1000)
    overlaps = List.filled_by(script.speeches.size, speech => overlap_of(script, speech))
    for index, speech in script.speeches {
      (first, last) = (spots[speech.start].band, spots[speech.end - 1].band)
      if first == last or not is_unbroken_run(overlaps[index]) { continue }

      // A speech that meets nobody is still waited for, if the overlap can't be played by itself.
      expect is_passed_through(script, overlaps, overlaps[index])
      expect overlaps.any(lone => {
        lone.size == 1 and first < spots[script.speeches[lone[0]].start].band < last
      })
    }
  })
}

test "tangled overlaps keep their words, moments and width" (seed: u16, extra: Width) {
  each_tangled_script(seed, (turns, script) => {
    width = margin_of(turns) + 11 + extra
    printed = page.write(script, width)
    check_page(turns, printed)
    expect printed.lines().all(line => columns(line) <= width)
  })
}
