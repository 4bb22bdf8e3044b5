// Random scripts joined end to end as the loops of one reel. The other tests know what's right for
// a script by itself, and each loop has to stand alone, though they all name their points alike.
import random
import ./aligned
import ./editable
import ./model { check_page, notes_in }
import ./page
import ./parts
import ./round_trips { speeches_by_actor }
import ./samples {
  Turn, Width, can_be_performed, names, notes, random_turns, spread, typed, word_count,
}
import ./tally

// One loop, whose heading is a whole line, or nothing for the loop `start`.
data Scene { name: Text, heading: Text, turns: List<Turn> = [], last_notes: Text = "" }

fn Scene.text(self) -> Text { "{@heading}{typed(@turns)}{@last_notes}" }

fn random_reel(seed: u32) -> List<Scene> {
  var rng = random.new(seed), reel: List<Scene> = [Scene { name: "start", heading: "" }]
  var numbers: List<Text> = ["0", "1", "09", "9B", "10", "0start"]
  rng.shuffle(edit numbers)
  for name in numbers[..rng.below(numbers.size)] {
    heading = if rng.below(2) == 0 { "# Loop {name}\n" } else { "#LOOP\t{name}, 00:04:31\n" }
    reel.push(Scene { name, heading })
  }

  for edit scene in reel {
    // An impossible script leaves its loop empty.
    turns = random_turns(u32(rng.below(1_000_000)))
    if can_be_performed(turns) { scene.turns = turns }
    if rng.below(3) == 0 { scene.last_notes = "{notes[rng.below(notes.size)]}\n" }
  }

  reel
}

// Gives each reel with its text in the editable notation.
fn each_reel(first_seed: u16, check: fn(List<Scene>, Text)) {
  for seed in spread(first_seed, 10) {
    reel = random_reel(seed)
    check(reel, reel.map(scene => scene.text()).join(""))
  }
}

// Cuts a text at each heading, and returns what it has for each of the reel's loops.
fn shares_of(reel: [Scene], text: Str) -> List<Text> {
  var shares: List<Text> = List.filled(reel.size, ""), current = 0
  for line in text.lines() {
    if reel.find_where(scene => scene.heading == "{line}\n") is some(index) { current = index }
    shares[current].add("{line}\n")
  }

  shares
}

test "each loop keeps its words, notes and overlaps, on the page and back" (
  seed: u16,
  width: Width,
) {
  each_reel(seed, (reel, text) => {
    printed = page.write(editable.parse(text), width)
    read_back = editable.write(aligned.parse(printed))
    expect notes_in(printed.lines()) == notes_in(text.lines())
    expect notes_in(read_back.lines()) == notes_in(text.lines())
    for index, share in shares_of(reel, printed) { check_page(reel[index].turns, share) }
    for index, share in shares_of(reel, read_back) {
      expect speeches_by_actor(share) == speeches_by_actor(reel[index].text())
      check_page(reel[index].turns, page.write(editable.parse(share), width))
    }
  })
}

const style = parts.Style { width: 40, cue_words: 3 }

// What an actor's part would have below her name if this loop were the whole script.
fn Scene.share_of_part(self, name: Str) -> Text {
  alone = editable.parse(typed(@turns))
  actor = alone.actors.find(name) else return ""
  "\n{@heading}" + parts.write(alone, [actor], style).trim_prefix("== {name} ==\n\n")
}

test "a part has each loop's heading, notes, cues and words as if it stood alone" (seed: u16) {
  each_reel(seed, (reel, text) => {
    script = editable.parse(text)
    for actor, name in script.actors {
      expect parts.write(script, [actor], style)
        == "== {name} ==\n" + reel.map(scene => scene.share_of_part(name)).join("")
    }
  })
}

// The actors in order of first appearance.
fn cast_of(reel: [Scene]) -> List<Int> {
  Set.of(reel.flat_map(scene => scene.turns.map(turn => turn.actor))).keys()
}

test "the table has each actor's words, and just the loops in which her part has a speech" (
  seed: u16,
) {
  each_reel(seed, (reel, text) => {
    script = editable.parse(text)
    var expected = "actor\tloops\twords\tin\n"
    for position, actor in cast_of(reel) {
      var listed = List<Text>()
      for index, share in shares_of(reel, parts.write(script, [position], style)) {
        if share.contains("\n    ") { listed.push(reel[index].name) }
      }

      words = reel.sum(scene => word_count(scene.turns, actor))
      expected.add("{names[actor]}\t{listed.size}\t{words}\t{listed.join(", ")}\n")
    }

    expect tally.write(script) == expected
  })
}

test "a retake has its loop's share of the page and of each part" (seed: u16, width: Width) {
  each_reel(seed, (reel, text) => {
    script = editable.parse(text)
    printed = page.write(script, width)
    shares = shares_of(reel, printed)
    for index, scene in reel {
      if scene.name == "start" and scene.turns.is_empty() {
        expect script.find_loop("start") is none
        continue
      }

      expect script.find_loop(scene.name) == index
      expect page.excerpt(printed, index) == "{shares[index].trim_end()}\n"
      for actor, name in script.actors {
        expect parts.write(script, [actor], style, index)
          == "== {name} ==\n{scene.share_of_part(name)}"
      }
    }
  })
}

// What unalign makes of a page, or none if it's refused.
fn unaligned(printed: Str) -> Text? {
  script = aligned.parse(printed) catch _ { return none }
  editable.write(script)
}

test "a compact page has the usual page's lines and overlaps, and so has a retake" (
  seed: u16,
  width: Width,
) {
  each_reel(seed, (reel, text) => {
    script = editable.parse(text)
    usual = page.write(script, width)
    compact = page.write(script, width, is_compact: true)
    expect compact.lines().filter(line => line != "") == usual.lines().filter(line => line != "")
    expect unaligned(compact) == editable.write(aligned.parse(usual))
    for index, share in shares_of(reel, compact) {
      check_page(reel[index].turns, share)
      if share != "" {
        expect page.excerpt(compact, index) == "{share.trim_end()}\n"
      }
    }
  })
}

test "a compact page has a blank line above each heading, and no other that it could do without" (
  seed: u16,
  width: Width,
) {
  each_reel(seed, (reel, text) => {
    script = editable.parse(text)
    usual = page.write(script, width)
    compact = page.write(script, width, is_compact: true)
    meaning = unaligned(compact)
    lines = compact.lines()
    expect lines.first() != "" and lines.last() != ""
    for index in 1..lines.size {
      if reel.any(scene => scene.heading == "{lines[index]}\n") {
        expect lines[index - 1] == ""
      } else if lines[index - 1] == "" {
        expect usual.contains("{lines[index - 2]}\n\n{lines[index]}\n")
        expect unaligned((lines[..index - 1] + lines[index..]).join("\n")) != meaning
      }
    }

    expect not compact.contains("\n\n\n")
  })
}
