// What the program prints for generated scripts, checked against the model.
import ./editable
import ./model { actor_named, check_cue, check_notes, check_page, nearest_notes }
import ./page
import ./parts
import ./samples {
  Turn, Width, can_be_performed, columns, each_possible_script, each_short_script, margin_of, names,
  random_turns, typed, without_brackets, without_directions, word_count, words_of,
}
import ./tally

test "a script is refused just when it can't be performed" {
  var possible = 0
  for seed in 0..2000 {
    turns = random_turns(u32(seed))
    script = editable.parse(typed(turns))
    printed = page.write(script, 40) catch refused { refused.report("in") }
    expect printed.contains("impossible order") == not can_be_performed(turns)
    if can_be_performed(turns) { possible += 1 }
  }

  expect 500 < possible < 1500
}

test "the page has each actor's words, and one column for each moment" (seed: u16, width: Width) {
  each_possible_script(seed, turns => {
    printed = page.write(editable.parse(typed(turns)), width)
    check_page(turns, printed)
    check_notes(turns, printed)
  })
}

test "the words are counted rightly in every short run of letters, marks, spaces and brackets" {
  each_short_script(turns => {
    expect tally.write(editable.parse(typed(turns))).lines()[1]
      == "ANA\t1\t{word_count(turns, 0)}\tstart"
  })
}

test "no line is too wide for a page that has room for any bracket" (seed: u16, extra: Width) {
  each_possible_script(seed, turns => {
    // The most that one point needs is a word, a bracket, another word and one more bracket.
    words = turns.flat_map(turn => words_of(turns, turn.actor).words().map(columns))
    width = margin_of(turns) + 2 * (words.max() else panic("someone speaks")) + 1 + extra
    expect page.write(editable.parse(typed(turns)), width)
      .lines()
      .all(line => columns(line) <= width)
  })
}

test "a part has its actor's words, with a true cue above each speech" (seed: u16) {
  each_possible_script(seed, turns => {
    script = editable.parse(typed(turns))
    for index, name in script.actors {
      actor = actor_named(name)
      printed = parts.write(script, [index], parts.Style { width: 1000, cue_words: 3 })
      spoken = without_directions(printed).lines().filter(line => line.starts_with(" ")).join(" ")
      expect without_brackets(spoken.replace("·     ", "")) == words_of(turns, actor)
      expect printed.count("\n\n") == turns.count(turn => turn.actor == actor)
      nearest = nearest_notes(turns, actor)
      for speech, paragraph in printed.split_text("\n\n")[1..] {
        expect paragraph.starts_with(nearest[speech].map(note => "{note}\n").join("") + "> ")
      }

      for line in printed.lines() {
        if line.starts_with(">") and not line.ends_with("at the start") { check_cue(turns, line) }
      }
    }
  })
}

test "a direction stands before its speech's first words, and changes nothing else" (seed: u16) {
  style = parts.Style { width: 1000, cue_words: 3 }
  each_possible_script(seed, turns => {
    directed = editable.parse(typed(turns))
    plain = editable.parse(typed(turns.map(turn => Turn { ..turn, direction: none })))
    for index, name in plain.actors {
      var paragraphs = parts.write(plain, [index], style).split_text("\n\n").map(each => "{each}")
      for speech, turn in turns.filter(turn => names[turn.actor] == name) {
        direction = turn.direction else continue
        (cue, some(words)) = paragraphs[speech + 1].cut_text("\n    ") else panic("it has words")
        paragraphs[speech + 1] = "{cue}\n    {direction} {words}"
      }

      expect parts.write(directed, [index], style) == paragraphs.join("\n\n")
    }
  })
}
