// No line runs past the page's width, unless it holds something that can't be broken to fit.
import ./editable
import ./page
import ./parts
import ./samples { Width, columns, each_possible_script, label_of, margin_of, typed }

type Narrow = Int where 1 <= it <= 30

test "a page's line is too wide only if it can't be broken or moved" (seed: u16, width: Narrow) {
  each_possible_script(seed, turns => {
    printed = page.write(editable.parse(typed(turns)), width)
    for block in printed.split_text("\n\n") {
      lines = block.lines().filter(line => not line.starts_with("#"))
      for line in lines {
        if columns(line) > width { check_unbreakable(line, lines, margin_of(turns)) }
      }
    }
  })
}

// The line has one word, or one bracket's share of a word. That's at the margin, unless its bracket
// has to line up with one in a word that is.
fn check_unbreakable(line: Str, block: [Str], margin: Int) {
  words = words_in(line)
  expect not words.has(' ') and words.count("[") + words.count("]") <= 1
  if start_of(line) == margin { return }

  column = bracket_in_first_word(line)
  expect column is not none
  expect block.any(other => start_of(other) == margin and bracket_in_first_word(other) == column)
}

fn words_in(line: Str) -> Str {
  if line.starts_with(" ") { return line.trim_start() }
  line[label_of(line).size + 1..].trim_start()
}

fn start_of(line: Str) -> Int { columns(line) - columns(words_in(line)) }

fn bracket_in_first_word(line: Str) -> Int? {
  word = words_in(line).cut(' ').0
  at = try word.bytes.find_where(byte => byte is '[' | ']')
  start_of(line) + columns(word[..at])
}

test "a part fills each line with as many words as fit" (seed: u16, width: Width) {
  each_possible_script(seed, turns => {
    script = editable.parse(typed(turns))
    actors = List.filled_by(script.actors.size, actor => actor)
    unbroken = parts.write(script, actors, parts.Style { width: 1000, cue_words: 6 })
    expect parts.write(script, actors, parts.Style { width, cue_words: 6 })
      == unbroken.lines().map(line => folded(line, width)).join("")
  })
}

// Names and notes aren't broken.
fn folded(line: Str, width: Int) -> Text {
  if not line.starts_with("> ") and not line.starts_with(" ") { return "{line}\n" }

  prefix = if line.starts_with("> ") { "> " } else { "    " }
  var lines = List<Text>()
  for word in line.trim_prefix(prefix).words() {
    if lines.last() is some(last) and columns("{last} {word}") <= width {
      lines[lines.size - 1].add(" {word}")
    } else {
      lines.push("{prefix}{word}")
    }
  }

  lines.join("\n") + "\n"
}
