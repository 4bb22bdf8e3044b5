// Prints a script in the aligned notation.
import unicode { display_width }
import ./compact
import ./layout
import ./loops
import ./proofreader
import ./script { Script, tie }
import ./rules { Row }

pub fn write(script: Script, width: Int, is_compact: Bool = false) -> Text {
  claim if succeeds {
    proofreader.find_brackets(script, result) is some(found)
      and found.size == script.pieces.size
      and rules.lines_up(script.pieces, found)
  }

  claim if fails {
    every spots: List<rules.Spot> { not rules.is_faithful(script.pieces, spots) }
  }

  widest_label = script.speeches.map(speech => display_width(script.label(speech))).max() else 0
  margin = widest_label + "+: ".size
  var text = typeset(script, layout.place(script, width - margin), margin)
  if is_compact { text = joined(compact.close_up(text.lines())) }

  found = proofreader.find_brackets(script, text) else panic("the page's words aren't the script's")
  if not rules.check_columns(script.pieces, found) { panic("the page's brackets are out of line") }
  text
}

// Returns the lines that one loop has on a whole page, less any blank ones at the end.
pub fn excerpt(page: Str, loop_index: Int) -> Text {
  var lines = List<Str>(), headings = 0
  for line in page.lines() {
    if loops.number_in(line) is not none { headings += 1 }
    if headings == loop_index { lines.push(line) }
  }

  while lines.last() == "" { _ = lines.pop() }

  joined(lines)
}

fn joined(lines: [Str]) -> Text { lines.map(line => "{line}\n").join("") }

fn typeset(script: Script, spots: [rules.Spot], margin: Int) -> Text {
  proved require rules.is_faithful(script.pieces, spots)

  var page = Page {}
  for block in blocks(script, spots) {
    page.add_notes(script, block[0].speech, stand_apart: true)
    page.begin_paragraph()
    for index, row in block {
      page.add_notes(script, row.speech, stand_apart: false)
      is_same_speech = index > 0 and block[index - 1].speech == row.speech
      name = if is_same_speech { "" } else { label(script, row) }
      page.text.add(unicode.pad_end(name, margin))
      page.add_words(script, spots, row)
    }
  }

  if not script.last_notes.is_empty() { page.begin_paragraph() }
  for note in script.last_notes { page.text.add("{note}\n") }

  page.text
}

type Page {
  text: Text = "",
  noted: Int = 0,  // how many speeches have had their notes printed
}

fn Page.begin_paragraph(edit self) {
  if not @text.is_empty() { @text.push('\n') }
}

// A speech may begin before one that's listed above it, and still belongs under that one's heading.
fn Page.add_notes(edit self, script: Script, speech: Int, stand_apart: Bool) {
  while @noted <= speech {
    notes = script.speeches[@noted].notes
    if stand_apart and not notes.is_empty() { @begin_paragraph() }
    for note in notes { @text.add("{note}\n") }

    @noted += 1
  }
}

// Joins bands where a speech simply runs on to its next line. A block never has brackets from two
// bands, since their columns are unrelated.
fn blocks(script: Script, spots: [rules.Spot]) -> List<List<Row>> {
  proved require rules.is_faithful(script.pieces, spots)
  claim rules.is_faithful_page(script.pieces, spots, result)

  bands = layout.bands(script, spots)
  var all = List<List<Row>>(), is_block_plain = true
  for number, band in bands {
    invariant every rows in all {
      every row in rows {
        rules.is_row(script.pieces, spots, row) and spots[row.start].band < number
      }
    }

    invariant every index in 0..spots.size {
      if spots[index].band < number { rules.has_piece(all, index) }
    }

    invariant keeps_bands(script, spots, all)
    invariant if is_block_plain and all.last() is some(rows) {
      every row in rows { has_no_bracket(script, row) }
    }

    is_plain = band.size == 1
      and script.pieces[band[0].start..band[0].end].all(piece => piece.bracket is none)
    runs_on = all.last()?.last()?.speech == band[0].speech
    if runs_on and (is_plain or is_block_plain) {
      all[all.size - 1].extend(band)
      is_block_plain = is_block_plain and is_plain
    } else {
      all.push(band)
      is_block_plain = is_plain
    }
  }

  all
}

// The rows are in their bands' order. No band is split, and no two in a block both have brackets.
spec fn keeps_bands(script: Script, spots: [rules.Spot], blocks: [List<Row>]) -> Bool {
  require every rows in blocks {
    every row in rows { rules.is_row(script.pieces, spots, row) }
  }

  every b, lower in blocks {
    every j, other in lower {
      (every a in 0..b {
        every one in blocks[a] { spots[one.start].band < spots[other.start].band }
      })
        and every i in 0..j {
          if spots[lower[i].start].band == spots[other.start].band {
            lower[i].end <= other.start
          } else {
            spots[lower[i].start].band < spots[other.start].band
              and (has_no_bracket(script, lower[i]) or has_no_bracket(script, other))
          }
        }
    }
  }
}

spec fn has_no_bracket(script: Script, row: Row) -> Bool {
  every index, piece in script.pieces {
    if row.start <= index < row.end { piece.bracket is none }
  }
}

fn label(script: Script, row: Row) -> Text {
  speech = script.speeches[row.speech]
  script.label(speech) + if row.start == speech.start { ":" } else { "+:" }
}

fn Page.add_words(edit self, script: Script, spots: [rules.Spot], row: Row) {
  var filled = 0
  for index in row.start..row.end {
    piece = script.pieces[index]
    padding = if piece.is_tied and index > row.start { tie } else { " " }
    for _ in filled..spots[index].column - display_width(piece.lead) { @text.add(padding) }
    @text.add(piece.lead)
    if piece.bracket is some(bracket) { @text.add(bracket.side.symbol) }
    @text.add(piece.text)
    filled = spots[index].column + piece.width_after_lead()
  }

  if script.pieces.get(row.end)?.is_tied == true { @text.add(tie) }
  @text.push('\n')
}
