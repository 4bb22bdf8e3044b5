// Prints a script in the aligned notation.
import unicode { display_width }
import ./layout { Row }
import ./script { Script, tie }
import ./rules

pub fn write(script: Script, width: Int) -> Text {
  longest_name = script.actors.map(name => display_width(name)).max() else 0
  margin = longest_name + "+: ".size
  spots = layout.place(script, width - margin)
  var page = Page {}
  for block in blocks(script, layout.bands(script, spots)) {
    page.add_notes(script, block[0].speech, stand_apart: true)
    page.begin_paragraph()
    for index, row in block {
      page.add_notes(script, row.speech, stand_apart: false)
      is_same_speech = index > 0 and block[index - 1].speech == row.speech
      name = if is_same_speech { "" } else { label(script, row) }
      page.text.add("{unicode.pad_end(name, margin)}{words(script, spots, row)}\n")
    }
  }

  if not script.last_notes.is_empty() { page.begin_paragraph() }
  for note in script.last_notes { page.text.add("{note}\n") }

  page.text
}

type Page {
  text: Text = "",
  noted: Int = 0,  // how many speeches have had their notes printed
}

fn Page.begin_paragraph(edit self) {
  if not @text.is_empty() { @text.push('\n') }
}

// A speech may begin before one that's listed above it, and still belongs under that one's heading.
fn Page.add_notes(edit self, script: Script, speech: Int, stand_apart: Bool) {
  while @noted <= speech {
    notes = script.speeches[@noted].notes
    if stand_apart and not notes.is_empty() { @begin_paragraph() }
    for note in notes { @text.add("{note}\n") }

    @noted += 1
  }
}

// Joins bands where a speech simply runs on to its next line. A block never has brackets from two
// bands, since their columns are unrelated.
fn blocks(script: Script, bands: [List<Row>]) -> List<List<Row>> {
  var all = List<List<Row>>(), is_block_plain = true
  for band in bands {
    is_plain = band.all(
      row => script.pieces[row.start..row.end].all(piece => piece.bracket is none)
    ) and band.size == 1
    runs_on = all.last()?.last()?.speech == band[0].speech
    if runs_on and (is_plain or is_block_plain) {
      all[all.size - 1].extend(band)
      is_block_plain = is_block_plain and is_plain
    } else {
      all.push(band)
      is_block_plain = is_plain
    }
  }

  all
}

fn label(script: Script, row: Row) -> Text {
  speech = script.speeches[row.speech]
  script.actors[speech.actor] + if row.start == speech.start { ":" } else { "+:" }
}

fn words(script: Script, spots: [rules.Spot], row: Row) -> Text {
  var text = "", filled = 0
  for index in row.start..row.end {
    piece = script.pieces[index]
    padding = if piece.is_tied and index > row.start { tie } else { " " }
    text.add(padding.repeat(spots[index].column - display_width(piece.lead) - filled))
    text.add(piece.as_printed())
    filled = spots[index].column + piece.width_after_lead()
  }

  if script.pieces.get(row.end)?.is_tied == true { text.add(tie) }
  text
}
