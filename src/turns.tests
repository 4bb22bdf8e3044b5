// Who speaks when, where no bracket says. The proved rules allow any answer that keeps each actor's
// own order.
import ./editable
import ./layout
import ./rules { Spot }
import ./samples { Width, columns, each_possible_script, typed }
import ./script { Script }

fn each_layout(seed: u16, room: Int, check: fn(Script, List<Spot>)) {
  each_possible_script(seed, turns => {
    script = editable.parse(typed(turns))
    check(script, layout.place(script, room))
  })
}

// The speeches that have a bracket at one of this speech's points. That includes itself.
fn met_by(script: Script, speech: Int) -> List<Int> {
  by_point = script.points.map(point => point.pieces.map(at => script.pieces[at].speech))
  [speech] + by_point.filter(speeches => speeches.has(speech)).flat_map(speeches => speeches)
}

test "nobody talks over a speech that meets nobody" (seed: u16, room: Width) {
  each_layout(seed, room, (script, spots) => {
    for index, speech in script.speeches {
      if met_by(script, index).any(other => other != index) { continue }
      for at, piece in script.pieces {
        is_during = spots[speech.start].band <= spots[at].band <= spots[speech.end - 1].band
        expect is_during == (piece.speech == index)
      }
    }
  })
}

test "where there's room, a speech pauses only for something that comes between" (seed: u16) {
  each_layout(seed, 1000, (script, spots) => {
    for speech in script.speeches {
      for at in speech.start + 1..speech.end {
        if spots[at].band == spots[at - 1].band { continue }
        expect spots.any(spot => {
          spot.band > spots[at - 1].band
            and (spot.band, spot.column) < (spots[at].band, spots[at].column)
        })
      }
    }
  })
}

// How many more columns than it needs there are between a piece and the one before it in its row.
fn gap_before(script: Script, spots: [Spot], at: Int) -> Int {
  previous = script.pieces[at - 1]
  filled = max(columns(previous.as_printed()) - columns(previous.lead), 1)
  space = if script.touches_previous(at) { 0 } else { 1 }
  spots[at].column - columns(script.pieces[at].lead) - space - filled - spots[at - 1].column
}

test "a speech's first words run up to its first bracket, if it's on their line" (
  seed: u16,
  room: Width,
) {
  each_layout(seed, room, (script, spots) => {
    for speech in script.speeches {
      count = script.pieces[speech.start..speech.end].find_where(piece => piece.bracket is not none)
        else continue
      if spots[speech.start].band != spots[speech.start + count].band { continue }
      for at in speech.start + 1..=speech.start + count {
        expect gap_before(script, spots, at) == 0
      }
    }
  })
}

test "speeches are heard as they're listed, unless an overlap spans them" (seed: u16, room: Width) {
  each_layout(seed, room, (script, spots) => {
    var farthest_met = 0
    for index, speech in script.speeches {
      if farthest_met < index {
        for above in spots[..speech.start] {
          expect spots[speech.start..].all(below => above.band < below.band)
        }
      }

      for other in met_by(script, index) { farthest_met = max(farthest_met, other) }
    }
  })
}
