// What a layout has to be, and what shows that a script has none. The searches for each are free to
// change, because these checks pass every answer before it's used.
import ./script { Piece }

// Where a piece's bracket is, or else its first letter. The rules judge spots of two kinds:
// - In a layout, `band` counts the groups of rows that are heard together, and column 0 is just
//   past the names.
// - From the proofreader, `band` counts the printed page's blocks, each of which may hold several
//   bands, and column 0 is the page's left edge. Only the brackets' spots mean anything there.
pub data Spot { band: Int, column: Int }

// The pieces in start..end, which are all that one speech has in one band.
pub data Row { speech: Int, start: Int, end: Int }

// Two of one actor's pieces that hold brackets, in the order that they're spoken.
pub data Step { from: Int, to: Int }

pub spec fn is_faithful(pieces: [Piece], spots: [Spot]) -> Bool {
  spots.size == pieces.size and keeps_order(pieces, spots) and lines_up(pieces, spots)
}

// Each actor's pieces run from left to right, and then down the page.
spec fn keeps_order(pieces: [Piece], spots: [Spot]) -> Bool {
  require spots.size == pieces.size

  every j in 0..pieces.size {
    every i in 0..j {
      if pieces[i].actor == pieces[j].actor { is_earlier(spots[i], spots[j]) }
    }
  }
}

// Two brackets share a band and a column just when they mark the same moment.
pub spec fn lines_up(pieces: [Piece], spots: [Spot]) -> Bool {
  require spots.size == pieces.size

  every j in 0..pieces.size {
    every i in 0..pieces.size {
      if pieces[i].bracket is some(one) and pieces[j].bracket is some(other) {
        (one.point == other.point) == (spots[i] == spots[j])
      }
    }
  }
}

spec fn is_earlier(a: Spot, b: Spot) -> Bool {
  a.band < b.band or (a.band == b.band and a.column < b.column)
}

// Whether rows that are printed in these blocks, with each piece at its spot's column, show the
// script truly: with every piece, in its own speech's row and its turn, and with just its overlaps.
pub spec fn is_faithful_page(pieces: [Piece], spots: [Spot], blocks: [List<Row>]) -> Bool {
  spots.size == pieces.size
    and (every index in 0..pieces.size { has_piece(blocks, index) })
    and (every rows in blocks {
      every row in rows { is_row(pieces, spots, row) }
    })
    and every a, upper in blocks {
      every b, lower in blocks {
        every i, one in upper {
          every j, other in lower {
            rows_line_up(pieces, spots, one, other, in_one_block: a == b)
              and if a < b or (a == b and i < j) { rows_keep_order(pieces, one, other) }
          }
        }
      }
    }
}

pub spec fn has_piece(groups: [List<Row>], index: Int) -> Bool {
  any rows in groups {
    any row in rows { row.start <= index < row.end }
  }
}

// A row has some of its speech's pieces, all from one band.
pub spec fn is_row(pieces: [Piece], spots: [Spot], row: Row) -> Bool {
  0 <= row.start < row.end <= min(pieces.size, spots.size) and every i in row.start..row.end {
    pieces[i].speech == row.speech and spots[i].band == spots[row.start].band
  }
}

// Two brackets share a block and a column just when they mark the same moment.
spec fn rows_line_up(pieces: [Piece], spots: [Spot], a: Row, b: Row, in_one_block: Bool) -> Bool {
  require is_row(pieces, spots, a), is_row(pieces, spots, b)

  every i in a.start..a.end {
    every j in b.start..b.end {
      if pieces[i].bracket is some(one) and pieces[j].bracket is some(other) {
        (one.point == other.point) == (in_one_block and spots[i].column == spots[j].column)
      }
    }
  }
}

// All that an actor says in the upper row is due before all that they say in the lower.
spec fn rows_keep_order(pieces: [Piece], upper: Row, lower: Row) -> Bool {
  require 0 <= upper.start, upper.end <= pieces.size, 0 <= lower.start, lower.end <= pieces.size

  every i in upper.start..upper.end {
    every j in lower.start..lower.end {
      if pieces[i].actor == pieces[j].actor { i < j }
    }
  }
}

pub fn check_layout(pieces: [Piece], spots: [Spot]) -> Bool {
  claim result == is_faithful(pieces, spots)

  spots.size == pieces.size and check_order(pieces, spots) and check_columns(pieces, spots)
}

fn check_order(pieces: [Piece], spots: [Spot]) -> Bool {
  require spots.size == pieces.size
  claim result == keeps_order(pieces, spots)

  var latest = Map<Int, Spot>()
  for index, piece in pieces {
    invariant every i in 0..index {
      latest.get(pieces[i].actor) is some(last) and not is_earlier(last, spots[i])
    }

    invariant every actor, last in latest {
      any i in 0..index { pieces[i].actor == actor and spots[i] == last }
    }

    spot = spots[index]
    if latest.get(piece.actor) is some(last)
        and (last.band, last.column) >= (spot.band, spot.column) {
      return false
    }

    latest[piece.actor] = spot
  }

  true
}

pub fn check_columns(pieces: [Piece], spots: [Spot]) -> Bool {
  require spots.size == pieces.size
  claim result == lines_up(pieces, spots)

  var spot_of = Map<Int, Spot>(), point_at = Map<Spot, Int>()
  for index, piece in pieces {
    invariant every i in 0..index {
      if pieces[i].bracket is some(seen) {
        spot_of.get(seen.point) == spots[i] and point_at.get(spots[i]) == seen.point
      }
    }

    invariant every point, spot in spot_of {
      any i in 0..index { pieces[i].bracket?.point == point and spots[i] == spot }
    }

    invariant every spot, point in point_at {
      any i in 0..index { pieces[i].bracket?.point == point and spots[i] == spot }
    }

    bracket = piece.bracket else continue
    if spot_of.get(bracket.point) is some(spot) {
      if spot != spots[index] { return false }
    } else {
      if point_at.get_or_insert(spots[index], bracket.point) != bracket.point { return false }
      spot_of[bracket.point] = spots[index]
    }
  }

  true
}

// Whether the steps all go forward in time, and yet end at the moment where they began.
pub fn is_circle(pieces: [Piece], steps: [Step]) -> Bool {
  steps.size > 0
    and steps.all(step => goes_forward(pieces, step))
    and every i in 1..steps.size { meet(pieces[steps[i - 1].to], pieces[steps[i].from]) }
    and meet(pieces[steps[steps.size - 1].to], pieces[steps[0].from])
}

pub fn goes_forward(pieces: [Piece], step: Step) -> Bool {
  0 <= step.from < step.to < pieces.size and pieces[step.from].actor == pieces[step.to].actor
}

pub fn meet(a: Piece, b: Piece) -> Bool {
  a.bracket is some(one) and b.bracket is some(other) and one.point == other.point
}

pub proof fn circle_has_no_layout(pieces: [Piece], steps: [Step], spots: [Spot]) {
  require is_circle(pieces, steps)
  claim not is_faithful(pieces, spots)

  if is_faithful(pieces, spots) { steps_lead_later(pieces, steps, spots, steps.size - 1) }
}

proof fn steps_lead_later(pieces: [Piece], steps: [Step], spots: [Spot], last: Int) {
  require is_circle(pieces, steps), is_faithful(pieces, spots), 0 <= last < steps.size
  claim is_earlier(spots[steps[0].from], spots[steps[last].to])
  decreases last

  if last > 0 { steps_lead_later(pieces, steps, spots, last - 1) }
}
