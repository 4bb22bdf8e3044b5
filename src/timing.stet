// Settles the columns within one band. Everything is first set as early as it can be, which leaves
// a gap wherever a speech reaches a bracket ahead of the others. That would look like a pause, so
// the speech begins later instead, and those that it's tied to move with it.
import graph
import unicode { display_width }
import ./rules { Spot }
import ./script { Script }

// The fewest columns from an actor's piece to her next. Even a word that has no width takes one, so
// that what follows it is later.
pub fn distance(script: Script, previous: Int, index: Int) -> Int {
  space = if script.touches_previous(index) { 0 } else { 1 }
  max(script.pieces[previous].width_after_lead(), 1)
    + space
    + display_width(script.pieces[index].lead)
}

// This saves a column for a "]" or a tie that follows the piece.
pub fn room_needed(script: Script, index: Int) -> Int {
  is_followed = index + 1 < script.pieces.size and script.touches_previous(index + 1)
  script.pieces[index].width_after_lead() + if is_followed { 1 } else { 0 }
}

// A beat is the pieces that share a spot: a word, or all of one point's brackets. `beats` has a
// band's in an order that keeps each actor's own, and `spots` already has columns for them that
// fit.
pub fn close_gaps(script: Script, beats: [List<Int>], room: Int, edit spots: [Spot]) {
  if beats.all(beat => script.pieces[beat[0]].bracket is none) { return }

  chart = Chart(script, beats)
  columns = chart.columns(room)

  // Stepping past another moment's column can take a bracket over the edge.
  if every index, beat in chart.beats { columns[index] + beat.room_needed <= room } {
    for index, beat in beats {
      for piece in beat { spots[piece].column = columns[index] }
    }
  }

  for beat in beats {
    for piece in beat { close_up_first_words(script, piece, edit spots) }
  }
}

// A speech's first words hold nobody else up, so they always run up to its first bracket.
fn close_up_first_words(script: Script, index: Int, edit spots: [Spot]) {
  start = script.speech_of(index).start
  if script.pieces[index].bracket is none or spots[start].band != spots[index].band { return }
  for word in reverse start..index {
    if script.pieces[word].bracket is not none { return }
  }

  for word in reverse start..index {
    spots[word].column = spots[word + 1].column - distance(script, word, word + 1)
  }
}

// An actor comes to a beat from an earlier one, which is at least `distance` columns before it.
data Link { from: Int, distance: Int, is_in_speech: Bool }

data Beat {
  is_point: Bool,
  links: List<Link> = [],
  earliest: Int = 0,
  room_needed: Int = 0,
  is_continued: Bool = false,  // a speech goes on here from an earlier band, so it can't be put off
}

type Chart { beats: List<Beat> }

fn Chart.new(script: Script, beats: [List<Int>]) -> Chart {
  var chart = Chart { beats: [] }
  var latest = Map<Int, (Int, Int)>()  // each actor's latest piece, and its beat
  for index, pieces in beats {
    var beat = Beat { is_point: script.pieces[pieces[0]].bracket is not none }
    for at in pieces {
      piece = script.pieces[at]
      is_in_speech = at > script.speech_of(at).start
      beat.room_needed = max(beat.room_needed, room_needed(script, at))
      if latest.get(piece.actor) is some((previous, from)) {
        link = Link { from, distance: distance(script, previous, at), is_in_speech }
        beat.earliest = max(beat.earliest, chart.beats[from].earliest + link.distance)
        beat.links.push(link)
      } else {
        beat.earliest = max(beat.earliest, display_width(piece.lead))
        beat.is_continued = beat.is_continued or is_in_speech
      }

      latest[piece.actor] = (at, index)
    }

    chart.beats.push(beat)
  }

  chart
}

// The columns that a link has to spare, while everything is as early as it can be.
fn Chart.slack(self, link: Link, to: Beat) -> Int {
  to.earliest - @beats[link.from].earliest - link.distance
}

fn Chart.columns(self, room: Int) -> List<Int> {
  (groups, group_of) = @groups(room)
  delays = allowed_delays(groups, wanted_delays(groups))
  var columns = List<Int>(), taken = Set<Int>()
  for index, beat in @beats {
    var column = beat.earliest + delays[group_of[index]]
    for link in beat.links { column = max(column, columns[link.from] + link.distance) }

    // Two different moments in one column would be read as one.
    while beat.is_point and taken.has(column) { column += 1 }
    if beat.is_point { taken.add(column) }
    columns.push(column)
  }

  columns
}

// A link to or from another group.
data Gap { other: Int, slack: Int, is_in_speech: Bool }

// Beats that move as one, since moving only some of them would open a gap or widen one.
data Group {
  spare_room: Int,
  is_continued: Bool = false,
  point_columns: List<Int> = [],
  gaps_before: List<Gap> = [],
  gaps_after: List<Gap> = [],
}

// Returns the groups, and each beat's. No speech leads from a group to one that's later in the
// list.
fn Chart.groups(self, room: Int) -> (List<Group>, List<Int>) {
  var edges = List<(Int, Int)>()  // the first beat can't move unless the second does
  first_continued = @beats.find_where(beat => beat.is_continued)
  for to, beat in @beats {
    if beat.is_continued and first_continued is some(first) {
      edges.append([(to, first), (first, to)])
    }

    for link in beat.links {
      if not link.is_in_speech { continue }
      edges.push((link.from, to))
      if @slack(link, beat) == 0 { edges.push((to, link.from)) }
    }
  }

  ties = graph.Graph.from_edges(@beats.size, edges)
    else panic("a script that fits in memory has under 2^30 words")
  components = ties.strongly_connected_components()
  group_of = components.labels.map(label => Int(label))
  var groups = List.filled(components.count, Group { spare_room: room })
  for index, beat in @beats {
    to = group_of[index]
    groups[to].spare_room = min(groups[to].spare_room, room - beat.earliest - beat.room_needed)
    if beat.is_continued { groups[to].is_continued = true }
    if beat.is_point { groups[to].point_columns.push(beat.earliest) }
    for link in beat.links {
      from = group_of[link.from]
      if from == to { continue }

      gap = Gap { other: from, slack: @slack(link, beat), is_in_speech: link.is_in_speech }
      groups[to].gaps_before.push(gap)
      groups[from].gaps_after.push(Gap { ..gap, other: to })
    }
  }

  (groups, group_of)
}

// A delay that a group could have.
data Move { group: Int, delay: Int }

fn is_sooner(one: Move, other: Move) -> Bool { one.delay < other.delay }

fn is_later(one: Move, other: Move) -> Bool { one.delay > other.delay }

// Draws together the groups that speeches join, each as far as the nearest that's been placed. If
// a timing with no gaps exists, this is it.
fn wanted_delays(groups: [Group]) -> List<Int> {
  var delays = List.filled(groups.size, 0), is_placed = List.filled(groups.size, false)
  continued = groups.find_where(group => group.is_continued)
  for root in [continued else 0] + List.filled_by(groups.size, group => group) {
    var placed = List<Int>(), leading = Heap<Move>(), following = Heap<Move>()
    leading.push(Move { group: root, delay: 0 }, is_sooner)
    while (leading.pop(is_sooner) else following.pop(is_later)) is some(move) {
      if is_placed[move.group] { continue }

      // Only by putting off a continued speech could something begin before its earliest column.
      delay = if continued == root { max(move.delay, 0) } else { move.delay }
      delays[move.group] = delay
      is_placed[move.group] = true
      placed.push(move.group)
      for gap in groups[move.group].gaps_before {
        if gap.is_in_speech {
          leading.push(Move { group: gap.other, delay: delay + gap.slack }, is_sooner)
        }
      }

      for gap in groups[move.group].gaps_after {
        if gap.is_in_speech {
          following.push(Move { group: gap.other, delay: delay - gap.slack }, is_later)
        }
      }
    }

    least = placed.map(group => delays[group]).min() else continue
    for group in placed { delays[group] -= least }
  }

  delays
}

// Cuts each delay short of the page's edge, an actor's next speech and another moment's column.
fn allowed_delays(groups: [Group], wanted: [Int]) -> List<Int> {
  var delays = List.filled(groups.size, 0), is_placed = List.filled(groups.size, false)
  var moves = Heap<Move>(), taken = Set<Int>()
  for group, delay in wanted {
    moves.push(Move { group, delay: min(delay, max(groups[group].spare_room, 0)) }, is_sooner)
  }

  while moves.pop(is_sooner) is some(move) {
    if is_placed[move.group] { continue }

    group = groups[move.group]
    var delay = move.delay
    while delay > 0 and group.point_columns.any(column => taken.has(column + delay)) { delay -= 1 }

    delays[move.group] = delay
    is_placed[move.group] = true
    taken.extend(group.point_columns.map(column => column + delay))
    for gap in group.gaps_before {
      moves.push(Move { group: gap.other, delay: delay + gap.slack }, is_sooner)
    }
  }

  delays
}
