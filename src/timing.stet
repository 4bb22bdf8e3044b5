// Settles the columns within one band. Everything is first set as early as it can be, which leaves
// a gap wherever a speech reaches a bracket ahead of the others. That would look like a pause, so
// the speech begins later instead, and those that it's tied to move with it.
import graph
import ./beats { Beat, Columns, Link }

// Returns each beat's column. `leftmost` has those at which the beats were found to fit.
pub fn final_columns(beats: [Beat], leftmost: [Int], room: Int) -> List<Int> {
  if not beats.any(beat => beat.is_point) { return leftmost }

  // This fixes the brackets and all that follows them. The page's edge counts for more than a gap.
  var columns: List<Int> = delayed_columns(beats, room) else leftmost

  // A speech's first words hold nobody else up and take no more room, so wherever its first bracket
  // is, they're counted back from there.
  for index, beat in reverse beats {
    for link in beat.links {
      if link.is_in_speech and beats[link.from].is_in_first_words {
        columns[link.from] = columns[index] - link.distance
      }
    }
  }

  columns
}

// Returns none if a beat wouldn't fit. No delay passes the edge, but a bracket can still be taken
// over it by stepping past another moment's column, and a word can be too wide for any band.
fn delayed_columns(beats: [Beat], room: Int) -> List<Int>? {
  chart = Chart(beats)
  (groups, group_of) = chart.groups(room)
  delays = allowed_delays(groups, wanted_delays(groups))
  var columns = Columns()
  for index, beat in beats {
    column = columns.first_free(beat, chart.earliest[index] + delays[group_of[index]])
    if not beat.fits(column, room) { return none }
    columns.push(beat, column)
  }

  columns.by_beat
}

// A band's beats, and the column that each would have if two moments could share one. Gaps are
// measured from these, since two moments that clash there may not once they're delayed.
type Chart { beats: [Beat], earliest: List<Int> }

fn Chart.new(beats: [Beat]) -> Chart {
  var earliest = List<Int>()
  for beat in beats { earliest.push(beat.earliest(earliest)) }
  Chart { beats, earliest }
}

// The columns that a link has to spare, while everything is as early as it can be.
fn Chart.slack(self, link: Link, to: Int) -> Int {
  @earliest[to] - @earliest[link.from] - link.distance
}

// A link to or from another group.
data Gap { other: Int, slack: Int, is_in_speech: Bool }

// Beats that move as one, since moving only some of them would open a gap or widen one.
data Group {
  spare_room: Int,
  is_continued: Bool = false,
  point_columns: List<Int> = [],
  gaps_before: List<Gap> = [],
  gaps_after: List<Gap> = [],
}

// Returns the groups, and each beat's. No speech leads from a group to one that's later in the
// list.
fn Chart.groups(self, room: Int) -> (List<Group>, List<Int>) {
  var edges = List<(Int, Int)>()  // the first beat can't move unless the second does
  first_continued = @beats.find_where(beat => beat.is_continued)
  for to, beat in @beats {
    if beat.is_continued and first_continued is some(first) {
      edges.append([(to, first), (first, to)])
    }

    for link in beat.links {
      if not link.is_in_speech { continue }
      edges.push((link.from, to))
      if @slack(link, to) == 0 { edges.push((to, link.from)) }
    }
  }

  ties = graph.Graph.from_edges(@beats.size, edges)
    else panic("a script that fits in memory has under 2^30 words")
  components = ties.strongly_connected_components()
  group_of = components.labels.map(label => Int(label))
  var groups = List.filled(components.count, Group { spare_room: room })
  for index, beat in @beats {
    to = group_of[index]
    groups[to].spare_room = min(groups[to].spare_room, room - @earliest[index] - beat.room_needed)
    if beat.is_continued { groups[to].is_continued = true }
    if beat.is_point { groups[to].point_columns.push(@earliest[index]) }
    for link in beat.links {
      from = group_of[link.from]
      if from == to { continue }

      gap = Gap { other: from, slack: @slack(link, index), is_in_speech: link.is_in_speech }
      groups[to].gaps_before.push(gap)
      groups[from].gaps_after.push(Gap { ..gap, other: to })
    }
  }

  (groups, group_of)
}

// A delay that a group could have.
data Move { group: Int, delay: Int }

fn is_sooner(one: Move, other: Move) -> Bool { one.delay < other.delay }

fn is_later(one: Move, other: Move) -> Bool { one.delay > other.delay }

// The delays that have been chosen so far, for each group.
data Placement { delays: List<Int>, is_placed: List<Bool> }

fn Placement.new(count: Int) -> Placement {
  Placement { delays: List.filled(count, 0), is_placed: List.filled(count, false) }
}

fn Placement.put(edit self, group: Int, delay: Int) {
  @delays[group] = delay
  @is_placed[group] = true
}

// If a timing with no gaps exists, this is it.
fn wanted_delays(groups: [Group]) -> List<Int> {
  var placement = Placement(groups.size)

  // The continued speeches are all in one group, which can't be put off. So it's placed first, and
  // the groups around it are measured from it.
  if groups.find_where(group => group.is_continued) is some(continued) {
    placement.draw_together(groups, continued)
  }

  for root in 0..groups.size {
    if not placement.is_placed[root] { placement.draw_together(groups, root) }
  }

  placement.delays
}

// Places all the groups that speeches join to `root`, each touching one that's already placed.
//
// A group that leads into placed ones may only move up to the nearest of them, so the least of its
// delays counts. One that follows placed ones has to clear them all, so the greatest counts. That
// takes a heap for each. The leading groups go first, so that a following one has nothing placed
// after it that it could run into.
fn Placement.draw_together(edit self, groups: [Group], root: Int) {
  var placed = List<Int>(), leading = Heap<Move>(), following = Heap<Move>()
  leading.push(Move { group: root, delay: 0 }, is_sooner)
  while (leading.pop(is_sooner) else following.pop(is_later)) is some(move) {
    if @is_placed[move.group] { continue }

    // A delay below 0 is made up for by putting off all the rest, which a continued speech forbids.
    delay = if groups[root].is_continued { max(move.delay, 0) } else { move.delay }
    @put(move.group, delay)
    placed.push(move.group)
    for gap in groups[move.group].gaps_before {
      if gap.is_in_speech {
        leading.push(Move { group: gap.other, delay: delay + gap.slack }, is_sooner)
      }
    }

    for gap in groups[move.group].gaps_after {
      if gap.is_in_speech {
        following.push(Move { group: gap.other, delay: delay - gap.slack }, is_later)
      }
    }
  }

  least = placed.map(group => @delays[group]).min() else panic("the root has been placed")
  for group in placed { @delays[group] -= least }
}

// Cuts each delay short of the page's edge, an actor's next speech and another moment's column.
fn allowed_delays(groups: [Group], wanted: [Int]) -> List<Int> {
  var placement = Placement(groups.size), moves = Heap<Move>(), taken = Set<Int>()
  for group, delay in wanted {
    moves.push(Move { group, delay: min(delay, max(groups[group].spare_room, 0)) }, is_sooner)
  }

  while moves.pop(is_sooner) is some(move) {
    if placement.is_placed[move.group] { continue }

    group = groups[move.group]
    var delay = move.delay
    while delay > 0 and group.point_columns.any(column => taken.has(column + delay)) { delay -= 1 }

    placement.put(move.group, delay)
    taken.extend(group.point_columns.map(column => column + delay))
    for gap in group.gaps_before {
      moves.push(Move { group: gap.other, delay: delay + gap.slack }, is_sooner)
    }
  }

  placement.delays
}
