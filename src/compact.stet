// Closes up a page in the aligned notation, so that it takes less paper.
import unicode { display_width }
import ./loops

// Leaves out a page's blank lines, but for those that keep overlaps apart, and puts one above each
// heading.
pub fn close_up(page: [Str]) -> List<Str> {
  claim result.filter(line => not line.is_empty()) == page.filter(line => not line.is_empty())

  needed = needed_blanks(page)
  var lines = List<Str>()
  for index, line in page {
    if is_heading(line) and not lines.is_empty() { lines.push("") }
    if not line.is_empty() or needed.has(index) { lines.push(line) }
  }

  lines
}

// Blocks run together once the blank line between them is gone, and two brackets that shared a
// column by chance would then mark one moment. Returns the positions of the fewest blank lines that
// prevent it.
fn needed_blanks(page: [Str]) -> Set<Int> {
  var needed = Set<Int>(), start = 0, below_last_speech = 0
  var taken = Set<Int>()  // the brackets' columns since the last heading or needed blank line
  for paragraph in page.split_where(line => line.is_empty()) {
    if paragraph.any(is_heading) { taken = Set() }

    spoken = paragraph.filter(line => not line.starts_with("#"))
    columns = spoken.flat_map(bracket_columns)
    if columns.any(column => taken.has(column)) {
      // Any notes in between stay with the block that they lead into.
      needed.add(below_last_speech)
      taken = Set()
    }

    taken.extend(columns)
    if not spoken.is_empty() { below_last_speech = start + paragraph.size }
    start += paragraph.size + 1
  }

  needed
}

fn is_heading(line: Str) -> Bool { loops.number_in(line) is not none }

const brackets = ascii_set("[]")

fn bracket_columns(line: Str) -> List<Int> {
  var columns = List<Int>(), rest = line, filled = 0
  while rest.find_in(brackets) is some(at) {
    filled += display_width(rest[..at]) + 1
    columns.push(filled)
    rest = rest[at + 1..]
  }

  columns
}
