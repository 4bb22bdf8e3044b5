import ./editable
import ./page

// The page's lines, without the names' margin.
fn lines_of(text: Str, room: Int = 80) -> List<Text> {
  page.write(editable.parse(text), room + 4).lines().map(line => line.replace(":  ", ":"))
}

test "whoever a speech meets on the way to its overlap moves with it" {
  expect lines_of(
    "B: yo [q|no [p|fui\nC: [q|oye [r|basta\nD: [r|eh\nA: uno dos tres cuatro [p|cinco"
  )
    == [
      "B:             yo [no [fui",
      "C:                [oye [basta",
      "D:                     [eh",
      "A:uno dos tres cuatro [cinco",
    ]
}

test "a third voice moves only as far as her other meeting points allow" {
  expect lines_of(
    "B: yo [q|no [p|fui\nC: [q|ya basta de eso [r|ya\nA: uno dos tres cuatro [p|y [r|ya"
  )
    == [
      "B:   yo [no           [fui",
      "C:      [ya basta de eso [ya",
      "A:uno dos tres cuatro [y [ya",
    ]
}

test "no gap is closed by widening another" {
  expect lines_of("B: [q|no [p|fui\nC: [q|ya basta de eso [r|ya\nA: uno dos [p|y [r|ya")
    == ["B:[no     [fui", "C:[ya basta de eso [ya", "A:uno dos [y       [ya"]
}

test "a gap between two brackets that tie the same speeches stays" {
  expect lines_of("A: uno [p|dos tres [q|ya\nB: [p|no [q|ya")
    == ["A:uno [dos tres [ya", "B:    [no       [ya"]
}

test "a third voice doesn't move into her own next speech" {
  expect lines_of(
    "B: [q|no [p|fui\nC: [q|ya basta de eso\nA: uno dos tres cuatro [p|y [r|ya\nC: [r|ya"
  )
    == [
      "B:      [no           [fui",
      "C:      [ya basta de eso",
      "A:uno dos tres cuatro [y [ya",
      "C:                       [ya",
    ]
}

test "a third voice stops short of the page's edge" {
  expect lines_of("B: [q|no [p|fui\nC: [q|ya basta de eso\nA: uno dos tres [p|y", 20)
    == ["B:    [no      [fui", "C:    [ya basta de eso", "A:uno dos tres [y"]
}

test "a third voice stops short of another moment's column" {
  expect lines_of("A: uno dos [r|no [p|y\nD: [r|eh\nB: [q|no [p|fui\nC: [q|ya")
    == ["A:uno dos [no [y", "D:        [eh", "B:       [no  [fui", "C:       [ya"]
}

test "a speech that goes on from the line above isn't put off" {
  expect lines_of("A: larguísimamente dije [p|no [q|y\nB: [p|eh\nC: uno dos tres [q|y", 17)
    == ["A:larguísimamente", "    dije [no     [y", "B:     [eh", "C:uno dos tres [y"]
}

test "only first words move, if stepping past another moment would take a bracket over the edge" {
  voices = "B: [q|no [p|y\nC: [q|ya basta|]\nD: [q|ya basta|]"
  expect lines_of("{voices}\nA: uno dos tres [p|y\nE: eh [p|y", 15) == [
    "B:[no          [y",
    "C:[ya basta]",
    "D:[ya basta ]",
    "A:uno dos tres [y",
    "E:          eh [y",
  ]
}
