import ./editable

const quarrel = "A: yo cul[p|pa|q]ble soy\nB: no [p|漢|q]\nA: ya"

const page = """
  # nota [
  A:  yo cul[pa··]ble
      soy
  B:     no [漢  ]

  A:  ya
  """

// Each bracket's block and column.
fn brackets_on(text: Str) -> List<(Int, Int)>? {
  script = editable.parse(quarrel)
  found = try find_brackets(script, text)
  script.points.flat_map(point => point.pieces).map(at => (found[at].band, found[at].column))
}

test "brackets are found where they're seen" {
  expect brackets_on(page) == [(0, 10), (0, 10), (0, 15), (0, 15)]
  expect brackets_on(page.replace("B: ", "\nB:")) == [(0, 10), (1, 9), (0, 15), (1, 14)]
  expect brackets_on(page.replace("··]", "·\n\nA+: ]")) == [(0, 10), (1, 10), (1, 4), (1, 15)]
}

fn is_rejected(right: Str, wrong: Str) -> Bool { brackets_on(page.replace(right, wrong)) is none }

test "a page is rejected if a word is lost, added or moved" {
  expect is_rejected("\n    soy", "")
  expect is_rejected("\n\nA:  ya", "")
  expect is_rejected("soy", "soy yo")
  expect is_rejected("ya", "ya\nA:  ya")
  expect is_rejected("no [漢  ]", "[漢  ] no")
}

test "a page is rejected if a word is given to someone else, or to nobody" {
  expect is_rejected("    soy", "B+: soy")
  expect is_rejected("B:", "C:")
  expect is_rejected("    soy", "\n    soy")
  expect is_rejected("    soy", "# nota\n    soy")
}

test "a page is rejected if it splits or joins speeches or words" {
  expect is_rejected("    soy", "A:  soy")
  expect is_rejected("A:  ya", "A+: ya")
  expect is_rejected("soy", "soy ya")
  expect is_rejected("yo cul", "yocul")
  expect is_rejected("ble\n", "ble·\n")
  expect is_rejected("··]", "  ]")
  expect is_rejected("··]", "\n    ]")
}

test "a page is rejected if a direction is lost, or is on another speech" {
  script = editable.parse("A (OFF): a b\nA: c")
  expect find_brackets(script, "A (OFF): a\nA (OFF)+: b\nA: c") is not none

  wrong = each("A: a b\nA: c", "A (OFF): a\nA+: b\nA: c", "A (OFF): a b\nA (OFF): c")
  expect find_brackets(script, wrong) is none
}

test "a page is rejected if a bracket faces the other way" { expect is_rejected("··]", "··[") }

test "a page is rejected if a word is in another loop" {
  script = editable.parse("A: a b\n# Loop 1\nB: c")
  expect find_brackets(script, "A: a\nA+: b\n# Loop 1\nB: c") is not none

  wrong = each(
    "A: a\n# Loop 1\nA+: b\nB: c",
    "A: a b\nB: c\n# Loop 1",
    "# Loop 1\nA: a b\nB: c",
    "A: a b\n# Loop 2\nB: c",
  )

  expect find_brackets(script, wrong) is none
}
