// An impossible order is refused with the actors, points, lines and columns that are involved.
import ./editable
import ./page
import ./parts
import ./samples { Place, Turn, can_be_performed, names, places_in, random_turns, typed }
import ./tally

test "a refusal names a real circle of brackets, with each actor once" {
  var by_size = Map<Int, Int>()
  for seed in 0..2000 {
    turns = random_turns(u32(seed))
    if can_be_performed(turns) { continue }

    script = editable.parse(typed(turns))
    report = page.write(script, 40) catch refused { refused.report("in") }
    steps = check_blame(report, places_in(turns))
    expect steps.all(step => step.from_name == "p{step.from.point}")
    expect steps.all(step => step.to_name == "p{step.to.point}")
    by_size.increment(steps.size)

    style = parts.Style { width: 40, cue_words: 3 }
    expect report == (parts.write(script, [0], style) catch refused { refused.report("in") })
    expect report == (tally.write(script) catch refused { refused.report("in") })
  }

  expect [1, 2, 3].all(size => by_size.has(size))
}

// One line of a refusal: a bracket that an actor reaches before another, and their points' names.
pub data Blamed { from_name: Text, from: Place, to_name: Text, to: Place }

// Reads a refusal as its user would, by looking up each line and column in the script.
pub fn check_blame(report: Str, places: [Place]) -> List<Blamed> {
  lines = report.lines()
  steps = lines[1..].map(line => read_step(line, places))
  expect not steps.is_empty()

  first = steps[0].from
  expect lines[0]
    == "in:{first.line}:{first.column}: these meeting points demand an impossible order:"
  for index, step in steps {
    next = steps[(index + 1) % steps.size]
    expect (step.from.line, step.from.column) < (step.to.line, step.to.column)
    expect step.to.point == next.from.point and step.to_name == next.from_name
    expect steps.count(other => other.from.actor == step.from.actor) == 1
  }

  steps
}

fn read_step(line: Str, places: [Place]) -> Blamed {
  [speaker, from_name, first, to_name, second] =
    line.split('"').list() else panic("a step quotes two names: {line}")
  from = place_at(first.trim_suffix(" before "), places)
  to = place_at(second, places)
  expect speaker == "  {names[from.actor]} reaches " and to.actor == from.actor
  Blamed { from_name, from, to_name, to }
}

fn place_at(citation: Str, places: [Place]) -> Place {
  places.first_where(place => citation == " (line {place.line}, column {place.column})")
    else panic("there's no bracket at{citation}")
}
