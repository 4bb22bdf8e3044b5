// Finds meeting points that demand an impossible order.
import graph
import ./refusal { Refusal }
import ./rules
import ./script { Bracket, Script }

pub fn refuse_if_impossible(script: Script) {
  claim if fails {
    every spots: List<rules.Spot> { not rules.is_faithful(script.pieces, spots) }
  }

  circle = find_circle(script) else return
  if not rules.is_circle(script.pieces, circle) { panic("the steps to blame aren't a circle") }
  prove every spots: List<rules.Spot> { not rules.is_faithful(script.pieces, spots) } by {
    rules.circle_has_no_layout(script.pieces, circle, spots)
  }

  fail explain(script, circle)
}

fn explain(script: Script, circle: [rules.Step]) -> Refusal {
  var message = "these meeting points demand an impossible order:"
  for step in circle {
    actor = script.actors[script.pieces[step.from].actor]
    message.add("\n  {actor} reaches {cite(script, step.from)} before {cite(script, step.to)}")
  }

  Refusal(bracket_of(script, circle[0].from).at, message)
}

fn cite(script: Script, piece: Int) -> Text {
  bracket = bracket_of(script, piece)
  "\"{script.points[bracket.point].name}\" (line {bracket.at.line}, column {bracket.at.column})"
}

fn bracket_of(script: Script, piece: Int) -> Bracket {
  script.pieces[piece].bracket else panic("a step joins two brackets")
}

// Returns steps that each end at the meeting point where the next begins, the last at the first's.
fn find_circle(script: Script) -> List<rules.Step>? {
  steps = steps_between_points(script)
  points = graph.Graph.from_edges(script.points.size, steps.keys())
    else panic("a script that fits in memory has under 2^30 brackets")
  _ = points.reverse_toposort() catch cycle {
    if repeated_point(script) is some(step) { return [step] }

    nodes = cycle.nodes.map(node => Int(node))
    circle = List.filled_by(nodes.size, index => {
      steps.get((nodes[index], nodes[(index + 1) % nodes.size])) else panic("each edge is a step")
    })

    return shortened(script, circle)
  }

  none
}

// A name that an actor uses twice is the likeliest slip, and is best reported as just that.
fn repeated_point(script: Script) -> rules.Step? {
  for point in script.points {
    var first_pieces = Map<Int, Int>()
    for to in point.pieces {
      from: Int = first_pieces.get_or_insert(script.pieces[to].actor, to)
      if from != to { return rules.Step { from, to } }
    }
  }

  none
}

// For each two points that some actor reaches one after the other, one such step.
fn steps_between_points(script: Script) -> Map<(Int, Int), rules.Step> {
  var steps = Map<(Int, Int), rules.Step>(), latest = Map<Int, Int>()
  for to, piece in script.pieces {
    bracket = piece.bracket else continue
    if latest.get(piece.actor) is some(from) {
      steps[(bracket_of(script, from).point, bracket.point)] = rules.Step { from, to }
    }

    latest[piece.actor] = to
  }

  steps
}

// Cuts a circle down until no actor has two steps in it, since an actor's own order leads straight
// from the earlier step to the later. That leaves out the speeches that merely lie along the way.
fn shortened(script: Script, circle: [rules.Step]) -> List<rules.Step> {
  claim if rules.is_circle(script.pieces, circle) { rules.is_circle(script.pieces, result) }
  claim if rules.is_circle(script.pieces, circle) { has_each_actor_once(script, result) }

  var kept = List<rules.Step>()
  for done, step in circle {
    invariant if rules.is_circle(script.pieces, circle) {
      kept.all(each => rules.goes_forward(script.pieces, each))
        and has_each_actor_once(script, kept)
        and (every i in 1..kept.size {
          rules.meet(script.pieces[kept[i - 1].to], script.pieces[kept[i].from])
        })
        and if done == 0 {
          kept.is_empty()
        } else {
          kept.size > 0
            and kept[0].from == circle[0].from
            and kept[kept.size - 1].to == circle[done - 1].to
        }
    }

    actor = script.pieces[step.from].actor
    index = kept.find_where(other => script.pieces[other.from].actor == actor) else {
      kept.push(step)
      continue
    }

    if step.from < kept[index].from {
      kept[index].from = step.from
      return kept.split_off(index)
    }

    kept[index].to = step.to
    kept.truncate(index + 1)
  }

  kept
}

spec fn has_each_actor_once(script: Script, steps: [rules.Step]) -> Bool {
  every j in 0..steps.size {
    every i in 0..j {
      script.pieces.get(steps[i].from)?.actor != script.pieces.get(steps[j].from)?.actor
    }
  }
}
