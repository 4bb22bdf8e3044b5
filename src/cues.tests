import ./editable

// Shows one actor's entrances, each as its cue and its first piece.
fn cues_of(actor: Str, text: Str) -> List<Text> {
  script = editable.parse(text)
  all = entrances(script).flat_map(each => each)
  all.filter(each => script.actors[script.pieces[each.piece].actor] == actor).map(entrance => {
    cue: Text = match entrance.cue {
      :beginning => "beginning"
      :after(heard) => "after {heard.words(script, 2)}"
      :over(heard) => "over {heard.words(script, 2)}"
    }

    others = entrance.together_with.map(other => " +{script.actors[other]}").join("")
    "{cue}{others} > {script.pieces[entrance.piece].as_printed()}"
  })
}

test "a plain speech is cued by the end of the one before" {
  expect cues_of("A", "A: a\nB: uno dos tres\nA: b\nA: c")
    == ["beginning > a", "after … dos tres > b", "after b > c"]
}

test "an interruption is cued by the words before the bracket, even half a word" {
  expect cues_of("B", "A: uno dos [p|tres\nB: [p|x") == ["over uno dos > [x"]
  expect cues_of("B", "A: tu cul[p|pa\nB: [p|x") == ["over tu cul- > [x"]
  expect cues_of("C", "A: in[p|cre[q|íble\nB: [p|x\nC: [q|y") == ["over incre- > [y"]
  expect cues_of("C", "A: tu cul[p|[q|pa\nB: [p|x\nC: [q|y") == ["over tu cul- > [y"]
}

test "the cue comes from whoever finishes last, and not whoever is listed last" {
  expect cues_of("C", "A: a [p|b|q] el fi[r|nal\nB: [p|ajá|q] [r|y\nC: x")
    == ["after … el final > x"]
}

test "an actor's own words are the cue once she has said a whole one since the others ended" {
  expect cues_of("A", "A: a [p|muy largo\nB: [p|no\nA: x")[1] == "after … muy largo > x"
  expect cues_of("A", "A: a [p|muy largo\nB: [p|nada\nA: x")[1] == "after … muy largo > x"
  expect cues_of("A", "A: a [p|muy largo\nB: [p|nunca\nA: x")[1] == "after nunca > x"
  expect cues_of("A", "A: a [p|muy largo\nB: [p|no\nC: [p|nunca\nA: x")[1] == "after nunca > x"
}

test "the end of a word isn't a whole one, though a bracket comes before it" {
  expect cues_of("A", "A: incre[p|íble\nB: no|p]\nA: x")[1] == "after no > x"
  expect cues_of("A", "A: in[p|cre|]íble\nB: no|p]\nA: x")[1] == "after no > x"
}

test "each interruption in one speech has a cue, and whoever is interrupted needs none" {
  text = "A: uno [p|dos|q] tres [r|cuatro\nB: [p|ajá|q] [r|sí"
  expect cues_of("B", text) == ["over uno > [ajá", "over … dos tres > [sí"]
  expect cues_of("A", text) == ["beginning > uno"]
}

test "actors who begin together are told so" {
  expect cues_of("C", "A: ya\nB: [p|x\nC: [p|y") == ["after ya +B > [y"]
  expect cues_of("C", "A: ya [p|no\nB: [p|x\nC: [p|y") == ["over ya +B > [y"]
}

test "an actor whose first word is interrupted doesn't begin with the interrupter" {
  expect cues_of("A", "A: cul[p|pa\nB: [p|x") == ["beginning > cul[pa"]
}

test "words that lead up to a bracket have a cue, and so does the bracket" {
  expect cues_of("B", "A: uno dos tres [p|x\nB: pues [p|y")
    == ["over uno dos > pues", "over … dos tres > [y"]
}

test "an actor who has to wait comes in again" {
  expect cues_of("B", "A: a [p|uno dos tres|q]\nB: [p|no|q] luego")
    == ["over a > [no", "after … dos tres > luego"]
  expect cues_of("A", "A: a [p|b\nC: c\nB: [p|d") == ["beginning > a", "after c +B > [b"]
}

test "a cue says after just when its speaker has finished" {
  expect cues_of("B", "A: uno dos|p]\nB: [p|x") == ["after uno dos > [x"]
  expect cues_of("B", "A: a [p|uno dos tres|q] más\nB: [p|no|q] luego")
    == ["over a > [no", "over … dos tres > luego"]
  expect cues_of("B", "A: larguísimo|p]\nB: eh [p|x")
    == ["over larguísimo > eh", "after larguísimo > [x"]
}

test "brackets side by side hide no entrance" {
  expect cues_of("A", "A: [p|[q|x\nB: uno [p|dos tres [q|y")
    == ["over uno > [", "over … dos tres > [x"]
  expect cues_of("A", "A: [o|no|p]|q] luego\nB: [o|uno dos tres|p]\nC: [o|x|q]")
    == ["beginning +B +C > [no", "after … dos tres > luego"]
  expect cues_of("A", "A: [o||p] luego\nB: [o|uno dos|p]")
    == ["beginning +B > [", "after uno dos > luego"]
}

test "an actor who has begun another word is no longer taken to have stopped" {
  expect cues_of("A", "A: [o|uno [p|x\nB: [o|sí|] cul[p|pa")
    == ["beginning +B > [uno", "over sí cul- > [x"]
}

test "actors who had both stopped each have a cue to come in again" {
  expect cues_of("A", "A: [o|uno|] [p|x\nB: [o|sí|] [p|y")
    == ["beginning +B > [uno", "over sí > [x"]
}

test "a closing bracket inside a word doesn't stop its speaker" {
  expect cues_of("A", "A: [o|uno [p|x\nB: [o|ca|][p|sa") == ["beginning +B > [uno", "over ca- > [x"]
}

test "a speaker who stops to wait for someone else has finished for now" {
  expect cues_of("B", "A: a|p] [q|b\nB: [p|x\nC: c\nD: [q|y") == ["after a > [x"]
  expect cues_of("B", "A: a[p|[q|b\nB: [p|x\nC: c\nD: [q|y") == ["after a- > [x"]
}

test "the cue after an overlap is its last word, though the closing brackets line up" {
  expect cues_of("C", "A: [p|uno dos tres|q]\nB: [p|no|q]\nC: x") == ["after … dos tres > x"]
}

test "the cue at a bracket is from whoever spoke last, even if they have no bracket there" {
  expect cues_of("C", "A: eh [a|uno dos tres|b]\nB: [a|no|b] [c|luego\nC: [c|ya")
    .all(cue => cue.starts_with("after … dos tres"))
}

test "an actor who has to wait has a cue, whatever kind of bracket holds them up" {
  expect cues_of("B", "A: eh [p|x|q] uno dos tres [r|ya\nB: [p|ajá|q] a[r|diós")
    == ["over eh > [ajá", "over … dos tres > a[diós"]
  expect cues_of("B", "A: eh [p|uno dos tres|q]\nB: [p|Nun|q]ca, claro")
    == ["over eh > [Nun", "after … dos tres > ]ca,"]
  expect cues_of("A", "A: [o|uno [p|x\nB: [o|sí claro que sí|] [p|y")
    == ["beginning +B > [uno", "over … que sí > [x"]
  expect cues_of("A", "A: [o|uno|p] luego\nB: [o|x|q]|p]\nC: [o|uno dos tres|q]")
    == ["beginning +B +C > [uno", "after … dos tres > luego"]
}

test "an actor who has to wait comes in with a word and its punctuation" {
  expect cues_of("B", "A: eh [p|x|q] uno dos tres [r|ya\nB: [p|ajá|q] ¿[r|Cómo?")
    == ["over eh > [ajá", "over … dos tres > [¿Cómo?"]
  expect cues_of("B", "A: eh [p|uno dos tres|q]\nB: [p|No|q], claro")
    == ["over eh > [No,", "after … dos tres > claro"]
}

test "an actor who's interrupted again has no cue, though the first overlap had no closing bracket" {
  expect cues_of("A", "A: uno [p|dos tres cuatro [q|cinco\nB: [p|ajá [q|sí") == ["beginning > uno"]
}

test "an actor who has only a closing bracket left doesn't come in again" {
  expect cues_of("A", "A: [p|uno|q]\nB: [p|x\nC: calma\nB: [q|y") == ["beginning +B > [uno"]
}

test "actors who come in together are told so, though one has spoken before" {
  text = "A: uno [p|dos|q] tres [r|cuatro\nB: [p|ajá|q] [r|sí\nC: [r|ya"
  expect cues_of("B", text) == ["over uno > [ajá", "over … dos tres +C > [sí"]
  expect cues_of("C", text) == ["over … dos tres +B > [ya"]
}

test "nobody comes in with an actor who has nothing more to say" {
  expect cues_of("B", "A: [p|uno|q]\nB: [p|x\nC: calma\nB: [q|y")
    == ["beginning +A > [x", "after calma > [y"]
}
