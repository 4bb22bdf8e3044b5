// Prints the table of each actor's loops and words, by which the studio pays.
import ./order
import ./script { Script, has_more_than_punctuation }

pub fn write(script: Script) -> Text {
  order.refuse_if_impossible(script)

  words = words_by_actor(script)
  var text = "actor\tloops\twords\tin\n"
  for actor, own_loops in loops_by_actor(script) {
    names = own_loops.map(index => script.loops[index].name).join(", ")
    text.add("{script.actors[actor]}\t{own_loops.size}\t{words[actor]}\t{names}\n")
  }

  text
}

pub fn loops_by_actor(script: Script) -> List<List<Int>> {
  require every i in 1..script.speeches.size {
    script.speeches[i - 1].loop_index <= script.speeches[i].loop_index
  }

  claim result.size == script.actors.size

  // An actor has just the loops in which she has a speech.
  claim every speech in script.speeches { result.get(speech.actor)?.has(speech.loop_index) == true }
  claim every actor, own in result {
    every index in own {
      script.speeches.any(speech => speech.actor == actor and speech.loop_index == index)
    }
  }

  // They're in the script's order, and none is paid for twice.
  claim every own in result {
    every j in 0..own.size {
      every i in 0..j { own[i] < own[j] }
    }
  }

  var all = List.filled(script.actors.size, List<Int>())
  for done, speech in script.speeches {
    invariant every own in all {
      every index in own { done > 0 and index <= script.speeches[done - 1].loop_index }
    }

    if all[speech.actor].last() != speech.loop_index { all[speech.actor].push(speech.loop_index) }
  }

  all
}

fn words_by_actor(script: Script) -> List<Int> {
  var counts = List.filled(script.actors.size, 0)
  for piece in script.pieces {
    // No bracket parts a word's opening marks from its letters, so its first piece is enough to go
    // by.
    is_spoken = has_more_than_punctuation(piece.lead) or has_more_than_punctuation(piece.text)
    if is_spoken and not piece.is_tied { counts[piece.actor] += 1 }
  }

  counts
}
