// An overlap is all the speeches that a chain of meeting points ties together. A speech that meets
// nobody is one by itself.
import graph
import ./script { Script }

// Its first and last speeches in the script's order, and how many it has.
pub data Overlap { first: Int, last: Int, size: Int }

// Whether no outside speech is listed inside it.
pub fn Overlap.is_whole(self) -> Bool { @last - @first + 1 == @size }

// Returns each speech's overlap.
pub fn by_speech(script: Script) -> List<Overlap> {
  var ties = graph.UnionFind.new()
  for point in script.points {
    for piece in point.pieces {
      _ = ties.union(script.pieces[point.pieces[0]].speech, script.pieces[piece].speech)
    }
  }

  roots = ties.labels(script.speeches.size)
  var by_root = Map<Int, Overlap>()
  for speech, root in roots {
    edit overlap = by_root.get_or_insert(root, Overlap { first: speech, last: speech, size: 0 })
    overlap.last = speech
    overlap.size += 1
  }

  roots.map(root => by_root.get(root) else panic("each root has an overlap"))
}
