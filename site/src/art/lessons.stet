// What the first screen teaches: to dab the branch that the ants neglect, and to carry the old herd
// to a fresh tip.
import ../places
import ../rules/game { Game, old_herd }
import ../rules/point { Point }
import ../rules/tree { ShootId }

// A lesson usually stands this many pixels across and down from what it teaches.
pub table Lesson | words: Str        | across: F64 | down: F64 {
  dab            | "Click to dab"    | 72.0        | 22.0
  lift           | "Drag from here…" | -70.0       | 48.0
  settle         | "…to a fresh tip" | -86.0       | -10.0
}

// The trail that's taught runs from the old herd to the right tip above it.
pub fn taught_trail(game: Game) -> (ShootId, ShootId) {
  fork = game.field.plant.fork_on(old_herd) else panic("there's no fork above the old herd")
  (old_herd, tree.branches(fork).1)
}

// Where a lesson's line ends: at the edge of a ring, beside an aphid, or on a tip.
pub fn Lesson.taught_spot(self, game: Game) -> Point {
  match self {
    :dab => places.ring(game, tree.sibling(old_herd)) + Point { x: 11.0 }
    :lift => places.aphid(game, old_herd, 0).ahead(10.0).aside(-8.0).at
    :settle => places.tip(game, taught_trail(game).1).at
  }
}
