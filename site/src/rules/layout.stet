// Plans the shape that a plant will have once it's fully grown. The ground is at y = 0.
import random { Rng }
import ./point { Point, toward }
import ./tree { ShootId, Tree, fork_count }

pub const seed_count = 999

// There are few enough seeds for a test to check the plant that each one gives.
pub type Seed = Int where 1 <= it <= seed_count

// The trunk begins underground, in the ants' nest.
pub const nest = Point { y: 62.0 }

const first_fork = Point { y: -105.0 }
const crown_center = Point { y: -380.0 }
const crown_half_width = 430.0
const crown_half_height = 340.0
const sketches_per_fork = 90

// Stems that are nearer than the least room would tangle their herds, and beyond ample room a
// sketch gains nothing.
const least_room = 58.0
const ample_room = 78.0

pub data Stem { from: Point, to: Point }
pub data Layout { tree: Tree, stems: List<Stem> }

// A fork that might be added.
type Sketch { stalk: ShootId, left: Stem, right: Stem }

pub fn Stem.length(self) -> F64 { @from.distance_to(@to) }
pub fn Stem.angle(self) -> F64 { (@to - @from).angle() }

// Adds one fork at a time, and each is the roomiest of many random sketches.
pub fn plan(seed: Seed) -> Layout {
  var rng = random.new(seed)
  var stems: List<Stem> = [Stem { from: nest, to: first_fork }]
  var stalks = List<ShootId>(), tips: List<ShootId> = [tree.trunk]
  for fork in 0..fork_count {
    // Every plant begins alike, with a fork on the trunk and one on each of its branches.
    choices = if fork < 3 { tips[..1] } else { tips[..] }
    sketches = List.filled_by(sketches_per_fork, _ => sketch(stems, choices, edit rng))
    best = sketches.max_by(it => it.merit(stems)) else panic("there are no sketches")

    (left, right) = tree.branches(fork)
    stalks.push(best.stalk)
    stems.extend([best.left, best.right])
    tips.retain(tip => tip != best.stalk)
    tips.extend([left, right])
  }

  Layout { tree: Tree { stalks }, stems }
}

fn sketch(stems: [Stem], tips: [ShootId], edit rng: Rng) -> Sketch {
  stalk = tips[rng.below(tips.size)]
  from = stems[stalk].to

  // Branches carry on the way their stalk was going, but turn a little toward the light.
  heading = stems[stalk].angle() * 0.85 + (rng.float() - 0.5) * if stalk == 0 { 0.2 } else { 0.8 }
  spread = 0.52 + rng.float() * 0.14
  Sketch {
    stalk,
    left: Stem { from, to: from + toward(heading - spread, 112.0 + rng.float() * 34.0) },
    right: Stem { from, to: from + toward(heading + spread, 112.0 + rng.float() * 34.0) },
  }
}

fn Sketch.merit(self, stems: [Stem]) -> F64 {
  var room = ample_room
  for shoot, other in stems {
    if shoot != @stalk {
      room = min(room, min(@left.gap_to(other), @right.gap_to(other)))
    }
  }

  crowding = max(least_room - room, 0.0) * 20.0
  room - crowding - @left.awkwardness() - @right.awkwardness()
}

// How near this stem comes to another, leaving aside its foot.
fn Stem.gap_to(self, other: Stem) -> F64 {
  var gap = other.to.distance_to_segment(@from, @to)
  for part in [0.3, 0.65, 1.0] {
    gap = min(gap, @from.mix(@to, part).distance_to_segment(other.from, other.to))
  }

  gap
}

// A stem is awkward if it leaves the crown or points at the ground.
fn Stem.awkwardness(self) -> F64 {
  offset = @to - crown_center
  reach = (offset.x / crown_half_width).hypot(offset.y / crown_half_height)
  max(reach - 1.0, 0.0) * 160.0 + max(@angle().abs() - 1.65, 0.0) * 50.0
}
