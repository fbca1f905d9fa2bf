// What's under the pointer.
import ./places
import ./rules/game { Game }
import ./rules/point { Point }
import ./rules/tree { ShootId, trunk }

// How far from a stem the pointer may be, which leaves room for a finger.
const slack = 40.0
const herd_margin = 15.0
const joint_radius = 18.0

// A joint is the spot round a fork, where one shoot is hard to tell from the others that meet
// there.
pub data Target { shoot: ShootId, is_on_herd: Bool, is_at_joint: Bool }

pub fn at(game: Game, spot: Point) -> Target? {
  // A ring is drawn over the aphids, so a spot inside one is never on a herd.
  shoots = game.field.plant.sprouted()
  ringed = shoots.first_where(it => is_in_ring(game, it, spot))
  shoot = ringed else try shoots.min_by(it => distance(game, it, spot))
  if distance(game, shoot, spot) > slack { return none }

  from_foot = spot.distance_to(game.stems[shoot].from)
  is_under_fork =
    not game.field.plant.is_tip(shoot) and from_foot > places.length(game, shoot) - joint_radius
  Target {
    shoot,
    is_on_herd: ringed is none and distance_to_herd(game, shoot, spot) < herd_margin,
    is_at_joint: from_foot < joint_radius or is_under_fork,
  }
}

fn is_in_ring(game: Game, shoot: ShootId, spot: Point) -> Bool {
  shoot != trunk and spot.distance_to(places.ring(game, shoot)) <= places.ring_radius(game, shoot)
}

// A shoot's aphids count as part of it, even where they lean toward another.
fn distance(game: Game, shoot: ShootId, spot: Point) -> F64 {
  to_stem = spot.distance_to_segment(game.stems[shoot].from, places.tip(game, shoot).at)
  min(to_stem, distance_to_herd(game, shoot, spot))
}

fn distance_to_herd(game: Game, shoot: ShootId, spot: Point) -> F64 {
  var nearest = F64.infinity()
  for seat in 0..game.field.herds[shoot].size() {
    (head, tail) = (places.aphid(game, shoot, seat).at, places.honeydew(game, shoot, seat))
    nearest = min(nearest, spot.distance_to_segment(head, tail))
  }

  nearest
}
