// Where things are in the picture. The drawing and the pointer both go by this, so they agree.
import math { pi }
import ./rules/game { Game }
import ./rules/point { Point, toward }
import ./rules/tree { ShootId, trunk }

const ring_height = 26.0

// A place, and the way that something there is facing.
pub data Pose { at: Point, angle: F64 }

pub fn Pose.turned(self, by: F64) -> Pose { Pose { at: @at, angle: @angle + by } }
pub fn Pose.ahead(self, by: F64) -> Pose { Pose { ..self, at: @at + toward(@angle, by) } }

pub fn Pose.aside(self, by: F64) -> Pose {
  Pose { ..self, at: @at + toward(@angle + pi / 2.0, by) }
}

// This is -1 for a fork's left branch, and 1 for its right.
pub fn outward(shoot: ShootId) -> F64 {
  if shoot % 2 == 1 { -1.0 } else { 1.0 }
}

// The spot at this height on a shoot, facing its tip. Every branch bows gently outward.
pub fn on_stem(game: Game, shoot: ShootId, height: F64) -> Pose {
  stem = game.stems[shoot]
  part = height / stem.length()
  bow = if shoot == trunk { 0.0 } else { 7.0 * outward(shoot) }
  straight = Pose { at: stem.from.mix(stem.to, part), angle: stem.angle() }
  slope = 4.0 * bow * (1.0 - 2.0 * part) / stem.length()
  straight.aside(4.0 * bow * part * (1.0 - part)).turned(slope)
}

pub fn length(game: Game, shoot: ShootId) -> F64 { F64(game.field.plant.shoots[shoot].length()) }

pub fn tip(game: Game, shoot: ShootId) -> Pose { on_stem(game, shoot, length(game, shoot)) }

// Points along a shoot, from its foot to its tip.
pub fn spine(game: Game, shoot: ShootId) -> List<Point> {
  List.filled_by(9, step => on_stem(game, shoot, length(game, shoot) * F64(step) / 8.0).at)
}

pub fn thickness(game: Game, shoot: ShootId) -> F64 {
  7.0 + F64(game.field.plant.shoots[shoot].age) / 750.0
}

// Aphids sit on alternate sides with their heads to the stem. The pose faces an aphid's tail.
pub fn aphid(game: Game, shoot: ShootId, seat: Int) -> Pose {
  side = if seat % 2 == 0 { outward(shoot) } else { -outward(shoot) }
  on_stem(game, shoot, F64(game.field.seat_height(shoot, seat)))
    .aside(side * (thickness(game, shoot) / 2.0 + 2.0))
    .turned(side * 0.8)
}

pub fn honeydew(game: Game, shoot: ShootId, seat: Int) -> Point {
  aphid(game, shoot, seat).ahead(23.0).at
}

// The ring near the foot of a branch, where it's dabbed.
pub fn ring(game: Game, shoot: ShootId) -> Point {
  on_stem(game, shoot, min(ring_height, length(game, shoot))).at
}

// A new shoot's ring grows with it.
pub fn ring_radius(game: Game, shoot: ShootId) -> F64 {
  9.5 * min(length(game, shoot) / ring_height, 1.0)
}
