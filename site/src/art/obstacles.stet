// What a label has to keep off, as areas of pixels.
import ../camera { Camera }
import ../instant { Instant }
import ../places
import ../rules/game { Game }
import ../rules/herd { largest_herd }
import ../rules/point { Point }
import ../rules/tree { ShootId, trunk }
import ./creatures
import ./effects
import ./room { Area }
import ./scene { Frame }

// A ring's outline reaches this far beyond it, on the plant.
const ring_outline = 1.0

// These are radii on the plant: round an aphid's middle, round it with wings, round its drop, and
// round a stem with a carrier on it.
const aphid_radius = 14.5
const flier_radius = 24.0
const drop_radius = 9.0
const lane_radius = 22.0

// Every ring and every aphid, whether it's in a herd, in an ant's jaws or in the air.
pub fn in_sight(game: Game, frame: Frame) -> List<Area> {
  lens = frame.lens
  var areas = List<Area>()
  for shoot in game.field.plant.sprouted() {
    areas.extend(seats(game, lens, shoot, game.field.herds[shoot].size()))
    if shoot == trunk { continue }
    areas.push(
      bounding_square(
        lens,
        places.ring(game, shoot),
        places.ring_radius(game, shoot) + ring_outline,
      )
    )
  }

  carried = creatures.carried_aphids(game, frame.now)
  fliers = frame.recent.filter_map(it => it.flier(frame.now))
  areas
    + carried.map(at => bounding_square(lens, at, aphid_radius))
    + fliers.map(at => bounding_square(lens, at, flier_radius))
}

// Where aphids are likely to be soon, so that a label there would have to move again: the rest of
// each herd's seats, the stems that carriers are on or bound for, and the way that a flier is
// going.
pub fn soon_taken(game: Game, frame: Frame) -> List<Area> {
  lens = frame.lens
  var areas = List<Area>()
  for shoot in game.field.plant.sprouted() {
    if game.field.herds[shoot].size() > 0 { areas.extend(seats(game, lens, shoot, largest_herd)) }
    has_carrier = game.colony.ants.any(it => it.load == :aphid and it.shoot == shoot)
    if has_carrier or game.field.scents[shoot].carrying > 0 {
      areas.extend(places.spine(game, shoot).map(at => bounding_square(lens, at, lane_radius)))
    }
  }

  for ticks in 0..effects.lifetime by 5 {
    fliers = frame.recent.filter_map(it => it.flier(Instant { tick: frame.now.tick + ticks }))
    areas.extend(fliers.map(at => bounding_square(lens, at, flier_radius)))
  }

  areas
}

// The first so many seats on a shoot, each with room for an aphid and its drop.
pub fn seats(game: Game, lens: Camera, shoot: ShootId, count: Int) -> List<Area> {
  var areas = List<Area>()
  for seat in 0..count {
    areas.push(bounding_square(lens, places.aphid(game, shoot, seat).ahead(9.0).at, aphid_radius))
    areas.push(bounding_square(lens, places.honeydew(game, shoot, seat), drop_radius))
  }

  areas
}

// The square of pixels round a circle on the plant.
pub fn bounding_square(lens: Camera, at: Point, radius: F64) -> Area {
  Area.around(lens.to_pixel(at), Point {}).grown(radius * lens.scale)
}
