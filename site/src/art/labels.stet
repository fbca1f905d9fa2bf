// Decides where the trouble labels stand, so that they hide no ring and no aphid.
import ../advice { Alert }
import ../camera { Camera }
import ../places
import ../rules/game { Game }
import ../rules/herd { largest_herd }
import ../rules/point { Point }
import ../rules/tree { ShootId, trunk }
import ./creatures
import ./effects
import ./room { Area, Wish }
import ./scene { Frame }

pub const height = 22.0
const most_labels = 3

// A label's outline reaches this many pixels beyond it, and a ring's this far on the plant.
const outline = 1.0

// A label within this many pixels of one of its herd's aphids stands beside the herd.
const beside = 10.0

// These are radii on the plant: round an aphid's middle, round it with wings, round its drop, and
// round a stem with a carrier on it.
const aphid_radius = 14.5
const flier_radius = 24.0
const drop_radius = 9.0
const lane_radius = 22.0

// Its middle is a spot by the plant, and its width is in pixels. If it isn't beside its herd, it
// has a line from its edge to the herd.
pub data Label { alert: Alert, at: Point, width: F64, line: (Point, Point)? }

// The labels for the three worst troubles, given those of the last frame.
pub fn place(game: Game, frame: Frame, last: [Label], width_of: fn(Str) -> F64) -> List<Label> {
  (lens, worst) = (frame.lens, frame.alerts[..min(frame.alerts.size, most_labels)])
  if worst.is_empty() { return [] }
  widths = worst.map(alert => width_of(alert.trouble.label))
  wishes = List.filled_by(worst.size, i => {
    size = Point { x: widths[i] + 2.0 * outline, y: height + 2.0 * outline }
    before = last.first_where(it => it.alert.shoot == worst[i].shoot)
    Wish {
      size,
      herd: lens.to_pixel(middle_of_herd(game, worst[i].shoot)),
      last: before.map(it => Area.around(lens.to_pixel(it.at), size)),
    }
  })

  bounds = Area { left: 0.0, top: camera.gauges_height, right: lens.size.x, bottom: lens.size.y }
  var placed = List<Label>()
  for i, found in room.arrange(wishes, bounds, in_sight(game, frame), soon_taken(game, frame)) {
    area = found else continue
    line = line_to_herd(game, lens, worst[i].shoot, area)
    placed.push(Label { alert: worst[i], at: lens.to_world(area.middle()), width: widths[i], line })
  }

  placed
}

fn middle_of_herd(game: Game, shoot: ShootId) -> Point {
  seat = game.field.herds[shoot].size() / 2
  places.on_stem(game, shoot, F64(game.field.seat_height(shoot, seat))).at
}

fn line_to_herd(game: Game, lens: Camera, shoot: ShootId, area: Area) -> (Point, Point)? {
  aphids = seats(game, lens, shoot, game.field.herds[shoot].size())
  if aphids.any(it => not it.is_apart_from(area.grown(beside))) { return none }

  // A label's ends are round, so this starts a little way in.
  spot = middle_of_herd(game, shoot)
  (lens.to_world(area.grown(-5.0).nearest_to(lens.to_pixel(spot))), spot)
}

// Every ring and every aphid, whether it's in a herd, in an ant's jaws or in the air.
fn in_sight(game: Game, frame: Frame) -> List<Area> {
  lens = frame.lens
  var areas = List<Area>()
  for shoot in game.field.plant.sprouted() {
    areas.extend(seats(game, lens, shoot, game.field.herds[shoot].size()))
    if shoot == trunk { continue }
    areas.push(round(lens, places.ring(game, shoot), places.ring_radius(game, shoot) + outline))
  }

  carried = creatures.carried_aphids(game, frame.between)
  fliers = frame.recent.filter_map(it => it.flier(F64(game.tick) + frame.between))
  areas
    + carried.map(at => round(lens, at, aphid_radius))
    + fliers.map(at => round(lens, at, flier_radius))
}

// Where aphids are likely to be soon, so that a label there would have to move again: the rest of
// each herd's seats, the stems that carriers are on or bound for, and the way that a flier is
// going.
fn soon_taken(game: Game, frame: Frame) -> List<Area> {
  lens = frame.lens
  var areas = List<Area>()
  for shoot in game.field.plant.sprouted() {
    if game.field.herds[shoot].size() > 0 { areas.extend(seats(game, lens, shoot, largest_herd)) }
    has_carrier = game.colony.ants.any(it => it.load == :aphid and it.shoot == shoot)
    if has_carrier or game.field.scents[shoot].carrying > 0 {
      areas.extend(places.spine(game, shoot).map(at => round(lens, at, lane_radius)))
    }
  }

  for ticks in 0..effects.lifetime by 5 {
    fliers = frame.recent.filter_map(it => it.flier(F64(game.tick + ticks)))
    areas.extend(fliers.map(at => round(lens, at, flier_radius)))
  }

  areas
}

// The first so many seats on a shoot, each with room for an aphid and its drop.
fn seats(game: Game, lens: Camera, shoot: ShootId, count: Int) -> List<Area> {
  var areas = List<Area>()
  for seat in 0..count {
    areas.push(round(lens, places.aphid(game, shoot, seat).ahead(9.0).at, aphid_radius))
    areas.push(round(lens, places.honeydew(game, shoot, seat), drop_radius))
  }

  areas
}

// The square of pixels round a circle on the plant.
fn round(lens: Camera, at: Point, radius: F64) -> Area {
  Area.around(lens.to_pixel(at), Point {}).grown(radius * lens.scale)
}
