// Fits the plant to the canvas, and so draws back as the plant grows.
import ./rules/game { Game }
import ./rules/point { Point }

const side_margin = 48.0
const top_margin = 72.0
const soil_depth = 128.0

// The gauges cover this many pixels at the top, and no stem may hide under them.
pub const gauges_height = 62.0

// The camera makes room for a new shoot in this many ticks, and keeps a little ahead of its tip.
const ticks_to_widen = 250.0

// The origin is the pixel where the trunk meets the ground, and the size is the canvas's.
pub data Camera { origin: Point, scale: F64, size: Point }

// `between` is how far the clock has gone toward the next tick, from 0 to 1.
pub fn Camera.new(game: Game, size: Point, between: F64 = 0.0) -> Camera {
  var left = -230.0, right = 230.0, top = -400.0
  for shoot in game.field.plant.sprouted() {
    part = min((F64(game.field.plant.shoots[shoot].age) + between) / ticks_to_widen, 1.0)
    end = game.stems[shoot].from.mix(game.stems[shoot].to, part * (2.0 - part))
    (left, right, top) = (min(left, end.x), max(right, end.x), min(top, end.y))
  }

  width = right - left + 2.0 * side_margin
  height = soil_depth - top
  scale =
    min(size.x / width, min(size.y / (height + top_margin), (size.y - gauges_height) / height))
  origin = Point { x: (size.x - (left + right) * scale) / 2.0, y: size.y - soil_depth * scale }
  Camera { origin, scale, size }
}

pub fn Camera.to_pixel(self, spot: Point) -> Point { @origin + spot * @scale }
pub fn Camera.to_world(self, pixel: Point) -> Point { (pixel - @origin) / @scale }
