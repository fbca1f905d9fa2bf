// Decides where the trouble labels stand.
import ../advice { Alert }
import ../places
import ../rules/game { Game }
import ../rules/point { Point }
import ./scene { Frame }

const widest_label = 108.0

// Its middle is a spot by the plant, and its width is in pixels.
pub data Label { alert: Alert, at: Point, width: F64 }

// Names the three worst troubles, each above its herd. A label that would cover another is left
// out.
pub fn place(game: Game, frame: Frame, last: [Label], width_of: fn(Str) -> F64) -> List<Label> {
  lens = frame.lens
  var taken = List<Point>(), placed = List<Label>()
  for alert in frame.alerts {
    herd = places.on_stem(game, alert.shoot, places.length(game, alert.shoot) * 0.7).at
    above = lens.to_pixel(herd - Point { y: 36.0 })
    pixel = Point {
      x: above.x.clamp(widest_label / 2.0, lens.size.x - widest_label / 2.0),
      y: above.y - 11.0,
    }

    is_covering =
      taken.any(it => (it.x - pixel.x).abs() < widest_label and (it.y - pixel.y).abs() < 24.0)
    if is_covering or taken.size == 3 { continue }

    taken.push(pixel)
    placed.push(Label { alert, at: lens.to_world(pixel), width: width_of(alert.trouble.label) })
  }

  placed
}
