// The plant. A stem's color tells its age, and its leaves tell how well it's fed.
import browser
import math { pi, tau }
import ../places { Pose }
import ../rules/game { Game }
import ../rules/plant { Shoot, Stage, full_vigor }
import ../rules/point { Point }
import ../rules/tree { ShootId, trunk }
import ./brush { Pen, disc, line, outline, oval, posed, scatter }
import ./color { Color, along, hex }

const leaf_greens = [hex(0xb2e363), hex(0x79bd58), hex(0x4f9a55)]
const fall_colors = [hex(0xe9b23c), hex(0xde7a35), hex(0xbf4d34)]
const withered = hex(0xa8906a)

// A stem's color, and that of its edge.
table bark(stage: Stage) -> (Str, Str) {
  :fresh  => ("#a5e04a", "#5c9e2c")
  :firm   => ("#559c47", "#2f6a35")
  :woody  => ("#a67c4c", "#6b4a2b")
  :wilted => ("#c4b59b", "#857560")
}

pub fn stems(pen: Pen, game: Game) {
  // Young shoots go under the old ones that they grow from, and all the edges go under both.
  shoots = game.field.plant.sprouted()
    .reversed()
    .map(
      shoot => (
        places.spine(game, shoot),
        places.thickness(game, shoot),
        bark(game.field.plant.shoots[shoot].stage()),
      )
    )
  for (points, width, (_, edge)) in shoots { line(pen, points, width + 3.0, edge) }
  for (points, width, (fill, _)) in shoots { line(pen, points, width, fill) }
}

pub fn leaves(pen: Pen, game: Game, year: F64, time: F64) {
  for id in game.field.plant.sprouted() {
    shoot = game.field.plant.shoots[id]
    for place, (pose, size) in leaf_places(game, id) {
      whim = scatter(id * 5 + place)
      sway = 0.07 * (time * 1.4 + whim * tau).sin()
      shade = along(leaf_greens, F64(shoot.age) / 4500.0 + whim * 0.15)
        .mix(along(fall_colors, whim), (year - 0.8 - whim * 0.12) * 9.0)
        .mix(withered, droop(shoot))
      posed(pen, hung(pose.turned(sway), droop(shoot)), size * (0.85 + 0.3 * whim), () => {
        leaf(pen, 17.0 - 9.0 * droop(shoot), shade)
      })
    }

    if game.field.plant.is_tip(id) and shoot.stage() is :firm | :woody {
      posed(pen, places.tip(game, id).ahead(14.0), 1.0, () => blossom(pen))
    }
  }
}

// The pose and the size of each of a shoot's leaves. The last two unfurl from its tip.
fn leaf_places(game: Game, id: ShootId) -> List<(Pose, F64)> {
  age = F64(game.field.plant.shoots[id].age)
  (side, tip) = (places.outward(id), places.tip(game, id))
  low = places.on_stem(game, id, places.length(game, id) * if id == trunk { 0.6 } else { 0.28 })
  spread = min(0.3 + age / 3000.0, 1.25)
  tip_size = min(0.25 + age / 700.0, 0.62) + min(age / 9000.0, 0.4)
  [
    (low.turned(side * 1.15), min(age / 900.0, 1.0)),
    (tip.turned(-spread), tip_size),
    (tip.turned(spread), tip_size),
  ]
}

// This is 0 for a shoot in full health, and 1 by the time that it has wilted.
fn droop(shoot: Shoot) -> F64 { min(1.45 * (1.0 - F64(shoot.vigor) / F64(full_vigor)), 1.0) }

// Turns a leaf toward the ground, on whichever side it's leaning to.
fn hung(pose: Pose, part: F64) -> Pose {
  pose.turned(((pi - 0.3).copysign(pose.angle) - pose.angle) * part)
}

fn leaf(pen: Pen, width: F64, shade: Color) {
  pen.begin_path()
  pen.move_to(0, -8)
  pen.bezier_curve_to(width * 1.3, -16, width, -44, 0, -64)
  pen.bezier_curve_to(-width, -44, -width * 1.3, -16, 0, -8)
  pen.fill_style = shade.css()
  pen.fill()

  pen.begin_path()
  pen.move_to(0, 0)
  pen.line_to(0, -55)
  for y in [-16.0, -26.0, -36.0] {
    pen.move_to(-width * 0.45, y - 9.0)
    pen.line_to(0, y)
    pen.line_to(width * 0.45, y - 9.0)
  }

  outline(pen, 1.2, shade.mix(hex(0x1d3b1e), 0.25).css())
}

fn blossom(pen: Pen) {
  for _ in 0..6 {
    pen.rotate(tau / 6.0)
    oval(pen, 0.0, -10.0, 5.5, 9.0, "#fffdf6")
    outline(pen, 0.8, "#d9cfc0")
  }

  disc(pen, Point {}, 4.5, "#c9733f")
}
