// What's drawn over the plant to show what the player is pointing at, and what needs them.
import browser
import math { tau }
import ../advice
import ../places { Pose }
import ../rules/game { Game }
import ../rules/ladybug { full_nerve }
import ../rules/point { Point }
import ../rules/scent
import ../rules/tree { ShootId }
import ./brush { Pen, line, outline, posed }
import ./labels { Label, Placement }
import ./trails

const red = "#cf2a22"
const font = "600 13px system-ui, sans-serif"

pub fn halo(pen: Pen, game: Game, shoot: ShootId, color: Str) {
  line(pen, places.spine(game, shoot), places.thickness(game, shoot) + 26.0, color)
}

// The carrying trail that would be laid if the player let go now.
pub fn route(pen: Pen, game: Game, from: ShootId, to: ShootId, time: F64) {
  if from == to { return }
  for way in scent.route(game.field.plant.tree, from, to) { trails.arrows(pen, game, way, time) }
}

pub fn draw_labels(pen: Pen, shown: Placement) {
  for it in shown.labels {
    draw_label(pen, labels.words(it.subject), shown.spot_of(it), color_of(it), shown.lens.scale)
  }
}

// These are drawn before the rings and the aphids, so that a line hides none of them either.
pub fn lines(pen: Pen, shown: Placement) {
  zoom = shown.lens.scale
  for it in shown.labels {
    (from, to) = it.line else continue
    line(pen, [from, to], 4.0 / zoom, "#ffffffc0")
    outline(pen, 2.0 / zoom, color_of(it))
  }
}

fn color_of(named: Label) -> Str {
  match named.subject {
    :lesson(:dab) | :odds(_, _) => trails.violet
    :lesson(_) => trails.blue
    :trouble(alert) => if advice.is_ladybug(alert.trouble) { red } else { "#6b4a2bdd" }
  }
}

// A circle marks each ladybug's perch, and shrinks to an arc as the ants wear its nerve down.
pub fn raids(pen: Pen, game: Game, time: F64) {
  for bug in game.field.ladybugs {
    at = places.on_stem(game, bug.shoot, F64(bug.height)).at
    radius = if bug.has_landed() { 24.0 } else { 24.0 + 4.0 * (time * 7.0).sin() }
    pen.begin_path()
    pen.arc(at.x, at.y, radius, 0, tau * F64(max(bug.nerve, 0)) / F64(full_nerve))
    outline(pen, 5.5, "#ffffffc0")
    outline(pen, 3.0, red)
  }
}

pub fn label_width(pen: Pen, words: Str) -> F64 {
  pen.font = font
  pen.measure_text(words).width + 16.0
}

// A label is the same size on the screen, however far the camera has zoomed.
fn draw_label(pen: Pen, words: Str, at: Point, color: Str, zoom: F64) {
  posed(pen, Pose { at, angle: 0.0 }, 1.0 / zoom, () => {
    pen.font = font
    width = label_width(pen, words)
    pen.begin_path()
    pen.round_rect(-width / 2.0, -labels.height / 2.0, width, labels.height, labels.height / 2.0)
    pen.fill_style = color
    pen.fill()
    outline(pen, 1.5, "#ffffff")
    pen.text_align = :center
    pen.fill_style = "#ffffff"
    pen.fill_text(words, 0, 4.5)
  })
}
