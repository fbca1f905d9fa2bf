// What's drawn over the plant to show what the player is pointing at.
import browser
import ../places { Pose }
import ../rules/game { Game }
import ../rules/point { Point }
import ../rules/scent
import ../rules/tree { ShootId, trunk }
import ./brush { Pen, line, outline, posed }
import ./trails

pub fn halo(pen: Pen, game: Game, shoot: ShootId, color: Str) {
  line(pen, places.spine(game, shoot), places.thickness(game, shoot) + 26.0, color)
}

// The carrying trail that would be laid if the player let go now.
pub fn route(pen: Pen, game: Game, from: ShootId, to: ShootId, time: F64) {
  if from == to { return }
  for way in scent.route(game.field.plant.tree, from, to) { trails.arrows(pen, game, way, time) }
}

// Spells out the odds of both branches at this one's fork.
pub fn odds(pen: Pen, game: Game, shoot: ShootId, zoom: F64) {
  if shoot == trunk { return }
  for branch in [shoot, tree.sibling(shoot)] {
    beside = places.on_stem(game, branch, 22.0).aside(places.outward(branch) * (14.0 + 26.0 / zoom))
    label(pen, "{game.field.percent_share(branch)}%", beside.at, trails.violet, zoom)
  }
}

// A label is the same size on the screen, however far the camera has zoomed.
pub fn label(pen: Pen, words: Str, at: Point, color: Str, zoom: F64) {
  posed(pen, Pose { at, angle: 0.0 }, 1.0 / zoom, () => {
    pen.font = "600 13px system-ui, sans-serif"
    width = pen.measure_text(words).width + 16.0
    pen.begin_path()
    pen.round_rect(-width / 2.0, -11, width, 22, 11)
    pen.fill_style = color
    pen.fill()
    outline(pen, 1.5, "#ffffff")
    pen.text_align = :center
    pen.fill_style = "#ffffff"
    pen.fill_text(words, 0, 4.5)
  })
}
