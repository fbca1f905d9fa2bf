// The scents: a violet haze for milking, blue arrows for carrying, orange spikes for alarm, and the
// odds at each fork.
import browser
import math { pi, tau }
import ../places
import ../rules/game { Game }
import ../rules/point { Point }
import ../rules/scent { Strength, Way, alarm_time, odds, strongest }
import ../rules/tree { ShootId, trunk }
import ./brush { Pen, disc, line, outline, scatter }

pub const violet = "#8b3fd9"
pub const blue = "#1273d4"
const orange = "#ff7a00"

// Faint scent still sways the ants, so it's drawn stronger than its plain share would be.
fn visibility(strength: Strength) -> F64 { (F64(strength) / F64(strongest)).sqrt() }

pub fn haze(pen: Pen, game: Game, time: F64) {
  for shoot, there in game.field.scents {
    if there.milking == 0 { continue }
    level = visibility(there.milking)
    points = places.spine(game, shoot)
    pen.global_alpha = 0.17 * level
    for spread in [34.0, 22.0, 12.0] {
      line(pen, points, places.thickness(game, shoot) + 4.0 + spread * level, violet)
    }

    wisps(pen, game, shoot, level, time)
  }

  pen.global_alpha = 1
}

// Specks that drift off a trail as it evaporates.
fn wisps(pen: Pen, game: Game, shoot: ShootId, level: F64, time: F64) {
  for wisp in 0..10 {
    age = (time * 0.45 + scatter(shoot * 10 + wisp)).floor_mod(1.0)
    side = if wisp % 2 == 0 { -1.0 } else { 1.0 }
    start = places.on_stem(game, shoot, places.length(game, shoot) * (F64(wisp) + 0.5) / 10.0)
    pen.global_alpha = 0.8 * level * (1.0 - age)
    disc(pen, start.aside(side * (6.0 + 24.0 * age)).at - Point { y: 10.0 * age }, 1.8, violet)
  }
}

// Spikes bristle from both sides of a shoot, and shrink and pale as its alarm runs out.
pub fn alarms(pen: Pen, game: Game) {
  for shoot, there in game.field.scents {
    if there.alarm == 0 { continue }
    level = F64(there.alarm) / F64(alarm_time)
    pen.begin_path()
    for side in [-1.0, 1.0] {
      for step in 0..=14 {
        part = 0.5 + side * (F64(step) / 14.0 - 0.5)
        reach = if step % 2 == 0 { 3.0 + 10.0 * level } else { 18.0 + 22.0 * level }
        edge = places.on_stem(game, shoot, places.length(game, shoot) * part)
          .aside(side * (places.thickness(game, shoot) / 2.0 + reach))
        pen.line_to(edge.at.x, edge.at.y)
      }
    }

    pen.global_alpha = 0.35 + 0.55 * level
    pen.fill_style = orange
    pen.fill()
  }

  pen.global_alpha = 1
}

pub fn carrying(pen: Pen, game: Game, time: F64) {
  for shoot, there in game.field.scents {
    if there.carrying == 0 { continue }
    pen.global_alpha = (F64(there.carrying) / F64(strongest)).powi(2)
    arrows(pen, game, Way { shoot, heading: there.heading }, time)
  }

  pen.global_alpha = 1
}

// A row of arrowheads that creeps along a shoot.
pub fn arrows(pen: Pen, game: Game, way: Way, time: F64) {
  forward = if way.heading == :up { 1.0 } else { -1.0 }
  var height = (time * 22.0 * forward).floor_mod(20.0)
  pen.begin_path()
  while height < places.length(game, way.shoot) {
    head = places.on_stem(game, way.shoot, height)
    for side in [-5.0, 5.0] {
      barb = head.ahead(-5.5 * forward).aside(side).at
      pen.move_to(barb.x, barb.y)
      pen.line_to(head.at.x, head.at.y)
    }

    height += 20.0
  }

  outline(pen, 4.6, "#ffffff")
  outline(pen, 2.6, blue)
}

// Each branch has a ring, which is filled by the share of climbing ants that will take it.
pub fn rings(pen: Pen, game: Game) {
  for shoot in game.field.plant.sprouted() {
    if shoot == trunk { continue }
    at = places.ring(game, shoot)
    radius = places.ring_radius(game, shoot)
    disc(pen, at, radius, "#ffffff")
    outline(pen, 1.5, violet)

    turn = tau * F64(game.field.share(shoot)) / F64(odds)
    pen.begin_path()
    pen.move_to(at.x, at.y)
    pen.arc(at.x, at.y, radius * 0.8, -pi / 2.0, turn - pi / 2.0)
    scents = game.field.scents
    is_scented = scents[shoot].milking + scents[tree.sibling(shoot)].milking > 0
    pen.fill_style = if is_scented { violet } else { "#d5bdf0" }
    pen.fill()
  }
}
