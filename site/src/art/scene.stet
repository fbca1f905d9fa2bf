// Draws one whole frame, from the back to the front.
import browser
import ../advice { Alert }
import ../camera { Camera }
import ../instant { Instant }
import ../rules/calendar { season }
import ../rules/game { Game }
import ../rules/tree { ShootId }
import ./brush { Pen }
import ./creatures
import ./effects { Effect }
import ./foliage
import ./labels { Placement }
import ./lessons
import ./markers
import ./nest
import ./scenery
import ./trails

// What a frame shows that the rules know nothing of.
pub data Frame {
  lens: Camera,
  now: Instant,
  focus: ShootId?,
  picked_herd: ShootId?,
  alerts: List<Alert>,
  recent: List<Effect>,
  shows_lessons: Bool,
}

pub fn draw(pen: Pen, game: Game, frame: Frame, shown: Placement) {
  (lens, now) = (frame.lens, frame.now)
  year = F64(game.tick) / F64(season)
  time = now.until_fall().in_seconds()
  pen.translate(lens.origin.x, lens.origin.y)
  pen.scale(lens.scale, lens.scale)
  pen.line_cap = :round
  pen.line_join = :round

  scenery.sky(pen, lens, year, time)
  foliage.leaves(pen, game, year, time)
  if frame.focus is some(shoot) { markers.halo(pen, game, shoot, "#ffffff90") }
  if frame.picked_herd is some(shoot) { markers.halo(pen, game, shoot, "#1273d470") }
  trails.haze(pen, game, time)
  trails.alarms(pen, game)
  foliage.stems(pen, game)
  scenery.ground(pen, lens, year, time)
  nest.draw(pen, game.colony.stored, time)
  trails.carrying(pen, game, time)
  markers.lines(pen, shown)
  creatures.aphids(pen, game, time)
  trails.rings(pen, game)
  creatures.ants(pen, game, now)
  creatures.guards(pen, game, now.until_fall())
  creatures.ladybugs(pen, game, now.until_fall())
  for effect in frame.recent { effect.draw(pen, now) }

  annotate(pen, game, frame, shown, time)
}

fn annotate(pen: Pen, game: Game, frame: Frame, shown: Placement, time: F64) {
  markers.raids(pen, game, time)
  if frame.shows_lessons {
    (from, to) = lessons.taught_trail(game)
    markers.route(pen, game, from, to, 0.0)
  }

  if (frame.picked_herd, frame.focus) is (some(from), some(to)) {
    markers.route(pen, game, from, to, time)
  }

  markers.draw_labels(pen, shown)
}
