// Draws one whole frame, from the back to the front.
import browser
import ../camera { Camera }
import ../rules/calendar { season, second }
import ../rules/game { Game }
import ./brush { Pen }
import ./creatures
import ./foliage
import ./nest
import ./scenery
import ./trails

// `between` is how far the clock has gone toward the next tick, from 0 to 1.
pub fn draw(pen: Pen, game: Game, lens: Camera, between: F64) {
  year = F64(game.tick) / F64(season)
  time = (F64(game.tick) + between) / F64(second)
  pen.translate(lens.origin.x, lens.origin.y)
  pen.scale(lens.scale, lens.scale)
  pen.line_cap = :round
  pen.line_join = :round

  scenery.sky(pen, lens, year, time)
  foliage.leaves(pen, game, year, time)
  trails.haze(pen, game, time)
  foliage.stems(pen, game)
  scenery.ground(pen, lens, year, time)
  nest.draw(pen, game.colony.stored, time)
  trails.carrying(pen, game, time)
  creatures.aphids(pen, game, time)
  trails.rings(pen, game)
  creatures.ants(pen, game, between, time)
  creatures.ladybugs(pen, game, between, time)
}
