// Draws one whole frame, from the back to the front.
import browser
import ../camera { Camera }
import ../rules/calendar { season, second }
import ../rules/game { Game }
import ./brush { Pen }
import ./foliage
import ./scenery

// `between` is how far the clock has gone toward the next tick, from 0 to 1.
pub fn draw(pen: Pen, game: Game, lens: Camera, between: F64) {
  year = F64(game.tick) / F64(season)
  time = (F64(game.tick) + between) / F64(second)
  pen.translate(lens.origin.x, lens.origin.y)
  pen.scale(lens.scale, lens.scale)
  pen.line_cap = :round
  pen.line_join = :round

  scenery.draw(pen, lens, year, time)
  foliage.leaves(pen, game, year, time)
  foliage.stems(pen, game)
}
