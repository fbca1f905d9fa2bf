// The ways in which tests play a game on. All times are in ticks.
import ./game { Game }
import ./layout { Seed }

// Plays on with no moves.
pub fn play_on(edit game: Game, ticks: Int) {
  for _ in 0..ticks { _ = game.advance() }
}

pub fn play_to(edit game: Game, tick: Int) { play_on(edit game, tick - game.tick) }

// A plant after this many ticks with no moves.
pub fn game_at(ticks: Int, seed: Seed = 1) -> Game {
  var game = Game(seed)
  play_on(edit game, ticks)
  game
}
