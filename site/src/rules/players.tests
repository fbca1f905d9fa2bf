// The ways in which tests play a game on, with no moves or by a script. All times are in ticks.
import ./calendar { second }
import ./game { Game }
import ./layout { Seed }
import ./tree { ShootId }

// Plays on with no moves.
pub fn play_on(edit game: Game, ticks: Int) {
  for _ in 0..ticks { _ = game.advance() }
}

pub fn play_to(edit game: Game, tick: Int) { play_on(edit game, tick - game.tick) }

// A plant after this many ticks with no moves.
pub fn game_at(ticks: Int, seed: Seed = 1) -> Game {
  var game = Game(seed)
  play_on(edit game, ticks)
  game
}

// Dabs each fork on the way to a shoot where the other branch smells stronger.
fn steer_to(edit game: Game, goal: ShootId) {
  for shoot in game.field.plant.tree.way_down(goal).reversed()[1..] {
    if game.field.scents[shoot].milking <= game.field.scents[tree.sibling(shoot)].milking + 500 {
      game.dab(shoot) catch _ { return }
    }
  }
}

// Moves the worst placed herd to the youngest empty tip.
fn move_a_herd(edit game: Game) {
  (ground, herds, scents) = (game.field.plant, game.field.herds, game.field.scents)
  idle = ground.sprouted().filter(it => scents[it].sign == :pass)
  poor =
    idle.filter(it => herds[it].size() > if ground.shoots[it].stage() == :fresh { 4 } else { 0 })
  empty = idle.filter(it => herds[it].size() == 0 and ground.shoots[it].age < 35 * second)
  from = poor.max_by(it => herds[it].size()) else return
  to = empty.min_by(it => ground.shoots[it].age) else return
  game.lay_trail(from, to) catch _ { return }
  steer_to(edit game, from)
}

// The moves of a steady player, who looks up every four seconds.
pub fn tend(edit game: Game, dabs: Bool, carries: Bool) {
  if game.tick % (4 * second) != 0 { return }
  if carries and game.tick % (8 * second) == 0 { move_a_herd(edit game) }
  neediest = game.field.plant.sprouted()
    .max_by(it => game.field.herds[it].ripe_count() + if game.field.is_raided(it) { 9 } else { 0 })
  if dabs and neediest is some(goal) { steer_to(edit game, goal) }
}

// A season up to fall.
pub fn play(seed: Seed, dabs: Bool, carries: Bool) -> Game {
  var game = Game(seed)
  while not game.has_fall_come() {
    tend(edit game, dabs, carries)
    play_on(edit game, 1)
  }

  game
}

// Guards each herd that a ladybug makes for, and dabs the way to it.
fn answer_ladybugs(edit game: Game) {
  for shoot in game.field.ladybugs.map(bug => bug.shoot) {
    if game.field.scents[shoot].alarm == 0 {
      game.lay_alarm(shoot) catch _ { return }
    }

    if game.colony.guards_on(shoot) == 0 { steer_to(edit game, shoot) }
  }
}

pub fn play_guarded(seed: Seed) -> Game {
  var game = Game(seed)
  while not game.has_fall_come() {
    if game.tick % (2 * second) == 0 { answer_ladybugs(edit game) }
    tend(edit game, true, true)
    play_on(edit game, 1)
  }

  game
}
