// Guards in whole seasons. colony.tests has what one guard does.
import random
import ./calendar { second }
import ./game { Game, dab_cost, far_herd, old_herd }
import ./layout { Seed }
import ./players { game_at, play_to }
import ./tree { ShootId, shoot_count }

// The number of each ant that stands guard.
fn guards(game: Game) -> List<Int> {
  ants = game.colony.ants
  List.filled_by(ants.size, number => number).filter(number => ants[number].is_guard)
}

test "the same three ants guard for 20 seconds, while the others store that herd's drops" {
  var game = Game(1)
  game.lay_alarm(old_herd)
  play_to(edit game, second)
  posted = guards(game)
  expect posted.size == 3 and game.colony.guards_on(old_herd) == 3 and game.colony.ants.size == 12
  var milked_elsewhere = 0
  while game.tick < 19 * second {
    milked_elsewhere += game.advance().count(it => it.kind == :milked and it.shoot != old_herd)
    expect guards(game) == posted
  }

  expect game.colony.stored > milked_elsewhere + 1
  play_to(edit game, 21 * second)
  expect guards(game) == []
}

test "alarm that's laid again keeps its guards for 20 seconds from then" {
  var game = Game(1)
  game.lay_alarm(old_herd)
  play_to(edit game, 10 * second)
  posted = guards(game)
  game.lay_alarm(old_herd)
  play_to(edit game, 29 * second)
  expect posted.size == 3 and guards(game) == posted
  play_to(edit game, 31 * second)
  expect guards(game) == []
}

test "a herd can be guarded and carried off at once, and its guards stay behind" {
  var game = Game(1)
  game.lay_alarm(old_herd)
  game.lay_trail(old_herd, 3)
  expect game.gland == 5 * dab_cost
  play_to(edit game, 5 * second)
  expect game.field.herds[old_herd].size() == 2 and game.colony.guards_on(old_herd) == 3
  expect game.field.herds[3].size() == 3
}

test "the first ladybug eats nothing if its herd is guarded, even halfway through its meal" {
  (guarded_at, routed_by) = each((29, 39), (36, 41))
  var game = game_at(guarded_at * second)
  game.lay_alarm(old_herd)
  play_to(edit game, routed_by * second)
  expect game.count(:routed) == 1 and game.count(:eaten) == 0
}

test "alarm alone brings no ant to the far herd, and an aphid is eaten" {
  var game = game_at(51 * second, seed: 42), eaten = 0
  game.lay_alarm(far_herd)
  while game.tick < 62 * second {
    eaten += game.advance().count(it => it.kind == :eaten and it.shoot == far_herd)
    expect guards(game) == []
  }

  expect eaten == 1
}

test "alarm and dabs bring three guards to the far herd, and nothing is eaten" {
  var game = game_at(51 * second, seed: 42)
  (eaten, routed) = (game.count(:eaten), game.count(:routed))
  game.lay_alarm(far_herd)
  for shoot in [2, 2, 2, far_herd, far_herd] { game.dab(shoot) }
  expect game.gland == 2 * dab_cost
  play_to(edit game, 56 * second)
  expect game.colony.guards_on(far_herd) == 3
  play_to(edit game, 63 * second)
  expect game.count(:routed) == routed + 1 and game.count(:eaten) == eaten
}

// Lays alarm on a herd, most often a raided one, and then dabs toward it or sends it somewhere.
fn meddle(edit game: Game, edit dice: random.Rng) {
  shoots = game.field.plant.sprouted()
  herds = shoots.filter(it => game.field.herds[it].size() > 0)
  shoot = dice.choice(herds + herds.filter(it => game.field.is_raided(it))) else return
  game.lay_alarm(shoot)
  if dice.chance(0.5) { game.lay_trail(shoot, shoots[dice.below(shoots.size)]) }
  for branch in game.field.plant.tree.way_down(shoot).reversed()[1..] { game.dab(branch) }
}

test "all season, guards keep to their shoots and their alarm, and nothing is eaten beside one" {
  set_time_limit(120s)
  var standoffs = 0, meals = 0
  for seed in 1..=12 {
    var game = Game(seed), dice = random.new(seed)
    while not game.has_fall_come() {
      if dice.below(8 * second) == 0 {
        _ = meddle(edit game, edit dice) catch _ {}
      }

      before = game.colony.ants
      eaten = game.advance().filter(it => it.kind == :eaten)
      meals += eaten.size
      for number, worker in game.colony.ants {
        was = before.get(number) else continue
        if was.is_guard { expect worker.shoot == was.shoot and worker.load == :nothing }
        if was.is_guard or worker.is_guard { expect eaten.all(it => it.shoot != worker.shoot) }
        if not worker.is_guard { continue }
        expect game.field.scents[worker.shoot].alarm > 0
          and game.colony.guards_on(worker.shoot) <= 3
        expect 0 <= worker.height <= game.field.plant.shoots[worker.shoot].length()
        standoffs += game.field.ladybugs.count(bug => bug.is_on(worker.shoot))
      }

      expect Set.of(game.field.ladybugs.map(bug => bug.shoot)).size == game.field.ladybugs.size
    }
  }

  expect standoffs > 1000 and meals > 50
}
