import ../rules/calendar { second }
import ../rules/game { fall_with_a_ladybug_in_the_way }
import ../rules/players { game_at }

test "a ladybug that moves on is drawn flying from its last meal to its next" {
  (before, after) = (game_at(109 * second), game_at(110 * second))
  (eating, flying) = (before.field.ladybugs[0], after.field.ladybugs[0])
  expect eating.shoot == 6 and flying.shoot == 1
  start = places.on_stem(before, 6, F64(eating.height)).at
  perch = places.tip(after, 1).at
  expect flight(after, flying, perch, 1.0).distance_to(start) < 0.001
  expect flight(after, flying, perch, 0.0).distance_to(perch) < 0.001
}

test "at last call an ant with a drop is drawn walking past a ladybug, and not fighting it" {
  var game = fall_with_a_ladybug_in_the_way(), ticks_beside_it = 0
  number = game.colony.ants.find_where(it => it.load == :drop) else panic("no ant has a drop")
  while game.is_last_call() {
    worker = game.colony.ants[number]
    ticks_beside_it += game.field.ladybugs.count(bug => bug.is_bitten_by(worker))
    on_stem = places.on_stem(game, worker.shoot, F64(worker.height))
    expect ant_pose(game, number, 0.0, 0.0).at.distance_to(on_stem.at) <= 4.0
    _ = game.advance()
  }

  expect ticks_beside_it >= 10
}
