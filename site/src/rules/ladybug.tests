import ./game { Game, far_herd, old_herd }
import ./players { game_at, play_to }

// Each ladybug's shoot, and whether it has landed there.
fn raids(game: Game) -> List<(Int, Bool)> {
  game.field.ladybugs.map(bug => (Int(bug.shoot), bug.has_landed()))
}

test "left to the workers, the first ladybug eats an aphid before it's driven off" {
  var game = game_at(29 * second)
  expect raids(game) == [(old_herd, false)]
  play_to(edit game, 34 * second)
  _ = game.advance()
  expect raids(game) == [(old_herd, true)]
  play_to(edit game, 39 * second)
  expect game.count(:eaten) == 1 and game.count(:routed) == 0
  play_to(edit game, 41 * second)
  expect game.count(:eaten) == 1 and game.count(:routed) == 1 and raids(game) == []
}

test "a ladybug eats the far herd bare, flies to the old herd, and is driven off there" {
  var game = game_at(77 * second), eaten = 0, born = 0
  expect raids(game).has((far_herd, false))
  while game.tick < 110 * second {
    events = game.advance().filter(it => it.shoot == far_herd)
    eaten += events.count(it => it.kind == :eaten)
    born += events.count(it => it.kind == :born)
    if game.tick == 78 * second + 15 { expect raids(game).has((far_herd, true)) }
  }

  expect eaten == 7 and born == 1 and game.field.herds[far_herd].size() == 0
  play_to(edit game, 115 * second)
  expect raids(game) == [(old_herd, false)] and game.count(:moved_on) == 1
  play_to(edit game, 116 * second)
  expect raids(game) == [(old_herd, true)]
  routed = game.count(:routed)
  play_to(edit game, 125 * second)
  expect game.count(:routed) == routed + 1 and not raids(game).has((old_herd, true))
}

test "a ladybug that finds the other herd taken leaves, and doesn't count as driven off" {
  game = game_at(80 * second, seed: 42)
  expect game.field.herds[far_herd].size() == 0 and game.count(:left) == 1
  expect game.field.ladybugs.map(bug => bug.shoot) == [old_herd] and game.count(:routed) == 1
}
