import ./game { Game }
import ./helpers { play_to, untended }

const old_herd = 1
const far_herd = 6

// Each ladybug's shoot, and whether it has landed there.
fn raids(game: Game) -> List<(Int, Bool)> {
  game.field.ladybugs.map(bug => (Int(bug.shoot), bug.has_landed()))
}

test "left to the workers, the first ladybug eats an aphid before it's driven off" {
  var game = untended(1, 29)
  expect raids(game) == [(old_herd, false)]
  play_to(edit game, 34)
  _ = game.advance()
  expect raids(game) == [(old_herd, true)]
  play_to(edit game, 39)
  expect game.count(:eaten) == 1 and game.count(:routed) == 0
  play_to(edit game, 41)
  expect game.count(:eaten) == 1 and game.count(:routed) == 1 and raids(game) == []
}

test "a ladybug eats the far herd bare, flies to the old herd, and is driven off there" {
  var game = untended(1, 77), eaten = 0, born = 0
  expect raids(game).has((far_herd, false))
  while game.tick < 110 * second {
    events = game.advance().filter(it => it.shoot == far_herd)
    eaten += events.count(it => it.kind == :eaten)
    born += events.count(it => it.kind == :born)
    if game.tick == 78 * second + 15 { expect raids(game).has((far_herd, true)) }
  }

  expect eaten == 7 and born == 1 and game.field.herds[far_herd].size() == 0
  play_to(edit game, 115)
  expect raids(game) == [(old_herd, false)] and game.count(:moved_on) == 1
  play_to(edit game, 116)
  expect raids(game) == [(old_herd, true)]
  routed = game.count(:routed)
  play_to(edit game, 125)
  expect game.count(:routed) == routed + 1 and not raids(game).has((old_herd, true))
}

test "a ladybug that finds the other herd taken leaves, and doesn't count as driven off" {
  game = untended(42, 80)
  expect game.field.herds[far_herd].size() == 0 and game.count(:left) == 1
  expect game.field.ladybugs.map(bug => bug.shoot) == [old_herd] and game.count(:routed) == 1
}
