import ./calendar { second }
import ./helpers { grown_plant }

test "a carrying trail moves three aphids from or to any shoot of a full-grown plant" {
  from = ShootId(each(0..tree.shoot_count))
  to = (from + 11) % tree.shoot_count
  var field = Pasture(grown_plant(1))
  field.herds[from] = herd.Herd { drops: [0, 0, 0, 0, 0] }
  scent.lay_carrying_trail(edit field.scents, field.plant.tree, from, to)

  // Only the top aphid can be lifted, so the ants come from above. Their luck is middling, since
  // two in a thousand stray from even the freshest trail.
  height = field.plant.shoots[from].length()
  var ants = List.filled(5, Ant { shoot: from, height, heading: :down })
  for _ in 0..20 * second {
    for edit worker in ants { _ = work(edit worker, edit field, 500) }
  }

  expect field.herds[from].size() == 2 and field.herds[to].size() == 3
}
