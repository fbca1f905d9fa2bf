// Grows the plant with this many aphids on one shoot, and none elsewhere.
fn graze(edit plant: Plant, shoot: ShootId, aphids: Int, ticks: Int) {
  herds = List.filled_by(shoot_count, it => if it == shoot { aphids } else { 0 })
  for tick in 0..ticks { plant.grow(plant.flows(herds), tick) }
}

test "a spring plant has four fresh tips, and each gets the same sap" {
  plant = Plant(layout.plan(1))
  expect plant.sprouted().filter(it => plant.is_tip(it)) == [3, 4, 5, 6]
  expect plant.shoots[..4].map(it => it.stage()) == [:woody, :firm, :firm, :fresh]
  flows = plant.flows(List.filled(shoot_count, 0))
  expect flows[..8].map(it => it.arriving) == [240, 120, 120, 60, 60, 60, 60, 0]
}

test "left alone, it forks every 16 seconds and is fully grown by fall" {
  var plant = Plant(layout.plan(each(1..=3)))
  graze(edit plant, trunk, 0, 33 * second)
  expect plant.sprouted().size == 11
  graze(edit plant, trunk, 0, calendar.season - 33 * second)
  expect plant.shoots.all(it => it.length() == it.full_length and it.stage() != :wilted)
}

test "a tip feeds four aphids, but wilts under five or six" {
  (aphids, wilts) = each((4, false), (5, true), (6, true))
  var plant = Plant(layout.plan(1))
  flows = plant.flows(List.filled_by(shoot_count, it => if it == 3 { aphids } else { 0 }))
  for _ in 0..40 * second { plant.grow(flows, 0) }
  expect is_overgrazed(flows[3]) == wilts
  expect (plant.shoots[3].stage() == :wilted) == wilts
}

test "a wilted tip doesn't fork until it has been rested" {
  var plant = Plant(layout.plan(1))
  stalk = plant.tree.stalks[spring_forks]
  graze(edit plant, stalk, 6, 20 * second)
  expect plant.shoots[stalk].stage() == :wilted and plant.is_tip(stalk)
  graze(edit plant, stalk, 0, 20 * second)
  expect plant.shoots[stalk].stage() == :fresh and not plant.is_tip(stalk)
}
