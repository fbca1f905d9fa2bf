import ./helpers { OpenForks, grown_plant }
import ./layout { Seed }

// Grows the plant with this many aphids on one shoot, and none elsewhere.
fn graze(edit plant: Plant, shoot: ShootId, aphids: Int, ticks: Int) {
  herds = List.filled_by(shoot_count, it => if it == shoot { aphids } else { 0 })
  for tick in 0..ticks { plant.grow(plant.flows(herds), tick) }
}

test "a spring plant has four fresh tips, and each gets the same sap" {
  plant = Plant(layout.plan(1))
  expect plant.sprouted().filter(it => plant.is_tip(it)) == [3, 4, 5, 6]
  expect plant.shoots[..4].map(it => it.stage()) == [:woody, :firm, :firm, :fresh]
  flows = plant.flows(List.filled(shoot_count, 0))
  expect flows[..8].map(it => it.arriving) == [240, 120, 120, 60, 60, 60, 60, 0]
}

test "left alone, it forks every 16 seconds and is fully grown by fall" {
  var plant = Plant(layout.plan(each(1..=3)))
  graze(edit plant, trunk, 0, 33 * second)
  expect plant.sprouted().size == 11
  graze(edit plant, trunk, 0, calendar.season - 33 * second)
  expect plant.shoots.all(it => it.length() == it.full_length and it.stage() != :wilted)
}

test "a tip feeds four aphids, but wilts under five or six" {
  (aphids, wilts) = each((4, false), (5, true), (6, true))
  var plant = Plant(layout.plan(1))
  flows = plant.flows(List.filled_by(shoot_count, it => if it == 3 { aphids } else { 0 }))
  for _ in 0..40 * second { plant.grow(flows, 0) }
  expect is_overgrazed(flows[3]) == wilts
  expect (plant.shoots[3].stage() == :wilted) == wilts
}

test "a wilted tip doesn't fork until it has been rested" {
  var plant = Plant(layout.plan(1))
  stalk = plant.tree.stalks[spring_forks]
  graze(edit plant, stalk, 6, 20 * second)
  expect plant.shoots[stalk].stage() == :wilted and plant.is_tip(stalk)
  graze(edit plant, stalk, 0, 20 * second)
  expect plant.shoots[stalk].stage() == :fresh and not plant.is_tip(stalk)
}

// A slow, plain model of the sap, which works from each shoot down to the roots.
fn tips_above(plant: Plant, shoot: ShootId) -> Int {
  branches = plant.sprouted().filter(it => it != trunk and plant.tree.stalks[(it - 1) / 2] == shoot)
  if branches.is_empty() { 1 } else { branches.sum(it => tips_above(plant, it)) }
}

fn sap_reaching(plant: Plant, aphids: [Int], shoot: ShootId) -> Int {
  if plant.shoots[shoot].age == 0 { return 0 }
  if shoot == trunk { return 60 * tips_above(plant, trunk) }
  stalk = plant.tree.stalks[(shoot - 1) / 2]
  left = max(sap_reaching(plant, aphids, stalk) - 10 * aphids[stalk], 0)
  (drawn, tips) = (left * tips_above(plant, shoot), tips_above(plant, stalk))

  // What doesn't divide evenly goes to the right.
  if shoot % 2 == 1 { drawn / tips } else { drawn.ceil_div(tips) }
}

test "at any size, the roots give 60 a tip, and each fork splits its sap by tips" (
  seed: Seed,
  forks: OpenForks,
  herds: [u8; shoot_count],
) {
  plant = grown_plant(seed, forks: forks)
  aphids = herds.map(it => Int(it % 7))
  for shoot, flow in plant.flows(aphids) {
    expect flow.arriving == sap_reaching(plant, aphids, shoot)
  }
}
