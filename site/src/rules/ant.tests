import ./layout

fn scents_with(marks: [(ShootId, Scent)]) -> List<Scent> {
  var scents = List.filled(shoot_count, Scent {})
  for (shoot, mark) in marks { scents[shoot] = mark }
  scents
}

// Of the thousand kinds of luck, how many take this ant onto the shoot.
fn chances(ant: Ant, shoot: ShootId, marks: [(ShootId, Scent)]) -> Int {
  (ground, scents) = (Plant(layout.plan(1)), scents_with(marks))
  List
    .filled_by(scent.odds, luck => ant.walked(ground, scents, luck))
    .count(it => it.shoot == shoot)
}

const trunk_top = 167

test "a climbing ant goes by the milking scent on the two branches" {
  climber = Ant { height: trunk_top }
  expect chances(climber, 1, []) == 500
  expect chances(climber, 1, [(1, Scent { milking: 400 })]) == 800
  expect chances(climber, 2, [(2, Scent { milking: 800 })]) == 900
  expect chances(climber, 1, [(1, Scent { carrying: 400 }), (3, Scent { milking: 400 })]) == 500
}

test "alarm draws no ant at a fork" {
  climber = Ant { height: trunk_top, load: each(Load.nothing, :aphid) }
  expect chances(climber, 1, [(1, Scent { alarm: scent.alarm_time })]) == 500
}

test "an empty ant on its way down may try the other branch, but one with a drop never does" {
  lure = [(ShootId(2), Scent { milking: 800 })]
  expect chances(Ant { shoot: 1, heading: :down }, 2, lure) == 900
  expect chances(Ant { shoot: 1, heading: :down, load: :drop }, trunk, lure) == 1000
}

test "an ant with an aphid follows only a carrying trail that runs its way" {
  carrier = Ant { shoot: 1, heading: :down, load: :aphid }
  expect chances(carrier, 2, [(2, Scent { carrying: 800, heading: :up })]) == 900
  expect chances(carrier, 2, [(2, Scent { carrying: 800, heading: :down, milking: 400 })]) == 500
}

test "an ant turns back at a tip, and doesn't walk onto a bud" {
  ground = Plant(layout.plan(1))
  tip = ground.tree.stalks[3]
  ant = Ant { shoot: tip, height: ground.shoots[tip].length() }
  expect ant.walked(ground, scents_with([]), 0) == Ant { ..ant, heading: :down }
}
