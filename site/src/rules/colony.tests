import ./calendar { second }
import ./event { Kind }
import ./helpers { grown_plant }
import ./herd { Herd }
import ./ladybug { Ladybug }
import ./layout
import ./plant { Plant }

// Only the ants move here, so nothing grows, ripens or fades.
data Scene { colony: Colony, field: Pasture, rng: Rng }

fn scene(ants: List<Ant>) -> Scene {
  colony = Colony { ants, milked: ants.count(it => it.load == :drop) }
  Scene { colony, field: Pasture(Plant(layout.plan(1))), rng: random.new(1) }
}

fn Scene.run(edit self, ticks: Int) -> List<Kind> {
  var kinds = List<Kind>()
  for _ in 0..ticks {
    @colony.post_guards(@field.scents)
    kinds.append(@colony.work(edit @field, edit @rng).map(it => it.kind))
  }

  kinds
}

test "a drop counts only once it has been carried to the nest, and its way home is scented" {
  var it = scene([Ant { shoot: 3 }])
  it.field.herds[3] = Herd { drops: [herd.ripe_drop - 1, herd.ripe_drop] }
  expect it.run(second) == [:milked]
  expect it.field.herds[3].drops == [herd.ripe_drop - 1, 0]
  while not it.colony.ants[0].is_home() { expect it.run(1) == [] and it.colony.stored == 0 }
  expect it.run(1) == [:stored] and it.colony.stored == 1
  expect it.field.scents[..7].map(there => there.milking) == [1200, 1200, 0, 1200, 0, 0, 0]
}

test "from any shoot of a full-grown plant, a drop gets home and scents just the way that it came" {
  start = ShootId(each(0..tree.shoot_count))
  var it = scene([Ant { shoot: start }])
  it.field.plant = grown_plant(1)
  it.field.herds[start] = Herd { drops: [herd.ripe_drop] }
  expect it.run(20 * second) == [:milked, :stored]
  way = it.field.plant.tree.way_down(start)
  for shoot, there in it.field.scents {
    expect there.milking == if way.has(shoot) { 1200 } else { 0 }
  }
}

test "an ant climbs any bare shoot to its end, though there's no herd beyond it" {
  (shoot, load) = (ShootId(each(0..tree.shoot_count)), each(ant.Load.nothing, ant.Load.aphid))
  var it = scene([Ant { shoot, load }])
  it.field.plant = grown_plant(1)
  it.field.scents[shoot].carrying = 100
  height = it.field.plant.shoots[shoot].length()
  expect it.run(height.ceil_div(4)) == []
  expect it.colony.ants == [Ant { shoot, height, load }]
}

test "ants that find nothing lay no scent" {
  var it = scene(Colony().ants)
  expect it.run(30 * second) == []
  expect it.field.scents.all(there => there.milking == 0)
}

test "a new worker that's asleep in the nest doesn't change which way another goes" {
  var alone = scene([Ant {}]), in_company = scene([Ant {}, Ant { busy: 60 * second }])
  for _ in 0..30 * second {
    _ = alone.run(1)
    _ = in_company.run(1)
    expect alone.colony.ants[0] == in_company.colony.ants[0]
  }
}

test "of two ants that reach a drop together, only one gets it" {
  var it = scene([Ant { shoot: 3 }, Ant { shoot: 3 }])
  it.field.herds[3] = Herd { drops: [herd.ripe_drop] }
  expect it.run(20 * second) == [:milked, :stored]
}

test "a carrying trail moves three aphids, whether across, up or down the plant" {
  (from, to) = each((3, 6), (1, 4), (5, 2))
  var it = scene(Colony().ants)
  it.field.herds[from] = Herd { drops: [0, 0, 0, 0, 0] }
  scent.lay_carrying_trail(edit it.field.scents, it.field.plant.tree, from, to)
  _ = it.run(40 * second)
  expect it.field.herds[from].size() == 2 and it.field.herds[to].size() == 3
}

test "aphids that find their new shoot full are put down on another tip" {
  var it = scene(Colony().ants)
  it.field.herds[3] = Herd { drops: [0, 0, 0] }
  it.field.herds[4] = Herd { drops: [0, 0, 0, 0, 0] }
  scent.lay_carrying_trail(edit it.field.scents, it.field.plant.tree, 3, 4)
  _ = it.run(90 * second)
  sizes = it.field.herds.map(there => there.size())
  expect sizes[3] == 0 and sizes[4] == 6 and sizes[5] + sizes[6] == 2
}

test "every eighth drop hatches a worker, up to fifty" {
  (stored, workers) = each((7, 12), (8, 13), (23, 14), (900, 50))
  var colony = Colony { ..Colony(), milked: stored, stored }
  for _ in 0..50 { colony.hatch() }
  expect colony.ants.size == workers
}

test "four workers break a ladybug's nerve in fifteen seconds, and one takes sixty" {
  (workers, seconds) = each((4, 15), (1, 60))
  shoot = ShootId(each(0..tree.shoot_count))
  var it = scene(List.filled(workers, Ant { shoot, height: 85 }))
  it.field.plant = grown_plant(1)
  it.field.ladybugs.push(Ladybug { shoot, height: 100, lands_in: 0 })
  _ = it.run((seconds - 1) * second)
  expect it.field.ladybugs[0].nerve > 0
  _ = it.run(second)
  expect it.field.ladybugs[0].nerve <= 0
}

test "an ant that meets a ladybug on the way home spills its drop, unless it hasn't landed" {
  (lands_in, outcome, stored) = each((0, Kind.spilled, 0), (5, Kind.stored, 1))
  var it = scene([Ant { shoot: 3, heading: :down, load: :drop }])
  it.field.ladybugs.push(Ladybug { shoot: 1, height: 50, lands_in })
  expect it.run(10 * second) == [outcome] and it.colony.stored == stored
}

test "of five ants at a ripe drop under alarm, three stand guard and one of the others gets it" {
  (sign, deed) = each((scent.Sign.pass, Kind.milked), (scent.Sign.lift(3), Kind.lifted))
  var it = scene([])
  it.colony.ants = List.filled(5, Ant { shoot: 3, height: it.field.seat_height(3, 0) })
  it.field.herds[3] = Herd(1)
  it.field.scents[3] = Scent { alarm: 1, sign }
  expect it.run(1) == [deed]
  expect it.colony.ants.map(worker => (worker.is_guard, worker.load == :nothing))
    == [(true, true), (true, true), (true, true), (false, false), (false, true)]
}

test "an ant with a drop or an aphid becomes a guard only once it's rid of it" {
  (load, deed) = each((ant.Load.drop, Kind.stored), (ant.Load.aphid, Kind.settled))
  var it = scene([Ant { height: 100, heading: :down, load }])
  it.field.scents[tree.trunk] = Scent { alarm: 1, sign: :settle }
  while it.colony.ants[0].load == load {
    expect it.run(1).all(kind => kind == deed) and it.colony.guard_count() == 0
  }

  expect it.run(1) == [] and it.colony.guards_on(tree.trunk) == 1
}

test "a guard stands at the top of any herd, stays if it goes, and then works from where it stood" {
  shoot = ShootId(each(0..tree.shoot_count))
  var it = scene([Ant { shoot, heading: :down }])
  it.field.plant = grown_plant(1)
  it.field.herds[shoot] = Herd(4)
  it.field.scents[shoot].alarm = 1
  length = it.field.plant.shoots[shoot].length()
  expect it.run(5 * second) == []
  expect it.colony.ants == [Ant { shoot, height: length * 7 / 10, is_guard: true }]

  it.field.herds[shoot] = Herd {}
  expect it.run(5 * second) == [] and it.colony.guards_on(shoot) == 1
  height = it.colony.ants[0].height
  it.field.scents[shoot].alarm = 0
  it.colony.dismiss_guards(it.field.scents)
  expect it.run(1) == [] and it.colony.ants == [Ant { shoot, height: height - 4, heading: :down }]
}

test "a guard walks to a ladybug once it has landed, and bites for five, twice a second" {
  var it = scene([Ant { shoot: 3 }])
  it.field.herds[3] = Herd(1)
  it.field.scents[3].alarm = 1
  it.field.ladybugs.push(Ladybug { shoot: 3, height: each(5, 110) })
  _ = it.run(2 * second)
  expect it.colony.ants[0].height == it.field.seat_height(3, 0)
  it.field.ladybugs[0].lands_in = 0
  _ = it.run(second)
  nerve = it.field.ladybugs[0].nerve
  _ = it.run(3 * second)
  expect nerve < 120 and it.field.ladybugs[0].nerve == nerve - 30
}
