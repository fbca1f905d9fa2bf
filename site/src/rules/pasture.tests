import ./ant { Ant }
import ./calendar { second }
import ./helpers { grown_plant }
import ./layout

test "a herd low on a stem leaves the one above it short" {
  var field = Pasture(Plant(layout.plan(1)))
  field.herds[1] = Herd { drops: [0, 0, 0, 0, 0] }
  field.herds[3] = Herd { drops: [0, 0, 0, 0, 0] }
  field.herds[5] = Herd { drops: [0, 0, 0, 0, 0] }
  _ = field.pass_time(0)
  expect field.herds[1].drops == [30, 30, 30, 30, 30]
  expect field.herds[3].drops == [60, 60, 60, 30, 0]
  expect field.herds[5].drops == [60, 60, 60, 60, 60]
}

test "an unopposed ladybug never gets full, and eats the whole herd" {
  aphids = each(5, 2)
  var field = Pasture(Plant(layout.plan(1))), kinds = List<Kind>()
  field.herds[0] = Herd(aphids)
  field.ladybugs.push(Ladybug { shoot: 0, height: 160 })
  for tick in 0..35 * second {
    if tick == 10 * second { expect field.herds[0].size() == aphids }
    kinds.append(field.pass_time(tick).map(it => it.kind).filter(kind => kind != :dripped))
  }

  expect kinds == List.filled(aphids, Kind.eaten) and field.herds[0].size() == 0
}

// Lets the last seconds of the season pass, and returns all that happened apart from drips.
fn Pasture.see_out(edit self, seconds: Int) -> List<Kind> {
  var kinds = List<Kind>()
  for tick in calendar.season - seconds * second..calendar.season {
    kinds.append(@pass_time(tick).map(it => it.kind).filter(kind => kind != :dripped))
  }

  kinds
}

test "on any fresh shoot of a full-grown plant, three aphids breed a fourth in 15 seconds" {
  var field = Pasture(grown_plant(1))
  field.herds[each(0..shoot_count)] = Herd { drops: [0, 0, 0] }
  expect field.see_out(14) == [] and field.see_out(1) == [:born]
}

test "six aphids wilt any tip of a full-grown plant in 13 seconds, and no other shoot" {
  var field = Pasture(grown_plant(1))
  shoot = ShootId(each(0..shoot_count))
  field.herds[shoot] = Herd(6)
  _ = field.see_out(13)
  for id, it in field.plant.shoots {
    expect (it.stage() == :wilted) == (id == shoot and field.plant.is_tip(shoot))
  }
}

test "a ladybug eats the herd on any shoot of a full-grown plant, and no other" {
  var field = Pasture(grown_plant(1))
  shoot = ShootId(each(0..shoot_count))
  field.herds.fill(Herd(1))
  field.ladybugs.push(Ladybug { shoot, height: 100 })
  expect field.see_out(15) == [:eaten] and field.herds[shoot].size() == 0
}

test "with no ants to renew them, all the trails are gone in a minute" {
  var field = Pasture(Plant(layout.plan(1)))
  for shoot in field.plant.sprouted() { field.scents[shoot].add_milking(scent.strongest) }
  scent.lay_carrying_trail(edit field.scents, field.plant.tree, 3, 6)
  for tick in 0..60 * second { _ = field.pass_time(tick) }
  expect field.scents.all(it => it.milking == 0 and it.carrying == 0 and it.sign == :pass)
}

test "on a full-grown plant, every shoot's scent halves in nine seconds and is gone in a minute" {
  var field = Pasture(grown_plant(1))
  field.scents.fill(Scent { milking: 10_000, carrying: 10_000, sign: :settle })
  for tick in 0..9 * second { _ = field.pass_time(tick) }
  expect field.scents.all(it => 4900 < it.milking < 5100 and it.sign == :settle)
  for tick in 9 * second..60 * second { _ = field.pass_time(tick) }
  expect field.scents.all(it => it == Scent {})
}

test "the share that a branch's ring shows is the share of climbing ants that take it" {
  var field = Pasture(grown_plant(1))
  for shoot in 0..shoot_count { field.scents[shoot].milking = shoot * 3700 % 10_000 }
  for branch in 1..shoot_count {
    stalk = field.plant.tree.parent(branch)
    climber = Ant { shoot: stalk, height: field.plant.shoots[stalk].length() }
    ants = List.filled_by(1000, luck => climber.walked(field.plant, field.scents, luck))
    expect ants.count(it => it.shoot == branch) == field.share(branch)
  }
}

// A ladybug that has been bitten, and whose herd has gone in the middle of a meal.
const stranded = Ladybug { shoot: 3, height: 50, lands_in: 0, nerve: 70, chewing: 60 }

test "from a bare shoot, a ladybug makes for a herd that has none, and keeps its bites" {
  var field = Pasture(grown_plant(1)), goals = Set<ShootId>(), rng = random.new(1)
  for shoot in [0, 4, 5, 6] { field.herds[shoot] = Herd(1) }
  others = [Ladybug { shoot: 4, height: 50, lands_in: 0 }, Ladybug { shoot: 5, height: 50 }]
  for _ in 0..20 {
    field.ladybugs = [stranded] + others
    expect field.let_ladybugs_move_on(edit rng).map(it => it.kind) == [:moved_on]
    bug = field.ladybugs[2]
    expect field.ladybugs[..2] == others
    expect bug.lands_in == 6 * second and bug.nerve == 70 and bug.chewing == 0
    goals.add(bug.shoot)
  }

  expect goals.size == 2 and goals.has(0) and goals.has(6)
}

test "of two ladybugs on bare shoots, one gets the last herd and the other leaves" {
  var field = Pasture(grown_plant(1)), rng = random.new(1)
  field.herds[6] = Herd(1)
  field.ladybugs = [stranded, Ladybug { ..stranded, shoot: 4 }]
  expect field.let_ladybugs_move_on(edit rng).map(it => it.kind) == [:moved_on, :left]
  expect field.ladybugs.map(it => it.shoot) == [6]
}

test "a ladybug whose herd goes while it's in the air lands before it moves on" {
  var field = Pasture(grown_plant(1)), rng = random.new(1)
  field.ladybugs = [Ladybug { ..stranded, lands_in: 1 }]
  expect field.let_ladybugs_move_on(edit rng) == []
  _ = field.pass_time(0)
  expect field.let_ladybugs_move_on(edit rng).map(it => it.kind) == [:left]
}

test "a guard that stays for just one tick makes a meal start over" {
  var field = Pasture(grown_plant(1))
  field.herds[0] = Herd(2)
  field.ladybugs.push(Ladybug { shoot: 0, height: field.seat_height(0, 1) + 16, lands_in: 0 })
  for tick in 0..8 * second {
    expect field.herds[0].size() == 2
    _ = field.pass_time(tick, guarded: if tick == 4 * second - 1 { [0] } else { [1] })
  }

  expect field.herds[0].size() == 1
}
