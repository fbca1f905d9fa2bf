import ./ladybug { Ladybug }
import ./players { play_on }

// Dabs each fork on the way to a shoot where the other branch smells stronger.
fn Game.steer_to(edit self, goal: ShootId) {
  for shoot in @field.plant.tree.way_down(goal).reversed()[1..] {
    if @field.scents[shoot].milking <= @field.scents[tree.sibling(shoot)].milking + 500 {
      @dab(shoot) catch _ { return }
    }
  }
}

// Moves the worst placed herd to the youngest empty tip.
fn Game.move_a_herd(edit self) {
  (ground, herds, scents) = (@field.plant, @field.herds, @field.scents)
  idle = ground.sprouted().filter(it => scents[it].sign == :pass)
  poor =
    idle.filter(it => herds[it].size() > if ground.shoots[it].stage() == :fresh { 4 } else { 0 })
  empty = idle.filter(it => herds[it].size() == 0 and ground.shoots[it].age < 35 * second)
  from = poor.max_by(it => herds[it].size()) else return
  to = empty.min_by(it => ground.shoots[it].age) else return
  @lay_trail(from, to) catch _ { return }
  @steer_to(from)
}

// The moves of a steady player, who looks up every four seconds.
fn Game.tend(edit self, dabs: Bool, carries: Bool) {
  if @tick % (4 * second) != 0 { return }
  if carries and @tick % (8 * second) == 0 { @move_a_herd() }
  neediest = @field.plant.sprouted()
    .max_by(it => @field.herds[it].ripe_count() + if @field.is_raided(it) { 9 } else { 0 })
  if dabs and neediest is some(goal) { @steer_to(goal) }
}

fn play(seed: Seed, dabs: Bool, carries: Bool) -> Game {
  var game = Game(seed)
  while not game.is_over() {
    game.tend(dabs, carries)
    play_on(edit game, 1)
  }

  game
}

// Shows each tick of a tended season to the watcher, as the game before it and the game after.
fn watch(seed: Seed, watcher: fn(Game, Game)) {
  var game = Game(seed)
  while not game.is_over() {
    game.tend(true, true)
    before = game
    play_on(edit game, 1)
    watcher(before, game)
  }
}

test "the same seed and the same moves give the same season" {
  (one, other) = (play(5, true, true), play(5, true, true))
  expect one.colony == other.colony and one.field == other.field
}

test "carrying aphids pays, and dabbing as well pays more" {
  seed = each(1..=3)
  idle = play(seed, false, false).colony.stored
  carried = play(seed, false, true).colony.stored
  tended = play(seed, true, true).colony.stored
  expect idle < carried < tended and tended > 2 * idle
}

// Guards each herd that a ladybug makes for, and dabs the way to it.
fn Game.answer_ladybugs(edit self) {
  for shoot in @field.ladybugs.map(bug => bug.shoot) {
    if @field.scents[shoot].alarm == 0 {
      @lay_alarm(shoot) catch _ { return }
    }

    if @colony.guards_on(shoot) == 0 { @steer_to(shoot) }
  }
}

fn play_guarded(seed: Seed) -> Game {
  var game = Game(seed)
  while not game.is_over() {
    if game.tick % (2 * second) == 0 { game.answer_ladybugs() }
    game.tend(true, true)
    play_on(edit game, 1)
  }

  game
}

test "guarding against ladybugs pays more still, and saves nearly every aphid" {
  seed = each(1..=3)
  (tended, guarded) = (play(seed, true, true), play_guarded(seed))
  expect guarded.colony.stored > tended.colony.stored
  expect 10 * guarded.count(:eaten) < tended.count(:eaten)
}

test "left alone, the old route swallows the workforce" {
  var game = Game(each(1..=5))
  play_on(edit game, 12 * second)
  on_the_right = game.colony.ants.count(it => game.field.plant.tree.way_down(it.shoot).has(2))

  // Chance may send a scout the other way, but ripe drops are still waiting there.
  expect on_the_right <= 1 and game.field.herds[6].ripe_count() > 0
  expect game.field.scents[1].milking > 6000
}

test "a refused move says why" {
  var game = Game(1)
  expect game.dab(7) fails Refusal.no_such_shoot
  expect game.lay_trail(1, 7) fails Refusal.no_such_shoot
  expect game.lay_trail(1, 1) fails Refusal.same_shoot
  expect game.lay_trail(2, 3) fails Refusal.no_aphids
  game.field.herds[3] = Herd { drops: [0, 0, 0, 0, 0, 0] }
  expect game.lay_trail(1, 3) fails Refusal.no_room
  for _ in 0..9 { game.dab(2) }
  expect game.lay_trail(1, 4) fails Refusal.gland_dry
  game.dab(2)
  expect game.dab(2) fails Refusal.gland_dry
  play_on(edit game, season)
  expect game.dab(2) fails Refusal.season_over
}

test "alarm is refused for fall or too few dabs, and otherwise for want of a herd" {
  var game = Game(1)
  expect game.lay_alarm(none) fails Refusal.no_herd_picked
  for bare in [3, 7] { expect game.lay_alarm(bare) fails Refusal.nothing_to_guard }
  for _ in 0..8 { game.dab(2) }
  picked: ShootId? = each(none, some(1), some(3))
  expect game.lay_alarm(picked) fails Refusal.gland_dry
  play_on(edit game, season)
  expect game.lay_alarm(picked) fails Refusal.season_over
  expect game.alarms_laid == 0
}

test "alarm costs three dabs on any herd, fades evenly for 20 seconds, and can be renewed" {
  var game = Game(1)
  shoot = ShootId(each(tree.trunk, 1, 6))
  game.field.herds[shoot] = Herd(3)
  game.lay_alarm(shoot)
  expect game.gland == 7 * dab_cost
  play_on(edit game, 5 * second)
  expect game.field.scents[shoot].alarm == 15 * second
  game.lay_alarm(shoot)
  play_on(edit game, 20 * second - 1)
  expect game.field.scents[shoot].alarm == 1 and game.field.scents.sum(it => Int(it.alarm)) == 1
  play_on(edit game, 1)
  expect game.field.scents[shoot].alarm == 0 and game.alarms_laid == 2
}

test "a plant that has lost every aphid gets a new herd" {
  var game = Game(1)
  game.field.herds.fill(Herd {})
  play_on(edit game, first_raid + 1)
  expect game.aphid_count() == 1 and game.field.ladybugs.is_empty()
}

test "the aphid that flies to a bare plant has no drop until it has fed" {
  var game = Game(1)
  game.field.herds.fill(Herd {})
  play_on(edit game, first_raid + 1)
  expect game.field.herds.flat_map(it => it.drops) == [0]
}

test "a plant whose last aphid is being carried hasn't lost it, and gets no other" {
  var game = Game(1)
  game.field.herds.fill(Herd {})
  game.field.herds[1] = Herd(1)
  game.lay_trail(1, 6)
  while game.colony.aphids_on_the_way() == 0 { play_on(edit game, 1) }
  game.next_raid = game.tick
  play_on(edit game, 1)
  expect game.aphid_count() == 1
}

// Shoots are counted round those that have sprouted, so that most moves are accepted.
type Move = dab(u8) | carry(u8, u8) | guard(u8)

test "whatever the player does, every aphid and drop is accounted for" (
  seed: Seed,
  moves: [Move; 24],
) {
  set_time_limit(120s)
  var game = Game(seed)
  for move in moves {
    shoots = game.field.plant.sprouted()
    herds = shoots.filter(it => game.field.herds[it].size() > 0) + [ShootId(0)]
    _ = match move {
      :dab(at) => game.dab(shoots[at % shoots.size])
      :carry(from, to) => game.lay_trail(herds[from % herds.size], shoots[to % shoots.size])
      :guard(at) => game.lay_alarm(herds[at % herds.size])
    } catch _ {
      ()
    }

    play_on(edit game, 10 * second)

    expect game.aphid_count() == 8 + game.count(:born) - game.count(:eaten) - game.count(:flew_off)
    expect game.count(:stored) == game.colony.stored
    expect game.colony.ants.all(it => 0 <= it.height <= game.field.plant.shoots[it.shoot].length())
  }

  expect game.is_over()
}

test "all season, luck is the seed's own stream: fifty draws a tick, whatever happens" {
  seed = each(1, 42, 999)
  var stream = random.stream(seed, 1)
  watch(seed, (before, _) => {
    expect colony.lucks_to_come(before.ant_rng).0 == List.filled_by(50, _ => stream.below(1000))
  })
}

test "a ladybug that's still in the air doesn't change which way any ant goes" {
  var calm = Game(1), threatened = Game(1)
  threatened.next_raid = 0
  play_on(edit calm, ladybug.approach_time)
  play_on(edit threatened, ladybug.approach_time)
  expect threatened.count(:sighted) == 1 and threatened.colony.ants == calm.colony.ants
}

// Changes all that no ant can sense: what lives on the shoots that have no ant, the scent away from
// their forks, the plant's health and the player's gland.
fn Game.scramble_the_distance(edit self, edit dice: Rng) {
  shape = @field.plant.tree
  walked = @colony.ants.map(it => it.shoot)
  var smelled = copy walked
  for fork, stalk in shape.stalks {
    meeting = [stalk, tree.branches(fork).0, tree.branches(fork).1]
    if meeting.any(it => walked.has(it)) { smelled.extend(meeting) }
  }

  @gland = dice.below(full_gland)
  @field.ladybugs.retain(bug => bug.has_landed() and walked.has(bug.shoot))
  for shoot in @field.plant.sprouted() {
    @field.plant.shoots[shoot].vigor = dice.below(plant.full_vigor)
    if dice.chance(0.1) { @field.ladybugs.push(Ladybug { shoot, height: 0 }) }
    if walked.has(shoot) { continue }
    @field.herds[shoot] = Herd(dice.below(2) * dice.below(7))
    if dice.chance(0.2) {
      @field.ladybugs.push(Ladybug { shoot, height: 0, lands_in: 0 })
    }

    if smelled.has(shoot) { continue }
    @field.scents[shoot] = Scent {
      milking: dice.below(10_000),
      carrying: dice.below(10_000),
      alarm: dice.below(scent.alarm_time),
    }
  }
}

test "all season, the ants do the same whatever is out of their reach" {
  seed = each(1, 42, 999)
  var dice = random.new(seed)
  watch(seed, (before, after) => {
    var other = copy before
    other.scramble_the_distance(edit dice)
    play_on(edit other, 1)
    expect other.colony == after.colony
  })
}

test "all season, a drop is picked up beside its aphid, and is home or spilled within 12 seconds" {
  var ticks_carried = List.filled(colony.most_workers, 0)
  watch(each(1, 42, 999), (before, after) => {
    for i, was in before.colony.ants {
      ticks_carried[i] = if after.colony.ants[i].load == :drop { ticks_carried[i] + 1 } else { 0 }
      expect ticks_carried[i] <= 12 * second
      if ticks_carried[i] != 1 { continue }

      drops = before.field.herds[was.shoot].drops
      ripe_seats =
        List.filled_by(drops.size, seat => seat).filter(it => drops[it] >= herd.ripe_drop)
      expect ripe_seats.any(it => (before.field.seat_height(was.shoot, it) - was.height).abs() <= 2)
    }
  })
}

test "all season, scent weakens at every tick, except where an ant has a drop" {
  watch(each(1, 42, 999), (before, after) => {
    for shoot, was in before.field.scents {
      if before.colony.ants.any(it => it.shoot == shoot and it.load == :drop) { continue }
      expect after.field.scents[shoot].milking <= max(was.milking - 1, 0)
    }
  })
}

test "all season, workers hatch as the store grows, and a ladybug picks a herd that has none" {
  watch(each(1, 42, 999), (before, after) => {
    expect after.colony.ants.size == min(12 + after.colony.stored / 8, 50)
    if after.count(:sighted) == before.count(:sighted) { return }
    shoot = after.field.ladybugs.last()?.shoot else panic("there's no ladybug")
    expect after.field.herds[shoot].size() > 0
    expect after.field.ladybugs.count(it => it.shoot == shoot) == 1
  })
}

// These figures were recorded from the game, and not worked out. They show that seasons have
// changed, and not which version is right. If a change is meant, record them again.
test "seasons play out as they did" {
  (seed, is_tended, counts) = each(
    (1, false, [55, 55, 0, 19, 0, 0, 10, 0, 10, 17, 8, 1, 2]),
    (1, true, [221, 215, 0, 28, 47, 47, 39, 1, 13, 30, 11, 8, 0]),
    (42, false, [59, 58, 0, 8, 0, 0, 9, 1, 10, 15, 6, 0, 3]),
    (42, true, [286, 272, 3, 44, 60, 60, 55, 6, 13, 29, 10, 6, 0]),
    (999, false, [61, 59, 0, 11, 0, 0, 10, 0, 9, 17, 5, 1, 3]),
    (999, true, [226, 218, 0, 35, 55, 55, 41, 4, 13, 36, 11, 10, 0]),
  )

  game = play(seed, is_tended, is_tended)
  expect Kind.all.map(kind => game.count(kind)) == counts
}

// Boils down where every ant and ladybug is, and each shoot's drops and scent.
fn Game.fingerprint(self) -> Int {
  numbers = @colony.ants.flat_map(it => [Int(it.shoot), it.height, Int(it.load), it.busy])
    + @field.ladybugs.flat_map(it => [Int(it.shoot), it.height, it.lands_in])
    + @field.herds.flat_map(it => it.drops)
    + @field.scents.flat_map(it => [Int(it.milking), Int(it.carrying)])
  var sum = @colony.stored
  for number in numbers { sum = (sum * 31 + number) % 1_000_000_007 }
  sum
}

fn opening(seed: Seed, is_tended: Bool) -> Int {
  var game = Game(seed)
  while not game.field.ladybugs.any(bug => bug.has_landed()) {
    game.tend(is_tended, is_tended)
    play_on(edit game, 1)
  }

  game.fingerprint()
}

// These were recorded before there were guards, and aren't to be recorded again for them.
test "with no alarm, forty plants play as they always have until the first ladybug lands" {
  set_time_limit(120s)
  (is_tended, recorded) = each((false, 20_377_589_563), (true, 20_491_160_886))
  expect List.filled_by(40, i => opening(1 + 25 * i, is_tended)).sum() == recorded
}

// These were recorded before there was a last call, and aren't to be recorded again for it.
test "ten plants reach fall just as they always have, whether they're left alone or guarded" {
  set_time_limit(120s)
  (is_guarded, recorded) = each((false, 5_241_708_127), (true, 3_583_953_246))
  seasons = List.filled_by(10, i => if is_guarded {
    play_guarded(1 + 100 * i)
  } else {
    play(1 + 100 * i, false, false)
  })

  expect seasons.sum(game => game.fingerprint()) == recorded
}

test "the last call brings in an untended plant's drops, and they count in September" {
  (seed, at_fall, en_route, september, ends_from, ends_by) =
    each((1, 55, 0, 1, 0, 0), (42, 58, 1, 7, 61, 105), (2, 63, 2, 3, 151, 174))

  var game = play(seed, false, false)
  expect (game.colony.stored, game.colony.drops_on_the_way()) == (at_fall, en_route)
  expect game.is_last_call() == (en_route > 0)
  play_on(edit game, 10 * second)
  expect game.is_finished() and ends_from <= game.overtime <= ends_by
  expect (game.colony.stored, game.late_drops) == (at_fall + en_route, en_route)
  expect game.count_in(:september, :stored) == september
}

// How many ticks an ant takes to store its drop, if nothing gets in its way. Each fork takes one,
// and so does putting the drop down.
fn ticks_to_store(worker: Ant, ground: Plant) -> Int {
  below = ground.tree.way_down(worker.shoot)[1..]
  walk = worker.height.ceil_div(4) + below.sum(it => 1 + ground.shoots[it].length().ceil_div(4))
  worker.busy + walk + 1
}

test "at last call each drop comes in when its walk is done, for six seconds, and nothing else stirs" {
  set_time_limit(120s)
  var stranded = 0, cut_short = 0, still_picking_up = 0
  for seed in 1..=12 {
    fall = play_guarded(seed)
    laden = fall.colony.ants.filter(it => it.load == :drop)
    due = laden.map(it => ticks_to_store(it, fall.field.plant))
    var game = copy fall
    for ticks in 1..=200 {
      expect game.is_last_call() == (ticks <= 180 and due.any(it => it >= ticks))
      expect game.advance().all(it => it.kind == :stored)
      late = due.count(it => it <= min(ticks, 180))
      expect (game.colony.stored, game.late_drops) == (fall.colony.stored + late, late)
      expect game.count_in(:september, :stored) == fall.count_in(:september, :stored) + late
    }

    expect game.field == fall.field and (game.tick, game.gland) == (season, fall.gland)
    expect (game.colony.milked, game.colony.spilled) == (fall.colony.milked, fall.colony.spilled)
    expect game.colony.ants.size == fall.colony.ants.size
    for i, was in fall.colony.ants { expect was.load == :drop or game.colony.ants[i] == was }
    stranded += game.colony.drops_on_the_way()
    cut_short += Int(game.overtime < 180)
    still_picking_up += laden.count(it => it.busy > 0)
  }

  expect stranded > 0 and cut_short > 0 and still_picking_up > 0
}

// Plant 42 at fall, with a ladybug between its last drop and the nest.
pub fn fall_with_a_ladybug_in_the_way() -> Game {
  var game = play(42, false, false)
  game.field.ladybugs.push(Ladybug { shoot: tree.trunk, height: 100, lands_in: 0 })
  game
}

test "at last call an ant takes its drop past a ladybug, without a bite or a pause" {
  var game = fall_with_a_ladybug_in_the_way()
  bugs = copy game.field.ladybugs
  due = game.colony.ants
    .filter(it => it.load == :drop)
    .map(it => ticks_to_store(it, game.field.plant))
  play_on(edit game, 10 * second)
  expect game.colony.stored == 59 and [game.overtime] == due and game.field.ladybugs == bugs
}

test "a drop that's stored in the last call's last tick counts, and one a stride behind doesn't" {
  var game = play(2, false, false)
  game.overtime = each(158, 159, 160)

  // The nearer of this plant's two drops needs 21 ticks.
  is_in_time = game.overtime + 21 <= 6 * second
  play_on(edit game, 10 * second)
  expect (game.late_drops, game.colony.drops_on_the_way())
    == if is_in_time { (1, 1) } else { (0, 2) }
}

test "no scent can be laid during the last call" {
  var game = play(42, false, false)
  play_on(edit game, second)
  expect game.is_last_call()
  expect game.dab(1) fails Refusal.season_over
  expect game.lay_trail(29, 1) fails Refusal.season_over
  expect game.lay_alarm(29) fails Refusal.season_over
}
