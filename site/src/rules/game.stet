// One season on one plant. The player's only moves are to lay one of three scents.
import random { Rng }
import ./ant { Ant }
import ./calendar { Month, season, second }
import ./colony { Colony }
import ./event { Event, Kind }
import ./herd { Herd }
import ./layout { Seed, Stem }
import ./pasture { Pasture }
import ./plant { Plant }
import ./scent { Scent }
import ./tree { ShootId }

// The gland that the player's scent comes from refills by one at each tick.
pub const dab_cost = 30
pub const trail_cost = 2 * dab_cost
pub const alarm_cost = 3 * dab_cost
pub const full_gland = 10 * dab_cost

// The shoots that have herds in spring: the trunk's left branch, and the rightmost tip.
pub const old_herd = 1
pub const far_herd = 6

const dab_strength = 3500
const first_raid = 28 * second

pub type Refusal =
  | fall_has_come
  | gland_dry
  | no_such_shoot
  | no_aphids
  | same_shoot
  | no_room
  | no_herd_picked
  | nothing_to_guard

// `tick` stops at fall, and the ticks of the last call are counted in `overtime`.
pub type Game {
  pub readonly seed: Seed,
  pub readonly stems: List<Stem>,
  pub readonly field: Pasture,
  pub readonly colony: Colony,
  pub readonly tick: Int = 0,
  pub readonly overtime: Int = 0,
  pub readonly late_drops: Int = 0,
  pub readonly gland: Int = full_gland,
  pub readonly alarms_laid: Int = 0,
  counts: Map<(Month, Kind), Int> = Map(),
  next_raid: Int = first_raid,
  ant_rng: Rng,
  ladybug_rng: Rng,
}
  // A shoot has no guard once its alarm is gone.
  claim every worker in @colony.ants {
    not worker.is_guard or @field.scents[worker.shoot].alarm > 0
  }

pub fn Game.new(seed: Seed) -> Game {
  claim result.colony.stored == 0 and result.colony.drops_on_the_way() == 0
  claim result.overtime == 0 and result.late_drops == 0

  plan = layout.plan(seed)
  var field = Pasture(Plant(plan))

  // The ants begin with a habit. It leads to an old shoot on the left, while a better herd on the
  // right goes unmilked.
  field.herds[old_herd] = Herd(5)
  for shoot in [tree.trunk, old_herd] { field.scents[shoot].add_milking(6000) }
  field.herds[far_herd] = Herd(3)
  Game {
    seed,
    stems: plan.stems,
    field,
    colony: Colony(),
    ant_rng: random.stream(seed, 1),
    ladybug_rng: random.stream(seed, 2),
  }
}

// What the colony would store on this plant if the player did nothing.
pub fn untended_harvest(seed: Seed) -> Int {
  var game = Game(seed)
  while not game.is_finished() { _ = game.advance() }
  game.colony.stored
}

// Fall comes first, then any last call, and then the game is finished.
pub fn Game.has_fall_come(self) -> Bool { @tick >= season }
pub fn Game.is_finished(self) -> Bool { @has_fall_come() and not @is_last_call() }

pub fn Game.is_last_call(self) -> Bool {
  // It runs from fall, for just as long as an ant has a drop, and six seconds at most.
  spec has_a_drop = any worker in @colony.ants { worker.load == :drop }
  claim result == (@tick >= season and @overtime < 6 * second and has_a_drop)

  @has_fall_come() and @overtime < calendar.last_call and @colony.drops_on_the_way() > 0
}

pub fn Game.ticks_played(self) -> Int { @tick + @overtime }

pub fn Game.aphid_count(self) -> Int { @field.aphid_count() + @colony.aphids_on_the_way() }

// How often this happened in one month, and in the whole season so far.
pub fn Game.count_in(self, month: Month, kind: Kind) -> Int { @counts.get((month, kind)) else 0 }
pub fn Game.count(self, kind: Kind) -> Int { Month.all.sum(month => @count_in(month, kind)) }

// Adds milking scent to a shoot.
pub fn Game.dab(edit self, shoot: ShootId) {
  claim differs_only_in_scent(old self, self) and @alarms_laid == old @alarms_laid
  claim if fails { identical(self, old self) }
  claim succeeds == (can_spend(old self, dab_cost) and @field.plant.shoots[shoot].has_sprouted())
  claim if succeeds { @gland == old @gland - dab_cost }
  claim fails or every id, was in old @field.scents {
    laid = if id == shoot { dab_strength } else { 0 }
    @field.scents[id] == Scent { ..was, milking: min(was.milking + laid, scent.strongest) }
  }

  if not @field.plant.shoots[shoot].has_sprouted() { fail Refusal.no_such_shoot }
  @spend(dab_cost)
  @field.scents[shoot].add_milking(dab_strength)
}

// Lays a trail that asks the ants to carry aphids from one shoot to another.
pub fn Game.lay_trail(edit self, from: ShootId, to: ShootId) {
  claim differs_only_in_scent(old self, self) and @alarms_laid == old @alarms_laid
  claim if fails { identical(self, old self) }
  claim succeeds == (can_spend(old self, trail_cost) and can_carry(@field, from, to))
  claim if succeeds { @gland == old @gland - trail_cost }
  claim fails or scent.has_new_trail(old @field.scents, @field.scents, @field.plant.tree, from, to)

  if not @field.plant.shoots[to].has_sprouted() { fail Refusal.no_such_shoot }
  if from == to { fail Refusal.same_shoot }
  if @field.herds[from].size() == 0 { fail Refusal.no_aphids }
  if not @field.herds[to].has_room() { fail Refusal.no_room }
  @spend(trail_cost)
  scent.lay_carrying_trail(edit @field.scents, @field.plant.tree, from, to)
}

// Lays alarm on the shoot that the player has picked, if any, so that ants there stand guard.
pub fn Game.lay_alarm(edit self, picked: ShootId?) {
  claim differs_only_in_scent(old self, self)
  claim if fails { identical(self, old self) }
  claim succeeds
    == (can_spend(old self, alarm_cost) and picked is some(it) and @field.herds[it].size() > 0)
  claim if succeeds {
    @gland == old @gland - alarm_cost and @alarms_laid == old @alarms_laid + 1
  }

  claim fails or every id, was in old @field.scents {
    @field.scents[id] == if picked == id { Scent { ..was, alarm: 20 * second } } else { was }
  }

  // Fall and too few dabs are the reasons to give first, so the gland is checked before the herd.
  @check_gland(alarm_cost)
  shoot = picked else fail Refusal.no_herd_picked
  if @field.herds[shoot].size() == 0 { fail Refusal.nothing_to_guard }
  @gland -= alarm_cost
  @field.scents[shoot].alarm = scent.alarm_time
  @alarms_laid += 1
}

// A move touches no ant, aphid, drop or ladybug, and doesn't change the luck to come.
spec fn differs_only_in_scent(before: Game, after: Game) -> Bool {
  field = Pasture { ..before.field, scents: after.field.scents }
  identical(after, Game { ..before, field, gland: after.gland, alarms_laid: after.alarms_laid })
}

spec fn can_spend(game: Game, cost: Int) -> Bool { game.tick < season and game.gland >= cost }

spec fn can_carry(field: Pasture, from: ShootId, to: ShootId) -> Bool {
  from != to
    and field.plant.shoots[to].has_sprouted()
    and field.herds[from].size() > 0
    and field.herds[to].size() < herd.largest_herd
}

fn Game.check_gland(self, cost: Int) {
  if @has_fall_come() { fail Refusal.fall_has_come }
  if @gland < cost { fail Refusal.gland_dry }
}

fn Game.spend(edit self, cost: Int) {
  @check_gland(cost)
  @gland -= cost
}

// Plays one tick, and returns what happened in it.
pub fn Game.advance(edit self) -> List<Event> {
  // The score grows only by the drops that ants have brought into the nest by the end of the last
  // call.
  claim if (old self).is_finished() {
    identical(self, old self)
  } else {
    @colony.stored == old @colony.stored + (old @colony.ants).count(is_in_the_nest_with_a_drop)
  }

  // The last call's ticks and drops are counted, and no others.
  spec is_late = (old self).is_last_call()
  claim @overtime == old @overtime + Int(is_late)
  claim @late_drops
    == old @late_drops + if is_late { @colony.stored - old @colony.stored } else { 0 }

  // Nothing is milked, spilled or eaten in it. The ants with drops walk home, and all else stands
  // still.
  claim not is_late or differs_only_in_colony(old self, self)
  claim not is_late
    or (@colony.milked == old @colony.milked and @colony.spilled == old @colony.spilled)
  claim not is_late or @colony.ants.size == old @colony.ants.size
  claim not is_late or every i, was in old @colony.ants {
    colony.answers_last_call(was, @colony.ants[i], old @field.plant)
  }

  // No ant is lost or takes a shortcut, and a new one starts empty in the nest.
  claim @colony.ants.size >= old @colony.ants.size
  claim every i, worker in @colony.ants {
    match (old @colony.ants).get(i) {
      some(was) => ant.is_one_stride(was, worker, old @field.plant)
      none => worker == Ant {}
    }
  }

  // Each drop that an ant picks up is a ripe one that the herds no longer have.
  claim (old self).has_fall_come()
    or @colony.milked - old @colony.milked
      <= (old @field).ripe_drops() - (old self).field_after_work().ripe_drops()

  // Each ant walks by the scent and its seeded luck, unless it's a guard or has a chore where it
  // stands. Before and after that, nothing about it changes but whether it's a guard.
  spec posted = (old self).colony_before_work().ants
  spec moved = (old self).colony_after_work().ants
  claim (old self).has_fall_come() or every turn in 0..old @colony.ants.size {
    colony.took_its_turn(posted, moved[..turn + 1], old @field, old @ant_rng)
  }

  claim (old self).has_fall_come() or every i, was in old @colony.ants {
    ant.is_alike_but_for_duty(was, posted[i])
      and ant.is_alike_but_for_duty(moved[i], @colony.ants[i])
  }

  // A guard stays one, and on its shoot, for just as long as there's alarm there.
  claim every i, was in old @colony.ants {
    now = @colony.ants[i]
    if was.is_guard {
      now.shoot == was.shoot and now.is_guard == (@field.scents[was.shoot].alarm > 0)
    }
  }

  // No aphid is eaten on a shoot that has a guard, at either end of the tick.
  claim (old self).has_fall_come() or every worker in old @colony.ants {
    if worker.is_guard {
      is_spared((old self).field_after_work(), @field, worker.shoot)
    }
  }

  claim (old self).has_fall_come() or every worker in @colony.ants {
    if worker.is_guard {
      is_spared((old self).field_after_work(), @field, worker.shoot)
    }
  }

  // Every tick uses up the same draws, so nothing that happens in it changes the luck to come.
  claim (old self).has_fall_come() or identical(@ant_rng, colony.lucks_to_come(old @ant_rng).1)

  // Once the ants have milked and moved them, the herds make drops from their own shares of the
  // sap.
  claim (old self).has_fall_come() or every shoot: ShootId {
    pasture.has_fed_on_its_share((old self).field_after_work(), @field, shoot)
  }

  // A herd starts with no ant's help only if there wasn't an aphid left, on the plant or in an
  // ant's jaws.
  claim (old self).has_fall_come() or every shoot: ShootId {
    was_empty = (old self).field_after_work().herds[shoot].size() == 0
    if was_empty and @field.herds[shoot].size() > 0 { (old self).aphid_count() == 0 }
  }

  // Each shoot's scent gains what ants with drops lay on it and nothing else, and then fades.
  claim (old self).has_fall_come() or every shoot: ShootId {
    laid = colony.scent_laid(old @colony.ants, @colony.ants, shoot, old @colony.ants.size)
    scent.has_faded((old @field.scents)[shoot], @field.scents[shoot], laid)
  }

  // So no scent lingers on a shoot where nobody is carrying a drop.
  claim (old self).has_fall_come() or every shoot, was in old @field.scents {
    now = @field.scents[shoot]
    is_renewed = any worker in old @colony.ants { worker.load == :drop and worker.shoot == shoot }
    (now.milking == 0 or now.milking < was.milking or is_renewed)
      and (now.carrying == 0 or now.carrying < was.carrying)
      and (now.alarm == 0 or now.alarm < was.alarm)
  }

  // The player's scent comes back only with time, and only until the gland is full.
  claim (old self).has_fall_come()
    or (@tick == old @tick + 1 and @gland == min(old @gland + 1, full_gland))

  if @is_finished() { return [] }
  if @has_fall_come() {
    arrivals = @play_last_call()
    prove every i, was in old @colony.ants {
      colony.answers_last_call(was, @colony.ants[i], old @field.plant)
    }

    return arrivals
  }

  prove not is_late
  @colony.post_guards(@field.scents)
  prove @colony.aphids_on_the_way() == (old @colony).aphids_on_the_way()
  var events = @colony.work(edit @field, edit @ant_rng)
  @colony.hatch()

  // A plant that goes bare later in this tick gets its new aphid at the next visit.
  is_bare = @aphid_count() == 0
  prove is_bare == ((old self).aphid_count() == 0)
  prove not is_bare or every shoot: ShootId { @field.herds[shoot].size() == 0 }
  spec worked = @field
  prove identical(worked, (old self).field_after_work())

  // Guards are dismissed only after the hunt, so they cover the last tick of their alarm too.
  guarded = @colony.guarded_shoots()
  prove every worker in old @colony.ants { not worker.is_guard or guarded.has(worker.shoot) }
  events.append(@field.pass_time(@tick, guarded: guarded))
  prove every shoot in guarded { is_spared(worked, @field, shoot) }
  prove every shoot: ShootId { pasture.has_fed_on_its_share(worked, @field, shoot) }
  prove not is_bare or @field.aphid_count() == 0
  @colony.dismiss_guards(@field.scents)
  events.append(@field.let_ladybugs_move_on(edit @ladybug_rng))
  if @tick >= @next_raid {
    // Visitors come every 24 seconds in spring, and twice as often by fall.
    @next_raid += 24 * second - 12 * second * @tick / season
    visitor = if is_bare {
      found_a_herd(edit @field)
    } else {
      send_ladybug(edit @field, edit @ladybug_rng)
    }

    if visitor is some(arrival) { events.push(arrival) }
  }

  // A visitor takes no aphid, and leaves the herds' drops as the sap made them.
  prove every shoot in guarded { is_spared(worked, @field, shoot) }
  prove every shoot in guarded { is_spared((old self).field_after_work(), @field, shoot) }
  prove every shoot: ShootId { pasture.has_fed_on_its_share(worked, @field, shoot) }
  prove every shoot: ShootId {
    pasture.has_fed_on_its_share((old self).field_after_work(), @field, shoot)
  }

  @tally(events)
  @gland = min(@gland + 1, full_gland)
  @tick += 1
  events
}

fn Game.play_last_call(edit self) -> List<Event> {
  stored = @colony.stored
  events = @colony.bring_in_drops(@field.plant, @field.scents)
  @tally(events)
  @late_drops += @colony.stored - stored
  @overtime += 1
  events
}

fn Game.tally(edit self, events: [Event]) {
  for it in events {
    @counts.get_or_insert((calendar.month(@tick), it.kind), 0) += 1
  }
}

// This doesn't call `is_delivering`, so that a slip there can't change the claim too.
spec fn is_in_the_nest_with_a_drop(worker: Ant) -> Bool {
  worker.load == :drop and worker.shoot == tree.trunk and worker.height <= 0
}

// The plant, the herds, the ladybugs, the scent, the date, the gland and the luck are as they were.
spec fn differs_only_in_colony(before: Game, after: Game) -> Bool {
  (overtime, late_drops) = (after.overtime, after.late_drops)
  identical(after, Game {
    ..before,
    colony: after.colony,
    counts: after.counts,
    overtime,
    late_drops,
  })
}

// The herd has as many aphids as it would have with no ladybug.
spec fn is_spared(before: Pasture, after: Pasture, shoot: ShootId) -> Bool {
  after.herds[shoot].size() >= before.size_if_unraided(shoot)
}

// These three are for claims to call. They give the colony and the field partway through the next
// tick, once the guards are posted, and once the ants have moved too.
fn Game.colony_before_work(self) -> Colony {
  var ants = @colony
  ants.post_guards(@field.scents)
  ants
}

fn Game.colony_after_work(self) -> Colony {
  var ants = @colony_before_work(), field = @field, rng = @ant_rng
  _ = ants.work(edit field, edit rng)
  ants
}

fn Game.field_after_work(self) -> Pasture {
  var ants = @colony_before_work(), field = @field, rng = @ant_rng
  _ = ants.work(edit field, edit rng)
  field
}

// A winged aphid settles on the youngest shoot.
fn found_a_herd(edit field: Pasture) -> Event? {
  proved require field.aphid_count() == 0
  claim every id: ShootId { field.herds[id].drops.all(drop => drop == 0) }

  shoot = try field.plant.sprouted().min_by(it => field.plant.shoots[it].age)
  field.herds[shoot] = Herd { drops: [0] }
  Event { kind: :born, shoot, height: field.seat_height(shoot, 0) }
}

// A ladybug makes for one of the herds, unless each has one already.
fn send_ladybug(edit field: Pasture, edit rng: Rng) -> Event? {
  claim identical(field, Pasture { ..old field, ladybugs: field.ladybugs })

  bug = try field.next_raider(edit rng)
  field.ladybugs.push(bug)
  Event { kind: :sighted, shoot: bug.shoot, height: bug.height }
}
