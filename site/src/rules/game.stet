// One season on one plant. The player's only moves are to lay one of three scents.
import random { Rng }
import ./ant { Ant }
import ./calendar { Month, season, second }
import ./colony { Colony }
import ./event { Event, Kind }
import ./herd { Herd }
import ./layout { Seed, Stem }
import ./pasture { Pasture }
import ./plant { Plant }
import ./scent { Scent }
import ./tree { ShootId }

// The gland that the player's scent comes from refills by one at each tick.
pub const dab_cost = 30
pub const trail_cost = 2 * dab_cost
pub const alarm_cost = 3 * dab_cost
pub const full_gland = 10 * dab_cost

// The shoots that have herds in spring: the trunk's left branch, and the rightmost tip.
pub const old_herd = 1
pub const far_herd = 6

const dab_strength = 3500
const first_visit = 28 * second

pub type Refusal =
  | fall_has_come
  | gland_dry
  | no_such_shoot
  | no_aphids
  | same_shoot
  | no_room
  | no_herd_picked
  | nothing_to_guard

// `tick` stops at fall, and the ticks of the last call are counted in `overtime`.
pub type Game {
  pub readonly seed: Seed,
  pub readonly stems: List<Stem>,
  pub readonly field: Pasture,
  pub readonly colony: Colony,
  pub readonly tick: Int = 0,
  pub readonly overtime: Int = 0,
  pub readonly late_drops: Int = 0,
  pub readonly gland: Int = full_gland,
  pub readonly alarms_laid: Int = 0,
  counts: Map<(Month, Kind), Int> = Map(),
  next_visit: Int = first_visit,
  ant_rng: Rng,
  ladybug_rng: Rng,
}
  // A shoot has no guard once its alarm is gone.
  claim every worker in @colony.ants {
    not worker.is_guard or @field.scents[worker.shoot].alarm > 0
  }

pub fn Game.new(seed: Seed) -> Game {
  claim result.colony.stored == 0 and result.colony.drops_on_the_way() == 0
  claim result.overtime == 0 and result.late_drops == 0

  plan = layout.plan(seed)
  var field = Pasture(Plant(plan))

  // The ants begin with a habit. It leads to an old shoot on the left, while a better herd on the
  // right goes unmilked.
  field.herds[old_herd] = Herd(5)
  for shoot in [tree.trunk, old_herd] { field.scents[shoot].add_milking(6000) }
  field.herds[far_herd] = Herd(3)
  Game {
    seed,
    stems: plan.stems,
    field,
    colony: Colony(),
    ant_rng: random.stream(seed, 1),
    ladybug_rng: random.stream(seed, 2),
  }
}

// What the colony would store on this plant if the player did nothing.
pub fn untended_harvest(seed: Seed) -> Int {
  var game = Game(seed)
  while not game.is_finished() { _ = game.advance() }
  game.colony.stored
}

// Fall comes first, then any last call, and then the game is finished.
pub fn Game.has_fall_come(self) -> Bool { @tick >= season }
pub fn Game.is_finished(self) -> Bool { @has_fall_come() and not @is_last_call() }

pub fn Game.is_last_call(self) -> Bool {
  // It runs from fall, for just as long as an ant has a drop, and six seconds at most.
  spec has_a_drop = any worker in @colony.ants { worker.load == :drop }
  claim result == (@tick >= season and @overtime < 6 * second and has_a_drop)

  @has_fall_come() and @overtime < calendar.last_call and @colony.drops_on_the_way() > 0
}

pub fn Game.ticks_played(self) -> Int { @tick + @overtime }

pub fn Game.aphid_count(self) -> Int { @field.aphid_count() + @colony.aphids_on_the_way() }

// How often this happened in one month, and in the whole season so far.
pub fn Game.count_in(self, month: Month, kind: Kind) -> Int { @counts.get((month, kind)) else 0 }
pub fn Game.count(self, kind: Kind) -> Int { Month.all.sum(month => @count_in(month, kind)) }

// Adds milking scent to a shoot.
pub fn Game.dab(edit self, shoot: ShootId) {
  claim differs_only_in_scent(old self, self) and @alarms_laid == old @alarms_laid
  claim if fails { identical(self, old self) }
  claim succeeds == (can_spend(old self, dab_cost) and @field.plant.shoots[shoot].has_sprouted())
  claim if succeeds { @gland == old @gland - dab_cost }
  claim fails or every id, was in old @field.scents {
    laid = if id == shoot { dab_strength } else { 0 }
    @field.scents[id] == Scent { ..was, milking: min(was.milking + laid, scent.strongest) }
  }

  if not @field.plant.shoots[shoot].has_sprouted() { fail Refusal.no_such_shoot }
  @spend(dab_cost)
  @field.scents[shoot].add_milking(dab_strength)
}

// Lays a trail that asks the ants to carry aphids from one shoot to another.
pub fn Game.lay_trail(edit self, from: ShootId, to: ShootId) {
  claim differs_only_in_scent(old self, self) and @alarms_laid == old @alarms_laid
  claim if fails { identical(self, old self) }
  claim succeeds == (can_spend(old self, trail_cost) and can_carry(@field, from, to))
  claim if succeeds { @gland == old @gland - trail_cost }
  claim fails or scent.has_new_trail(old @field.scents, @field.scents, @field.plant.tree, from, to)

  if not @field.plant.shoots[to].has_sprouted() { fail Refusal.no_such_shoot }
  if from == to { fail Refusal.same_shoot }
  if @field.herds[from].size() == 0 { fail Refusal.no_aphids }
  if not @field.herds[to].has_room() { fail Refusal.no_room }
  @spend(trail_cost)
  scent.lay_carrying_trail(edit @field.scents, @field.plant.tree, from, to)
}

// Lays alarm on the shoot that the player has picked, if any, so that ants there stand guard.
pub fn Game.lay_alarm(edit self, picked: ShootId?) {
  claim differs_only_in_scent(old self, self)
  claim if fails { identical(self, old self) }
  claim succeeds
    == (can_spend(old self, alarm_cost) and picked is some(it) and @field.herds[it].size() > 0)
  claim if succeeds {
    @gland == old @gland - alarm_cost and @alarms_laid == old @alarms_laid + 1
  }

  claim fails or every id, was in old @field.scents {
    @field.scents[id] == if picked == id { Scent { ..was, alarm: 20 * second } } else { was }
  }

  // Fall and too few dabs are the reasons to give first, so the gland is checked before the herd.
  @check_gland(alarm_cost)
  shoot = picked else fail Refusal.no_herd_picked
  if @field.herds[shoot].size() == 0 { fail Refusal.nothing_to_guard }
  @gland -= alarm_cost
  @field.scents[shoot].alarm = scent.alarm_time
  @alarms_laid += 1
}

// A move touches no ant, aphid, drop or ladybug, and doesn't change the luck to come.
spec fn differs_only_in_scent(before: Game, after: Game) -> Bool {
  field = Pasture { ..before.field, scents: after.field.scents }
  identical(after, Game { ..before, field, gland: after.gland, alarms_laid: after.alarms_laid })
}

spec fn can_spend(game: Game, cost: Int) -> Bool { game.tick < season and game.gland >= cost }

spec fn can_carry(field: Pasture, from: ShootId, to: ShootId) -> Bool {
  from != to
    and field.plant.shoots[to].has_sprouted()
    and field.herds[from].size() > 0
    and field.herds[to].size() < herd.largest_herd
}

fn Game.check_gland(self, cost: Int) {
  if @has_fall_come() { fail Refusal.fall_has_come }
  if @gland < cost { fail Refusal.gland_dry }
}

fn Game.spend(edit self, cost: Int) {
  @check_gland(cost)
  @gland -= cost
}

// Plays one tick, and returns what happened in it.
pub fn Game.advance(edit self) -> List<Event> {
  // A tick is one of three kinds. The rules that these name are at the end of this file.
  claim if not (old self).has_fall_come() {
    is_ordinary_tick(old self, self)
      and every shoot: ShootId { is_ordinary_tick_on(shoot, old self, self) }
  }

  claim if (old self).is_last_call() { is_last_call_tick(old self, self) }
  claim if (old self).is_finished() { identical(self, old self) }

  // These hold whichever it is.
  claim ants_took_no_shortcut(old self, self)
  claim guards_kept_their_posts(old self, self)

  if @is_finished() { return [] }
  if @has_fall_come() { @play_last_call() } else { @play_ordinary_tick() }
}

fn Game.play_ordinary_tick(edit self) -> List<Event> {
  proved require not @has_fall_come()
  claim is_ordinary_tick(old self, self)
  claim every shoot: ShootId { is_ordinary_tick_on(shoot, old self, self) }
  claim ants_took_no_shortcut(old self, self) and guards_kept_their_posts(old self, self)

  @colony.post_guards(@field.scents)
  spec posted = @colony
  var events = @colony.work(edit @field, edit @ant_rng)
  spec worked = @field
  @colony.hatch()

  // A plant that goes bare later in this tick gets its new aphid at the next visit.
  is_bare = @aphid_count() == 0

  // Guards are dismissed only after the hunt, so they cover the last tick of their alarm too.
  guarded = @colony.guarded_shoots()
  events.append(@field.pass_time(@tick, guarded: guarded))
  spec fed = @field
  @colony.dismiss_guards(@field.scents)
  events.append(@field.let_ladybugs_move_on(edit @ladybug_rng))
  if @admit_visitor(is_bare) is some(arrival) { events.push(arrival) }

  @tally(events)
  @gland = min(@gland + 1, full_gland)
  @tick += 1

  // The rest only helps the prover. The ants' work neither loses an aphid nor makes one.
  prove posted.aphids_on_the_way() == (old @colony).aphids_on_the_way()
  prove is_bare == ((old self).aphid_count() == 0)
  prove not is_bare or every shoot: ShootId { worked.herds[shoot].size() == 0 }
  prove identical(worked, (old self).field_after_work())

  // A visitor changes no scent, takes no aphid, and leaves the drops as the sap made them.
  prove identical(@field.scents, fed.scents)
  prove every shoot: ShootId { scent_faded(shoot, old self, self) }
  prove every shoot: ShootId { no_scent_lingered(shoot, old self, self) }
  prove every worker in old @colony.ants { not worker.is_guard or guarded.has(worker.shoot) }
  prove every shoot in guarded { is_spared(worked, fed, shoot) }
  prove every shoot in guarded { is_spared(worked, @field, shoot) }
  prove every shoot: ShootId { pasture.has_fed_on_its_share(worked, fed, shoot) }
  prove every shoot: ShootId { pasture.has_fed_on_its_share(worked, @field, shoot) }
  events
}

// Visitors come every 24 seconds in spring, and twice as often by fall. A bare plant gets an aphid,
// and any other a ladybug.
fn Game.admit_visitor(edit self, is_bare: Bool) -> Event? {
  proved require not is_bare or @field.aphid_count() == 0

  if @tick < @next_visit { return none }
  @next_visit += 24 * second - 12 * second * @tick / season
  if is_bare { found_a_herd(edit @field) } else { send_ladybug(edit @field, edit @ladybug_rng) }
}

// A winged aphid settles on the youngest shoot.
fn found_a_herd(edit field: Pasture) -> Event? {
  proved require field.aphid_count() == 0
  claim every id: ShootId { field.herds[id].drops.all(drop => drop == 0) }

  shoot = try field.plant.sprouted().min_by(it => field.plant.shoots[it].age)
  field.herds[shoot] = Herd { drops: [0] }
  Event { kind: :born, shoot, height: field.seat_height(shoot, 0) }
}

// A ladybug makes for one of the herds, unless each has one already.
fn send_ladybug(edit field: Pasture, edit rng: Rng) -> Event? {
  claim identical(field, Pasture { ..old field, ladybugs: field.ladybugs })

  bug = try field.next_raider(edit rng)
  field.ladybugs.push(bug)
  Event { kind: :sighted, shoot: bug.shoot, height: bug.height }
}

fn Game.play_last_call(edit self) -> List<Event> {
  stored = @colony.stored
  events = @colony.bring_in_drops(@field.plant, @field.scents)
  @tally(events)
  @late_drops += @colony.stored - stored
  @overtime += 1
  events
}

fn Game.tally(edit self, events: [Event]) {
  for it in events {
    @counts.get_or_insert((calendar.month(@tick), it.kind), 0) += 1
  }
}

// The rest is what's claimed of a tick. Each rule compares the game before it with the game after.

// A tick before fall, as a whole and then on one shoot.
spec fn is_ordinary_tick(before: Game, after: Game) -> Bool {
  stored_what_reached_the_nest(before, after)
    and milked_only_ripe_drops(before, after)
    and ants_went_by_scent_and_luck(before, after)
    and time_passed(before, after)
}

spec fn is_ordinary_tick_on(shoot: ShootId, before: Game, after: Game) -> Bool {
  guards_spared_the_herd(shoot, before, after)
    and herd_fed_on_its_share(shoot, before, after)
    and herd_started_only_on_a_bare_plant(shoot, before, after)
    and scent_faded(shoot, before, after)
    and no_scent_lingered(shoot, before, after)
}

// Nothing is milked, spilled or eaten. The ants with drops walk home, and all else stands still.
// The tick and its drops are counted as the last call's.
spec fn is_last_call_tick(before: Game, after: Game) -> Bool {
  (was, now) = (before.colony, after.colony)
  stored_what_reached_the_nest(before, after)
    and differs_only_in_colony(before, after)
    and (now.milked, now.spilled, now.ants.size) == (was.milked, was.spilled, was.ants.size)
    and after.overtime == before.overtime + 1
    and after.late_drops == before.late_drops + now.stored - was.stored
    and every i, worker in was.ants {
      colony.answers_last_call(worker, now.ants[i], before.field.plant)
    }
}

// No ant is lost or goes more than a stride, and a new one starts empty in the nest.
spec fn ants_took_no_shortcut(before: Game, after: Game) -> Bool {
  after.colony.ants.size >= before.colony.ants.size and every i, worker in after.colony.ants {
    match before.colony.ants.get(i) {
      some(was) => ant.is_one_stride(was, worker, before.field.plant)
      none => worker == Ant {}
    }
  }
}

// A guard stays one, and on its shoot, for just as long as there's alarm there.
spec fn guards_kept_their_posts(before: Game, after: Game) -> Bool {
  every i, was in before.colony.ants {
    now = after.colony.ants[i]
    if was.is_guard {
      now.shoot == was.shoot and now.is_guard == (after.field.scents[was.shoot].alarm > 0)
    }
  }
}

// The score grows only by the drops that ants have brought into the nest.
spec fn stored_what_reached_the_nest(before: Game, after: Game) -> Bool {
  after.colony.stored == before.colony.stored + before.colony.ants.count(is_in_the_nest_with_a_drop)
}

// Each drop that an ant picks up is a ripe one that the herds no longer have.
spec fn milked_only_ripe_drops(before: Game, after: Game) -> Bool {
  after.colony.milked - before.colony.milked
    <= before.field.ripe_drops() - before.field_after_work().ripe_drops()
}

// Each ant walks by the scent and its seeded luck, unless it's a guard or has a chore where it
// stands. Before and after that, nothing about it changes but whether it's a guard. Every tick uses
// up the same draws, so nothing that happens in it changes the luck to come.
spec fn ants_went_by_scent_and_luck(before: Game, after: Game) -> Bool {
  (posted, moved) = (before.colony_before_work().ants, before.colony_after_work().ants)
  identical(after.ant_rng, colony.lucks_to_come(before.ant_rng).1)
    and every turn in 0..before.colony.ants.size {
      colony.took_its_turn(posted, moved[..turn + 1], before.field, before.ant_rng)
    }
    and every i, was in before.colony.ants {
      ant.is_alike_but_for_duty(was, posted[i])
        and ant.is_alike_but_for_duty(moved[i], after.colony.ants[i])
    }
}

// The player's scent comes back only with time, and only until the gland is full. Neither the tick
// nor its drops are counted as the last call's.
spec fn time_passed(before: Game, after: Game) -> Bool {
  after.tick == before.tick + 1
    and after.gland == min(before.gland + 1, full_gland)
    and (after.overtime, after.late_drops) == (before.overtime, before.late_drops)
}

// No aphid is eaten on a shoot that has a guard, at either end of the tick.
spec fn guards_spared_the_herd(shoot: ShootId, before: Game, after: Game) -> Bool {
  had_guard = any worker in before.colony.ants { worker.is_guard and worker.shoot == shoot }
  has_guard = any worker in after.colony.ants { worker.is_guard and worker.shoot == shoot }
  if had_guard or has_guard { is_spared(before.field_after_work(), after.field, shoot) }
}

// Once the ants have milked and moved it, a herd makes drops from its own share of the sap.
spec fn herd_fed_on_its_share(shoot: ShootId, before: Game, after: Game) -> Bool {
  pasture.has_fed_on_its_share(before.field_after_work(), after.field, shoot)
}

// A herd starts with no ant's help only if there wasn't an aphid left, on the plant or in an ant's
// jaws.
spec fn herd_started_only_on_a_bare_plant(shoot: ShootId, before: Game, after: Game) -> Bool {
  was_empty = before.field_after_work().herds[shoot].size() == 0
  if was_empty and after.field.herds[shoot].size() > 0 { before.aphid_count() == 0 }
}

// A shoot's scent gains what ants with drops lay on it and nothing else, and then fades.
spec fn scent_faded(shoot: ShootId, before: Game, after: Game) -> Bool {
  laid = colony.scent_laid(before.colony.ants, after.colony.ants, shoot, before.colony.ants.size)
  scent.has_faded(before.field.scents[shoot], after.field.scents[shoot], laid)
}

// So no scent lingers on a shoot where nobody is carrying a drop.
spec fn no_scent_lingered(shoot: ShootId, before: Game, after: Game) -> Bool {
  (was, now) = (before.field.scents[shoot], after.field.scents[shoot])
  is_renewed = any worker in before.colony.ants { worker.load == :drop and worker.shoot == shoot }
  (now.milking == 0 or now.milking < was.milking or is_renewed)
    and (now.carrying == 0 or now.carrying < was.carrying)
    and (now.alarm == 0 or now.alarm < was.alarm)
}

// This doesn't call `is_delivering`, so that a slip there can't change the claim too.
spec fn is_in_the_nest_with_a_drop(worker: Ant) -> Bool {
  worker.load == :drop and worker.shoot == tree.trunk and worker.height <= 0
}

// The plant, the herds, the ladybugs, the scent, the date, the gland and the luck are as they were.
spec fn differs_only_in_colony(before: Game, after: Game) -> Bool {
  (overtime, late_drops) = (after.overtime, after.late_drops)
  identical(after, Game {
    ..before,
    colony: after.colony,
    counts: after.counts,
    overtime,
    late_drops,
  })
}

// The herd has as many aphids as it would have with no ladybug.
spec fn is_spared(before: Pasture, after: Pasture, shoot: ShootId) -> Bool {
  after.herds[shoot].size() >= before.size_if_unraided(shoot)
}

// These three are for claims to call. They give the colony and the field partway through the next
// tick, once the guards are posted, and once the ants have moved too.
fn Game.colony_before_work(self) -> Colony {
  var ants = @colony
  ants.post_guards(@field.scents)
  ants
}

fn Game.colony_after_work(self) -> Colony {
  var ants = @colony_before_work(), field = @field, rng = @ant_rng
  _ = ants.work(edit field, edit rng)
  ants
}

fn Game.field_after_work(self) -> Pasture {
  var ants = @colony_before_work(), field = @field, rng = @ant_rng
  _ = ants.work(edit field, edit rng)
  field
}
