// The ants and their store. No other module can change either.
import random { Rng }
import ./ant { Ant }
import ./chores
import ./event { Event }
import ./herd
import ./pasture { Pasture }
import ./plant { Plant }
import ./scent { Luck, Scent }
import ./tree { ShootId }

pub const first_workers = 12
pub const most_workers = 50
pub const drops_per_worker = 8
const guards_per_shoot = 3

// What an ant with a drop leaves on each shoot that it walks down.
const success_scent = 1200

pub type Colony {
  pub readonly ants: List<Ant>,
  pub readonly milked: Int = 0,
  pub readonly stored: Int = 0,
  pub readonly spilled: Int = 0,
}
  // Every drop that was ever milked is in the store, on the ground or in an ant's jaws.
  claim @milked == @stored + @spilled + @ants.count(it => it.load == :drop)
  claim @ants.size <= most_workers
  // No shoot has more than three guards, and no guard carries anything.
  claim every shoot: ShootId { @ants.count(it => it.is_guard and it.shoot == shoot) <= 3 }
  claim every worker in @ants { not worker.is_guard or worker.load == :nothing }
  // An ant with a drop is always on its way down.
  claim every worker in @ants { worker.load != :drop or worker.heading == :down }

// Half of the first workers are already climbing the trunk, and the rest follow one at a time.
pub fn Colony.new() -> Colony {
  claim result.stored == 0 and result.drops_on_the_way() == 0

  ants = List.filled_by(first_workers, place => if place % 2 == 0 {
    Ant { height: 24 + place * 13 }
  } else {
    Ant { busy: place * 8 }
  })

  Colony { ants }
}

pub fn Colony.drops_on_the_way(self) -> Int { @ants.count(it => it.load == :drop) }
pub fn Colony.aphids_on_the_way(self) -> Int { @ants.count(it => it.load == :aphid) }

pub fn Colony.guard_count(self) -> Int { @ants.count(it => it.is_guard) }
pub fn Colony.guards_on(self, shoot: ShootId) -> Int { @ants.count(it => it.is_guarding(shoot)) }

pub fn Colony.guarded_shoots(self) -> List<ShootId> {
  claim every worker in @ants { not worker.is_guard or result.has(worker.shoot) }

  @ants.filter(it => it.is_guard).map(it => it.shoot)
}

// Makes a guard of each empty ant on a shoot with alarm, while that shoot has room for one.
pub fn Colony.post_guards(edit self, scents: [Scent]) {
  claim differs_only_in_duty(old self, self)
  claim every i, was in old @ants {
    is_called = was.load == :nothing and scents[was.shoot].alarm > 0
    if was.is_guard or not is_called {
      @ants[i] == was
    } else {
      @ants[i].is_guard or @guards_on(was.shoot) == 3
    }
  }

  for i in 0..@ants.size {
    shoot = @ants[i].shoot
    if @ants[i].load != :nothing or scents[shoot].alarm == 0 { continue }
    if @guards_on(shoot) < guards_per_shoot { @ants[i].is_guard = true }
  }
}

// Makes a worker again of each guard whose alarm is gone.
pub fn Colony.dismiss_guards(edit self, scents: [Scent]) {
  claim differs_only_in_duty(old self, self)
  claim every i, was in old @ants {
    @ants[i].is_guard == (was.is_guard and scents[was.shoot].alarm > 0)
  }

  for edit worker in @ants {
    if scents[worker.shoot].alarm == 0 { worker.is_guard = false }
  }
}

// Each ant is where it was and has what it had, whether or not it's a guard.
spec fn differs_only_in_duty(before: Colony, after: Colony) -> Bool {
  (after.milked, after.stored, after.spilled) == (before.milked, before.stored, before.spilled)
    and after.ants.size == before.ants.size
    and every i, worker in after.ants { ant.is_alike_but_for_duty(before.ants[i], worker) }
}

// Lets every ant work for one tick.
pub fn Colony.work(edit self, edit field: Pasture, edit rng: Rng) -> List<Event> {
  // The store gains one drop for each ant that stands in the nest with one, and nothing else.
  claim @stored == old @stored + (old @ants).count(it => it.is_delivering())

  // To get there, an ant has to walk every stride of the way.
  claim @ants.size == old @ants.size
  claim every i, worker in @ants { ant.is_one_stride((old @ants)[i], worker, old field.plant) }

  // The same ants stand guard, on the same shoots.
  claim every i, worker in @ants {
    was = (old @ants)[i]
    worker.is_guard == was.is_guard and (not was.is_guard or worker.shoot == was.shoot)
  }

  // No drop is milked twice.
  claim @milked + field.ripe_drops() <= old @milked + (old field).ripe_drops()

  // Carrying neither loses an aphid nor makes one.
  claim field.aphid_count() + @aphids_on_the_way()
    == (old field).aphid_count() + (old self).aphids_on_the_way()

  // The ants don't change the plant, and make no honeydew.
  claim identical(field.plant, old field.plant)
  claim every shoot: ShootId {
    herd.has_made_nothing((old field.herds)[shoot], field.herds[shoot])
  }

  // They lay scent only where they've carried a drop.
  claim every shoot: ShootId {
    laid = scent_laid(old @ants, @ants, shoot, @ants.size)
    scent.is_topped_up((old field.scents)[shoot], field.scents[shoot], laid)
  }

  // Each one goes by the scent and by its own draw from the generator.
  claim every i in 0..@ants.size { took_its_turn(old @ants, @ants[..i + 1], old field, old rng) }
  claim identical(rng, lucks_to_come(old rng).1)

  lucks = draw_lucks(edit rng)
  var events = List<Event>()
  for i in 0..@ants.size {
    invariant field.aphid_count() + @ants.count(it => it.load == :aphid)
      == (old field).aphid_count() + (old self).aphids_on_the_way()
    invariant every shoot: ShootId {
      laid = scent_laid(old @ants, @ants, shoot, i)
      scent.is_topped_up((old field.scents)[shoot], field.scents[shoot], laid)
    }

    spec found = field
    spec waiting = @ants
    var worker = @ants[i]
    deed = chores.work(edit worker, edit field, lucks[i])
    if deed == :stored or (worker.load == :drop and worker.shoot != @ants[i].shoot) {
      field.scents[@ants[i].shoot].add_milking(success_scent)
    }

    @ants[i] = worker

    // The earlier turns still stand, and this ant smelled what they left.
    prove every done in 0..i { @ants[..done + 1] == waiting[..done + 1] }
    prove is_marked_by((old @ants)[..i], @ants[..i + 1], old field.scents, found.scents)

    if deed == :milked { @milked += 1 }
    if deed == :stored { @stored += 1 }
    if deed == :spilled { @spilled += 1 }
    if deed is some(kind) {
      events.push(Event { kind, shoot: worker.shoot, height: worker.height })
    }
  }

  events
}

// This isn't shown the field or the ants, so luck can't depend on them. It draws for the workers
// that haven't hatched too, so that a hatching changes nobody's luck.
fn draw_lucks(edit rng: Rng) -> List<Luck> {
  List.filled_by(most_workers, _ => rng.below(scent.odds))
}

// The same draws, and the generator after them. It's for claims to call, so it works on a copy.
pub fn lucks_to_come(rng: Rng) -> (List<Luck>, Rng) {
  var twin = rng
  lucks = draw_lucks(edit twin)
  (lucks, twin)
}

// The last of the ants that have moved went by its own luck, and by the scent as those before it
// had just left it.
pub spec fn took_its_turn(before: [Ant], moved: [Ant], field: Pasture, rng: Rng) -> Bool {
  opaque

  turn = moved.size - 1
  luck = lucks_to_come(rng).0[turn]
  any scents: [Scent] {
    is_marked_by(before[..turn], moved, field.scents, scents)
      and chores.walks_or_works(before[turn], moved[turn], field, scents, luck)
  }
}

// The scent has gained what these ants laid as they moved, and nothing else.
spec fn is_marked_by(before: [Ant], after: [Ant], was: [Scent], now: [Scent]) -> Bool {
  now.size == tree.shoot_count and every shoot: ShootId {
    scent.is_topped_up(was[shoot], now[shoot], scent_laid(before, after, shoot, before.size))
  }
}

// What the first so many ants have laid on a shoot, by carrying a drop off the foot of it.
pub spec fn scent_laid(before: [Ant], after: [Ant], shoot: ShootId, ants: Int) -> Int {
  success_scent * range_list(0, ants).count(i => carries_a_drop_off(shoot, before[i], after[i]))
}

spec fn carries_a_drop_off(shoot: ShootId, before: Ant, after: Ant) -> Bool {
  before.load == :drop and before.shoot == shoot and (before.is_home() or after.shoot != shoot)
}

// Lets only the ants that have a drop go on for one tick. This isn't shown the herds or the
// ladybugs, and can't change the scent.
pub fn Colony.bring_in_drops(edit self, ground: Plant, scents: [Scent]) -> List<Event> {
  claim @stored == old @stored + (old @ants).count(it => it.is_delivering())
  claim (@milked, @spilled, @ants.size) == (old @milked, old @spilled, old @ants.size)
  claim every i, worker in @ants { answers_last_call((old @ants)[i], worker, ground) }
  claim every i, worker in @ants { ant.is_one_stride((old @ants)[i], worker, ground) }

  var events = List<Event>()
  for i in 0..@ants.size {
    worker = @ants[i]
    if worker.load != :drop { continue }
    if worker.is_delivering() {
      @ants[i].load = :nothing
      @stored += 1
      events.push(Event { kind: :stored, shoot: worker.shoot, height: worker.height })
    } else if worker.busy > 0 {
      @ants[i].busy -= 1
    } else {
      // An ant with a drop has no choice to make at a fork, so any luck will do.
      @ants[i] = worker.walked(ground, scents, 0)
    }
  }

  events
}

// All that becomes of an ant in one tick of the last call. One with a drop comes a whole stride
// nearer the nest, or to the foot of its shoot, or from there to the top of the one below.
pub spec fn answers_last_call(before: Ant, after: Ant, ground: Plant) -> Bool {
  if before.load != :drop { return after == before }
  if before.shoot == tree.trunk and before.height <= 0 {
    return after == Ant { ..before, load: :nothing }
  }

  if before.busy > 0 { return after == Ant { ..before, busy: before.busy - 1 } }
  if before.height > 0 {
    return after == Ant { ..before, height: max(before.height - ant.stride, 0) }
  }

  below = ground.tree.parent(before.shoot)
  after == Ant { ..before, shoot: below, height: ground.shoots[below].length() }
}

// Hatches a worker if the store has grown enough to feed another.
pub fn Colony.hatch(edit self) {
  claim @stored == old @stored
  claim @ants == old @ants or @ants == old @ants + [Ant {}]

  if @ants.size < min(first_workers + @stored / drops_per_worker, most_workers) {
    @ants.push(Ant {})
  }
}
