// What one ant does in a tick. It deals with whatever is under its feelers, or else walks on.
import ./ant { Ant }
import ./event { Kind }
import ./herd
import ./ladybug { Ladybug }
import ./pasture { Pasture }
import ./scent { Luck, Scent }
import ./tree { ShootId }

const reach = 2
const handling_time = 18
const longest_rest = 30
const biting_time = 14

// A guard's bite counts for this many.
const guard_bite = 5

// Returns what the ant got done, if anything.
pub fn work(edit worker: Ant, edit field: Pasture, luck: Luck) -> Kind? {
  claim ant.is_one_stride(old worker, worker, old field.plant)
  claim identical(field.plant, old field.plant)
  claim have_stayed_put(old field.ladybugs, field.ladybugs)

  // Whatever else an ant attends to, only its walk takes it through a fork.
  claim worker.shoot == old worker.shoot
    or worker == (old worker).walked(old field.plant, old field.scents, luck)

  // A guard stays on its shoot, and picks nothing up.
  claim worker.is_guard == old worker.is_guard
  claim if worker.is_guard and old worker.load == :nothing {
    worker.shoot == old worker.shoot and worker.load == :nothing
  }

  // Any other ant does walk on, unless there's something to do where it stands.
  claim walks_or_works(old worker, worker, old field, old field.scents, luck)

  // A drop is stored when an ant stands in the nest with it, and at no other time.
  claim (result == :stored) == (old worker).is_delivering()

  // An ant gets a drop only by milking, and loses it only by storing or spilling it.
  claim (result == :milked) == (old worker.load != :drop and worker.load == :drop)
  claim (result == :stored or result == :spilled)
    == (old worker.load == :drop and worker.load != :drop)

  // Milking takes a ripe drop from the herd that the ant is standing in.
  claim if result == :milked {
    field.herds[worker.shoot].ripe_count() == (old field.herds)[worker.shoot].ripe_count() - 1
  }

  // That drop is then gone from the field.
  claim field.ripe_drops() + Int(result == :milked) <= (old field).ripe_drops()

  // An aphid is either in a herd or in the ant's jaws.
  claim field.aphid_count() + Int(worker.load == :aphid)
    == (old field).aphid_count() + Int(old worker.load == :aphid)

  // An empty worker picks up whatever is there for it.
  claim if old worker.load == :nothing { worker.load == within_reach(old worker, old field) }

  // No chore makes a drop swell.
  claim every shoot: ShootId {
    herd.has_made_nothing((old field.herds)[shoot], field.herds[shoot])
  }

  // Nor does one lay or remove any scent.
  claim every shoot: ShootId {
    scent.is_topped_up((old field.scents)[shoot], field.scents[shoot], 0)
  }

  if worker.is_delivering() {
    worker = Ant { ..worker, load: :nothing, busy: luck % longest_rest }
    return :stored
  }

  if worker.busy > 0 {
    worker.busy -= 1
    return none
  }

  if bite(worker, edit field.ladybugs) {
    // An ant can't bite with its jaws full.
    had_drop = worker.load == :drop
    worker = Ant { ..worker, load: :nothing, busy: biting_time }
    return if had_drop { :spilled } else { none }
  }

  if worker.is_guard {
    worker = worker.walked_toward(field.guard_post(worker.shoot))
    return none
  }

  deed = match worker.load {
    :drop => none
    :aphid => settle(edit worker, edit field)
    // On a raided shoot, an ant passes the herd by and runs into the ladybug.
    :nothing if field.ladybugs.any(bug => bug.is_on(worker.shoot)) => none
    :nothing if field.scents[worker.shoot].sign is :lift(wanted) =>
      lift(edit worker, edit field, wanted)
    :nothing => milk(edit worker, edit field)
  }

  if deed is none {
    worker = worker.walked(field.plant, field.scents, luck)
  } else {
    worker.busy = handling_time
  }

  deed
}

// All that can become of an ant in one tick, if the field has these scents when its turn comes.
pub spec fn walks_or_works(
  before: Ant,
  after: Ant,
  field: Pasture,
  scents: [Scent],
  luck: Luck,
) -> Bool {
  if before.is_delivering() {
    return after == Ant { ..before, load: :nothing, busy: luck % longest_rest }
  }

  if before.busy > 0 { return after == Ant { ..before, busy: before.busy - 1 } }
  if any bug in field.ladybugs { bug.is_bitten_by(before) } {
    return after == Ant { ..before, load: :nothing, busy: biting_time }
  }

  if before.is_guard {
    return after == Ant { ..before, height: after.height, heading: after.heading }
  }

  (ground, here) = (field.plant, scents[before.shoot])
  handling = Ant { ..before, load: after.load, busy: handling_time }
  match (before.load, after.load) {
    (:nothing, :drop) => after == Ant { ..handling, heading: :down }
    (:nothing, :aphid) => after == Ant { ..handling, heading: here.heading }
    (:aphid, :nothing) => after == handling
    // Where it may put its aphid down, a carrier can turn toward the free seat.
    (:aphid, :aphid) if after != before.walked(ground, scents, luck) => after.shoot == before.shoot
      and after == before.turned().walked(ground, scents, luck)
      and (here.sign == :settle or (here.carrying == 0 and ground.is_tip(before.shoot)))
    else => after == before.walked(ground, scents, luck)
  }
}

// A bite costs a ladybug only its nerve.
pub spec fn have_stayed_put(before: [Ladybug], after: [Ladybug]) -> Bool {
  after.size == before.size
    and every i, bug in after { bug == Ladybug { ..before[i], nerve: bug.nerve } }
}

// Take two fields of the same shape, which are alike on an ant's own shoot and smell the same at
// the fork ahead. With the same luck it does the same in both, whatever is on their other shoots.
pub proof fn nothing_far_off_matters(worker: Ant, luck: Luck, one: Pasture, other: Pasture) {
  require ant.have_same_shape(one.plant, other.plant)
  require one.herds[worker.shoot] == other.herds[worker.shoot]
  require every bug in one.ladybugs {
    if bug.is_on(worker.shoot) { other.ladybugs.has(bug) }
  }

  require every bug in other.ladybugs {
    if bug.is_on(worker.shoot) { one.ladybugs.has(bug) }
  }

  require every shoot: ShootId {
    is_near = shoot == worker.shoot or ant.meets_ahead(worker, shoot, one.plant)
    if is_near { one.scents[shoot] == other.scents[shoot] }
  }

  claim after_work(worker, one, luck) == after_work(worker, other, luck)
}

// A claim can't call `work` itself, since that edits its arguments.
fn after_work(take worker: Ant, take field: Pasture, luck: Luck) -> Ant {
  _ = work(edit worker, edit field, luck)
  worker
}

// Returns false if there's no ladybug within reach.
fn bite(worker: Ant, edit ladybugs: [Ladybug]) -> Bool {
  claim result == any bug in old ladybugs { bug.is_bitten_by(worker) }
  claim result or identical(ladybugs, old ladybugs)
  claim have_stayed_put(old ladybugs, ladybugs)

  for edit bug in ladybugs {
    if bug.is_bitten_by(worker) {
      bug.nerve -= if worker.is_guard { guard_bite } else { 1 }
      return true
    }
  }

  false
}

fn is_at_seat(worker: Ant, field: Pasture, seat: Int) -> Bool {
  (worker.height - field.seat_height(worker.shoot, seat)).abs() <= reach
}

spec fn within_reach(worker: Ant, field: Pasture) -> ant.Load {
  if worker.busy > 0 or worker.is_guard { return :nothing }
  if any bug in field.ladybugs { bug.is_on(worker.shoot) } { return :nothing }
  if field.scents[worker.shoot].sign is :lift(_) {
    aphids = field.herds[worker.shoot].size()
    return if aphids > 0 and is_at_seat(worker, field, aphids - 1) { :aphid } else { :nothing }
  }

  if is_at_a_ripe_drop(worker, field) { :drop } else { :nothing }
}

spec fn is_at_a_ripe_drop(worker: Ant, field: Pasture) -> Bool {
  length = field.plant.shoots[worker.shoot].length()
  any seat, drop in field.herds[worker.shoot].drops {
    drop >= herd.ripe_drop and -reach <= worker.height - herd.seat_height(seat, length) <= reach
  }
}

fn milk(edit worker: Ant, edit field: Pasture) -> Kind? {
  claim (result == :milked) == is_at_a_ripe_drop(old worker, old field)

  for seat in 0..field.herds[worker.shoot].size() {
    if is_at_seat(worker, field, seat) and field.herds[worker.shoot].milk(seat) {
      worker = Ant { ..worker, load: :drop, heading: :down }
      return :milked
    }
  }

  none
}

// Picks up the top aphid of a herd where a carrying trail begins.
fn lift(edit worker: Ant, edit field: Pasture, wanted: Int) -> Kind? {
  shoot = worker.shoot
  if not is_at_seat(worker, field, field.herds[shoot].size() - 1) { return none }
  if not field.herds[shoot].remove() { return none }

  wants_more = wanted > 1 and field.herds[shoot].size() > 0
  field.scents[shoot].sign = if wants_more { :lift(wanted - 1) } else { :pass }
  worker = Ant { ..worker, load: :aphid, heading: field.scents[shoot].heading }
  :lifted
}

// Puts an aphid down where its trail ends. An ant that has lost the trail makes do with any tip.
fn settle(edit worker: Ant, edit field: Pasture) -> Kind? {
  // Turning back for a seat never takes an ant off its shoot.
  claim if worker.heading != old worker.heading {
    length = field.plant.shoots[worker.shoot].length()
    if worker.heading == :up { worker.height < length } else { worker.height > 0 }
  }

  shoot = worker.shoot
  here = field.scents[shoot]
  will_do = here.sign == :settle or (here.carrying == 0 and field.plant.is_tip(shoot))
  if not will_do or not field.herds[shoot].has_room() { return none }

  seat = field.herds[shoot].size()
  if not is_at_seat(worker, field, seat) {
    // The free seat may be behind the ant, if another has just taken the one ahead.
    worker.heading = if worker.height < field.seat_height(shoot, seat) { :up } else { :down }
    return none
  }

  field.herds[shoot].add()
  worker.load = :nothing
  :settled
}
