// The ants and their store. No other module can change either.
import random { Rng }
import ./ant { Ant }
import ./chores
import ./event { Event }
import ./herd
import ./pasture { Pasture }
import ./scent
import ./tree { ShootId }

pub const first_workers = 12
pub const most_workers = 50
pub const drops_per_worker = 8

// What an ant with a drop leaves on each shoot that it walks down.
const success_scent = 1200

pub type Colony {
  pub readonly ants: List<Ant>,
  pub readonly milked: Int = 0,
  pub readonly stored: Int = 0,
  pub readonly spilled: Int = 0,
}
  // Every drop that was ever milked is in the store, on the ground or in an ant's jaws.
  claim @milked == @stored + @spilled + @ants.count(it => it.load == :drop)

// Half of the first workers are already climbing the trunk, and the rest follow one at a time.
pub fn Colony.new() -> Colony {
  claim result.stored == 0

  ants = List.filled_by(first_workers, place => if place % 2 == 0 {
    Ant { height: 24 + place * 13 }
  } else {
    Ant { busy: place * 8 }
  })

  Colony { ants }
}

pub fn Colony.drops_on_the_way(self) -> Int { @ants.count(it => it.load == :drop) }
pub fn Colony.aphids_on_the_way(self) -> Int { @ants.count(it => it.load == :aphid) }

// Lets every ant work for one tick.
pub fn Colony.work(edit self, edit field: Pasture, edit rng: Rng) -> List<Event> {
  // The store gains one drop for each ant that stands in the nest with one, and nothing else.
  claim @stored == old @stored + (old @ants).count(it => it.is_delivering())

  // To get there, an ant has to walk every stride of the way.
  claim @ants.size == old @ants.size
  claim every i, worker in @ants { ant.is_one_stride((old @ants)[i], worker, old field.plant) }

  // The ants don't change the plant, and make no honeydew.
  claim identical(field.plant, old field.plant)
  claim every shoot: ShootId {
    herd.has_made_nothing((old field.herds)[shoot], field.herds[shoot])
  }

  // They lay scent only where they've carried a drop.
  claim every shoot: ShootId {
    laid = scent_laid(old @ants, @ants, shoot, @ants.size)
    scent.is_topped_up((old field.scents)[shoot], field.scents[shoot], laid)
  }

  var events = List<Event>()
  for i in 0..@ants.size {
    invariant every shoot: ShootId {
      laid = scent_laid(old @ants, @ants, shoot, i)
      scent.is_topped_up((old field.scents)[shoot], field.scents[shoot], laid)
    }

    var worker = @ants[i]
    deed = chores.work(edit worker, edit field, rng.below(scent.odds))
    if deed == :stored or (worker.load == :drop and worker.shoot != @ants[i].shoot) {
      field.scents[@ants[i].shoot].add_milking(success_scent)
    }

    @ants[i] = worker
    if deed == :milked { @milked += 1 }
    if deed == :stored { @stored += 1 }
    if deed == :spilled { @spilled += 1 }
    if deed is some(kind) {
      events.push(Event { kind, shoot: worker.shoot, height: worker.height })
    }
  }

  events
}

// What the first so many ants have laid on a shoot, by carrying a drop off the foot of it.
pub spec fn scent_laid(before: [Ant], after: [Ant], shoot: ShootId, ants: Int) -> Int {
  success_scent * range_list(0, ants).count(i => carries_a_drop_off(shoot, before[i], after[i]))
}

spec fn carries_a_drop_off(shoot: ShootId, before: Ant, after: Ant) -> Bool {
  before.load == :drop and before.shoot == shoot and (before.is_home() or after.shoot != shoot)
}

// Hatches a worker if the store has grown enough to feed another.
pub fn Colony.hatch(edit self) {
  claim @stored == old @stored
  claim @ants == old @ants or @ants == old @ants + [Ant {}]

  if @ants.size < min(first_workers + @stored / drops_per_worker, most_workers) {
    @ants.push(Ant {})
  }
}
