// The aphids on one shoot. They turn sap into drops, breed on good pasture and leave a bad one.
import ./calendar { second }
import ./plant { Stage }
import ./sap { Sap, thirst }

pub const largest_herd = 6

// What a well-fed aphid makes in a second on a fresh shoot.
const best_yield = thirst * Stage.fresh.sweetness * second

pub const ripe_drop = 4 * best_yield
pub const heaviest_drop = 17 * best_yield
const cost_of_birth = 45 * best_yield
const patience = 9 * second

// The list has the size of each aphid's drop, from the lowest aphid up. Aphids join and leave at
// the top.
pub data Herd { drops: List<Int> = [], brood: Int = 0, hunger: Int = 0 }
  where drops.size <= largest_herd and brood < cost_of_birth

pub type Change = dripped(seat: Int) | born(seat: Int) | flew_off(seat: Int)

// A herd whose drops will ripen one after another.
pub fn Herd.new(size: Size) -> Herd {
  Herd { drops: List.filled_by(size, seat => ripe_drop - seat * ripe_drop / 5) }
}

pub fn Herd.size(self) -> Int { @drops.size }
pub fn Herd.has_room(self) -> Bool { @drops.size < largest_herd }
pub fn Herd.ripe_count(self) -> Int { @drops.count(drop => drop >= ripe_drop) }

// How long a well-fed aphid takes to make a drop, or none if it never will.
pub fn seconds_to_ripen(stage: Stage) -> Int? {
  if stage.sweetness == 0 { none } else { ripe_drop / (thirst * stage.sweetness * second) }
}

// How far up a shoot of this length an aphid sits.
pub fn seat_height(seat: Int, length: Int) -> Int {
  claim if 0 <= seat < largest_herd and length >= 0 { 0 <= result <= length }

  length * (40 + 10 * seat) / 100
}

// Feeds for one tick on the sap that arrives at the shoot.
pub fn Herd.feed(edit self, arriving: Sap, stage: Stage) -> List<Change> {
  claim has_fed_on(old self, self, arriving, stage)
  claim if old @drops.is_empty() { @drops.is_empty() }

  var changes = List<Change>(), brood = @brood, is_hungry = false
  for seat in 0..@drops.size {
    honeydew = sap.sip(arriving, seat) * stage.sweetness
    is_hungry = honeydew == 0
    brood += honeydew
    @drops[seat] += honeydew
    if @drops[seat] >= heaviest_drop {
      @drops[seat] = 0
      changes.push(:dripped(seat))
    }
  }

  if brood < cost_of_birth {
    @brood = brood
  } else {
    @brood = 0
    if @has_room() {
      changes.push(:born(@size()))
      @add()
    }
  }

  @hunger = if is_hungry { @hunger + 1 } else { 0 }
  if @hunger >= patience and @remove() { changes.push(:flew_off(@size())) }
  changes
}

// Each drop has swollen by just its own aphid's sip, or has fallen for being too heavy. A newborn
// has no drop.
pub spec fn has_fed_on(before: Herd, after: Herd, arriving: Sap, stage: Stage) -> Bool {
  every seat, drop in after.drops {
    if seat < before.drops.size {
      swollen = before.drops[seat] + sap.sip(arriving, seat) * stage.sweetness
      drop == if swollen < heaviest_drop { swollen } else { 0 }
    } else {
      drop == 0
    }
  }
}

// Each drop is as it was, or has been taken.
pub spec fn has_made_nothing(before: Herd, after: Herd) -> Bool {
  every seat, drop in after.drops { drop == 0 or before.drops.get(seat) == drop }
}

pub fn Herd.add(edit self) {
  require @has_room()

  @drops.push(0)
}

// Removes the top aphid, or returns false if there are none.
pub fn Herd.remove(edit self) -> Bool {
  @hunger = 0
  @drops.pop() is not none
}

// Takes an aphid's drop, or returns false if it isn't ripe.
pub fn Herd.milk(edit self, seat: Int) -> Bool {
  claim if result { @ripe_count() == old @ripe_count() - 1 } else { identical(self, old self) }

  if @drops[seat] < ripe_drop { return false }
  @drops[seat] = 0
  true
}
