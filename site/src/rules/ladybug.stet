// A ladybug lands above a herd and eats it from the top, until the ants drive it off. It never
// gets full.
import ./ant { Ant }
import ./calendar { second }
import ./herd { Herd }
import ./tree { ShootId }

pub const approach_time = 6 * second

// It takes this many bites to drive one off.
pub const full_nerve = 120

const meal_time = 4 * second
const jaw_reach = 16
const fighting_range = 20

// If it has come from another herd, `took_off` is the shoot and the height that it left.
pub data Ladybug {
  shoot: ShootId,
  height: Int,
  lands_in: Int = approach_time,
  nerve: Int = full_nerve,
  chewing: Int = 0,
  took_off: (ShootId, Int)? = none,
}

pub fn Ladybug.has_landed(self) -> Bool { @lands_in == 0 }

pub fn Ladybug.is_on(self, shoot: ShootId) -> Bool {
  // What an ant may know of ladybugs is stated in terms of this, so it mustn't reach any further.
  claim if result { @shoot == shoot and @lands_in == 0 }

  @has_landed() and @shoot == shoot
}

// Every ant that comes near joins the fight, unless it's carrying an aphid.
pub fn Ladybug.is_bitten_by(self, worker: Ant) -> Bool {
  worker.load != :aphid
    and @is_on(worker.shoot)
    and (@height - worker.height).abs() <= fighting_range
}

// Hunts for one tick on a shoot of this length, and returns true if it ate an aphid.
pub fn Ladybug.hunt(edit self, edit prey: Herd, length: Int, is_guarded: Bool) -> Bool {
  // Under guard it eats nothing, and any meal has to start over.
  claim if is_guarded { not result and identical(prey, old prey) and @chewing == 0 }

  if is_guarded { @chewing = 0 }
  if not @has_landed() {
    @lands_in -= 1
    return false
  }

  goal = min(herd.seat_height(prey.size() - 1, length) + jaw_reach, length)
  if @height != goal {
    @height += (goal - @height).clamp(-1, 1)
    return false
  }

  if is_guarded { return false }
  @chewing += 1
  if @chewing < meal_time { return false }
  @chewing = 0
  prey.remove()
}
