// How the plant's shoots are joined. Shoot 0 is the trunk, and each fork adds the next two.

pub const fork_count = 15
pub const shoot_count = 2 * fork_count + 1
pub const trunk = 0

pub type ForkId = Int where 0 <= it < fork_count
pub type ShootId = Int where 0 <= it < shoot_count

// For each fork, the shoot that it stands on, which is always older than the fork's own branches.
// No shoot forks twice.
pub data Tree { stalks: List<ShootId> }
  where stalks.size == fork_count and every fork in 0..stalks.size {
    stalks[fork] <= 2 * fork and every earlier in 0..fork { stalks[earlier] != stalks[fork] }
  }

// A fork's left and right branches.
pub fn branches(fork: ForkId) -> (ShootId, ShootId) { (2 * fork + 1, 2 * fork + 2) }

pub fn fork_under(shoot: ShootId) -> ForkId {
  require shoot != trunk

  (shoot - 1) / 2
}

// The other branch of the fork that this one grows from.
pub fn sibling(shoot: ShootId) -> ShootId {
  require shoot != trunk

  if shoot % 2 == 1 { shoot + 1 } else { shoot - 1 }
}

pub fn Tree.parent(self, shoot: ShootId) -> ShootId {
  require shoot != trunk
  claim result < shoot

  @stalks[fork_under(shoot)]
}

// The shoots from this one down to the trunk, including both.
pub fn Tree.way_down(self, shoot: ShootId) -> List<ShootId> {
  var way: List<ShootId> = [shoot], lowest = shoot
  while lowest != trunk {
    lowest = @parent(lowest)
    way.push(lowest)
  }

  way
}

expect branches(2) == (5, 6) and sibling(5) == 6 and sibling(6) == 5
expect Tree { stalks: List.filled_by(fork_count, fork => fork) }.way_down(12) == [12, 5, 2, 0]
