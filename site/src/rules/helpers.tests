// What the tests of the rules share, so that they can reach the shoots that sprout after spring.
import ./calendar
import ./layout { Seed }
import ./plant { Plant }
import ./tree { fork_count, shoot_count }

pub type OpenForks = Int where 3 <= it <= fork_count

// A plant whose first forks are open, and whose shoots are all fresh and at their full length.
pub fn grown_plant(seed: Seed, forks: OpenForks = fork_count) -> Plant {
  var ground = Plant(layout.plan(seed))
  for shoot in 0..=2 * forks { ground.shoots[shoot].age = 12 * calendar.second }
  ground
}
