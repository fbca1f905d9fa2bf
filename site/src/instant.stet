// The page has one clock. It runs until the game is finished, and this says what goes by it.
import ./rules/ant { Ant }
import ./rules/calendar { season, second }

// `tick` counts the ticks played, with those of the last call. `between` is how far the clock has
// gone toward the next, from 0 to 1.
pub data Instant { tick: Int, between: F64 = 0.0 }

pub fn Instant.in_ticks(self) -> F64 { F64(@tick) + @between }
pub fn Instant.in_seconds(self) -> F64 { @in_ticks() / F64(second) }

// Nearly everything stands still from fall on, and so is drawn as it was then.
pub fn Instant.until_fall(self) -> Instant {
  if @tick < season { self } else { Instant { tick: season } }
}

// Only an ant with a drop goes on through the last call.
pub fn Instant.for_ant(self, worker: Ant) -> Instant {
  if worker.load == :drop { self } else { @until_fall() }
}

test "from fall on, time goes on only for an ant with a drop" {
  (ticks_after_fall, stops) = each((-1, false), (0, true), (40, true))
  now = Instant { tick: season + ticks_after_fall, between: 0.5 }
  expect now.until_fall() == if stops { Instant { tick: season, between: 0.0 } } else { now }
  expect now.for_ant(Ant { load: :drop }) == now
  expect now.for_ant(Ant { load: each(ant.Load.nothing, :aphid) }) == now.until_fall()
}
