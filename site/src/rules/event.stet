import ./tree { ShootId }

pub type Kind =
  | milked
  | stored
  | spilled
  | dripped
  | lifted
  | settled
  | born
  | flew_off
  | sighted
  | eaten
  | routed
  | moved_on
  | left

// Something that happened during a tick, for the page to show and to count.
pub data Event { kind: Kind, shoot: ShootId, height: Int }
