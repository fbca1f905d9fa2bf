// How sap rises through the plant. What's taken low on a stem is unavailable above it.
import ./tree { ForkId, Tree, fork_count, shoot_count }

// What one aphid drinks, if there's enough.
pub const thirst = 10

pub type Sap = Int where it >= 0

// What a shoot asks of the sap: its aphids drink it, and the tips at or above it draw it their way.
pub data Demand { aphids: u8, tips: u8 }

// What becomes of the sap in one shoot. Whatever isn't drunk either rises into its branches, or
// stays to feed its own tip.
pub data Flow { arriving: Sap, drunk: Sap, staying: Sap }

pub fn Flow.left(self) -> Int { @arriving - @drunk }

// Returns the flow in each shoot, when the roots give this supply.
pub fn rise(shape: Tree, demands: [Demand], supply: Sap) -> List<Flow> {
  require demands.size == shoot_count
  claim result.size == shoot_count and result[0].arriving == supply

  // A herd drinks its fill, or all that reaches it if that's less.
  claim every shoot, flow in result { drinks_its_fill(flow, demands[shoot]) }

  // A fork's branches share exactly what's left by the herd below them.
  claim every fork in 0..fork_count { shares_what_is_left(shape, demands, result, fork) }

  // However the herds are placed, no sap is drunk twice.
  claim result.sum(flow => flow.drunk) <= supply

  var flows: List<Flow> = [graze(supply, demands[0])]
  for fork in 0..fork_count {
    invariant flows.size == 2 * fork + 1 and flows[0].arriving == supply
    invariant every done in 0..fork { shares_what_is_left(shape, demands, flows, done) }
    invariant flows.sum(flow => flow.drunk) + flows.sum(flow => flow.staying) == supply
    invariant every later in fork..fork_count {
      stalk = shape.stalks[later]
      if stalk < flows.size { flows[stalk].staying == flows[stalk].left() }
    }

    (left, right) = tree.branches(fork)
    stalk = shape.stalks[fork]
    (to_left, to_right) = divide(flows[stalk].staying, demands[left], demands[right])
    flows[stalk].staying -= to_left + to_right
    flows.push(graze(to_left, demands[left]))
    flows.push(graze(to_right, demands[right]))
  }

  flows
}

spec fn drinks_its_fill(flow: Flow, demand: Demand) -> Bool {
  flow.drunk == min(flow.arriving, demand.aphids * thirst)
}

spec fn shares_what_is_left(shape: Tree, demands: [Demand], flows: [Flow], fork: ForkId) -> Bool {
  (left, right) = tree.branches(fork)
  below = flows[shape.stalks[fork]]
  has_sprouted = demands[left].tips > 0 or demands[right].tips > 0
  flows[left].arriving + flows[right].arriving
    == if has_sprouted { below.arriving - below.drunk } else { 0 }
}

fn graze(arriving: Sap, demand: Demand) -> Flow {
  drunk = min(arriving, Int(demand.aphids) * thirst)
  Flow { arriving, drunk, staying: arriving - drunk }
}

// Each branch draws sap in proportion to its tips. One that hasn't sprouted has none.
fn divide(sap: Sap, left: Demand, right: Demand) -> (Sap, Sap) {
  claim result.0 + result.1 == if left.tips > 0 or right.tips > 0 { sap } else { 0 }

  tips = Int(left.tips) + right.tips
  if tips == 0 { return (0, 0) }
  to_left = sap * left.tips / tips
  (to_left, sap - to_left)
}

// What one aphid gets, when this many others sit below it on the same shoot.
pub fn sip(arriving: Sap, aphids_below: Size) -> Sap {
  // It gets just what the herd would drink with it, less what the herd would drink without it.
  claim result == min(arriving, (aphids_below + 1) * thirst) - min(arriving, aphids_below * thirst)

  (arriving - aphids_below * thirst).clamp(0, thirst)
}
