// The living plant, whose shoots sprout, lengthen, toughen with age, and wilt if they're
// overgrazed.
import ./calendar { second }
import ./layout { Layout }
import ./sap { Demand, Flow }
import ./tree { ForkId, ShootId, Tree, fork_count, shoot_count, trunk }

// The roots give enough for six aphids a tip, but a shoot needs some for itself. So a tip with
// nobody below it can feed four for good.
const supply_per_tip = 60
pub const shoot_need = 15

pub const full_vigor = 8000
const wilting_vigor = 2500
const fastest_recovery = 20

const fresh_time = 65 * second
const firm_time = 120 * second
const ticks_per_unit_grown = 2

// The shoots that are already there in spring, from the trunk up.
const spring_ages = [firm_time, fresh_time, fresh_time, 300, 300, 300, 300]
const spring_forks = 3
const fork_interval = 16 * second

// Sweetness is how much honeydew an aphid makes from the same sap.
pub table Stage | title: Str | sweetness: Int {
  fresh         | "Fresh"    | 6
  firm          | "Firm"     | 3
  woody         | "Woody"    | 1
  wilted        | "Wilted"   | 0
}

// A shoot whose age is 0 hasn't sprouted yet.
pub data Shoot { full_length: Size, age: Size = 0, vigor: Int = full_vigor }

pub data Plant { tree: Tree, shoots: List<Shoot> } where shoots.size == shoot_count

pub fn Shoot.has_sprouted(self) -> Bool { @age > 0 }
pub fn Shoot.length(self) -> Int { min(@age.ceil_div(ticks_per_unit_grown), @full_length) }

pub fn Shoot.stage(self) -> Stage {
  if @vigor < wilting_vigor { return :wilted }
  if @age < fresh_time { :fresh } else if @age < firm_time { :firm } else { :woody }
}

pub fn is_overgrazed(flow: Flow) -> Bool { flow.left() < shoot_need }

pub fn Plant.new(plan: Layout) -> Plant {
  shoots = List.filled_by(shoot_count, shoot => Shoot {
    full_length: plan.stems[shoot].length().to_int_clamped(),
    age: spring_ages.get(shoot) else 0,
  })

  Plant { tree: plan.tree, shoots }
}

// The fork at the top of this shoot, or none while it's still a tip.
pub fn Plant.fork_on(self, shoot: ShootId) -> ForkId? {
  claim if result is some(found) { @tree.stalks[found] == shoot }
  claim every it: ForkId {
    (result == it) == (@tree.stalks[it] == shoot and @shoots[tree.branches(it).0].age > 0)
  }

  fork = try @tree.stalks.find(shoot)
  if @is_open(fork) { fork } else { none }
}

pub fn Plant.is_open(self, fork: ForkId) -> Bool { @shoots[tree.branches(fork).0].has_sprouted() }

pub fn Plant.is_tip(self, shoot: ShootId) -> Bool {
  @shoots[shoot].has_sprouted() and @fork_on(shoot) is none
}

pub fn Plant.sprouted(self) -> List<ShootId> {
  List.filled_by(shoot_count, shoot => ShootId(shoot)).filter(it => @shoots[it].has_sprouted())
}

// How the sap flows, given the number of aphids on each shoot.
pub fn Plant.flows(self, aphids: [Int]) -> List<Flow> {
  claim is_drunk_on_the_way_up(result, self, aphids)

  var demands = aphids.map(count => Demand { aphids: u8(count), tips: 0 })
  for shoot in reverse 1..shoot_count {
    invariant every done in shoot..shoot_count {
      if @shoots[done].has_sprouted() {
        demands[done].tips > 0 and demands[@tree.parent(done)].tips > 0
      }
    }

    if @is_tip(shoot) { demands[shoot].tips = 1 }
    demands[@tree.parent(shoot)].tips += demands[shoot].tips
  }

  sap.rise(@tree, demands, Int(demands[trunk].tips) * supply_per_tip)
}

// Every herd drinks its fill, or all that reaches it. A fork's branches share what's left below
// them, and so the herds together never drink more than the roots give.
pub spec fn is_drunk_on_the_way_up(flows: [Flow], ground: Plant, aphids: [Int]) -> Bool {
  flows.size == shoot_count
    and aphids.size == shoot_count
    and every shoot, flow in flows { flow.drunk == min(flow.arriving, aphids[shoot] * sap.thirst) }
    and every fork: ForkId { passes_on_what_is_left(flows, ground, fork) }
    and flows.sum(flow => flow.drunk) <= flows[trunk].arriving
}

spec fn passes_on_what_is_left(flows: [Flow], ground: Plant, fork: ForkId) -> Bool {
  (left, right) = tree.branches(fork)
  below = flows[ground.tree.stalks[fork]]
  taken = below.drunk + flows[left].arriving + flows[right].arriving
  if ground.is_open(fork) { taken == below.arriving } else { taken <= below.arriving }
}

// Grows for one tick.
pub fn Plant.grow(edit self, flows: [Flow], tick: Int) {
  for id in @sprouted() {
    edit shoot = @shoots[id]
    surplus = min(flows[id].left() - shoot_need, fastest_recovery)
    shoot.vigor = (shoot.vigor + surplus).clamp(0, full_vigor)
    shoot.age += 1
  }

  for fork in 0..fork_count {
    if @is_open(fork) or not @is_ready(fork, tick) { continue }
    (left, right) = tree.branches(fork)
    @shoots[left].age = 1
    @shoots[right].age = 1
  }
}

// A fork opens once its time has come, but only on a stalk that's fully grown and not wilted.
fn Plant.is_ready(self, fork: ForkId, tick: Int) -> Bool {
  stalk = @shoots[@tree.stalks[fork]]
  is_due = tick >= (fork + 1 - spring_forks) * fork_interval
  is_due and stalk.length() == stalk.full_length and stalk.stage() != :wilted
}
