// Spots the trouble on the plant, and picks the one thing most worth telling the player.
import ./rules/ant
import ./rules/game { Game }
import ./rules/herd { ripe_drop }
import ./rules/pasture { Pasture }
import ./rules/plant
import ./rules/sap { Flow, thirst }
import ./rules/scent
import ./rules/tree { ShootId, trunk }

// A trail needs no warning if this percentage of its carriers will keep to it.
const sure_enough = 90.0

const all_is_well = "All is well. Keep the herds small, on fresh tips, and on the ants' way."
const no_aphids = "No aphids are left. A new one will arrive unless fall comes first."

// What can be wrong with a herd, from the most urgent down. The label goes on the plant.
pub table Trouble | label: Str     | remedy: Str {
  raided          | "Ladybug!"     | "A ladybug! Pick that herd and press Guard."
  unguarded       | "Needs guards" | "No guard has come. Dab the forks below that herd."
  unfetched       | "Needs ants"   | "Those aphids are waiting for a lift. Dab the forks below them, so that ants come by."
  thirsty         | "Short of sap" | "A herd lower down is drinking the sap before it gets there. Move the lower one."
  overgrazed      | "Overgrazed"   | "An overgrazed shoot wilts. Drag from its herd to an empty fresh tip."
  unmilked        | "Unmilked"     | "Drops are about to fall. Dab each fork on the way up to that herd."
  stale           | "Woody"        | "Woody shoots make little honeydew. Drag that herd to a bright green tip."
}

pub fn is_ladybug(trouble: Trouble?) -> Bool { trouble == :raided or trouble == :unguarded }

// What to tell the player while the season runs, given the worst trouble of late.
pub fn words(game: Game, worst: Trouble?) -> Text {
  spec has_aphids = any shoot: ShootId { game.field.herds[shoot].drops.size > 0 }
    or any worker in game.colony.ants { worker.load == :aphid }
  claim (result == all_is_well) == (has_aphids and worst is none)
  claim (result == no_aphids) == (not has_aphids)
  claim if has_aphids and worst is some(trouble) { result == trouble.remedy }

  if game.aphid_count() == 0 { return no_aphids }
  worst?.remedy else all_is_well
}

pub data Alert { trouble: Trouble, shoot: ShootId }

// Each herd's worst trouble, with the most urgent first.
pub fn alerts(game: Game) -> List<Alert> {
  (flows, guarded) = (game.field.flows(), game.colony.guarded_shoots())
  game.field.plant.sprouted()
    .filter_map(
      shoot => trouble_on(game.field, shoot, flows, guarded.has(shoot))
        .map(trouble => Alert { trouble, shoot })
    )
    .sorted_by(alert => Int(alert.trouble))
}

fn trouble_on(field: Pasture, shoot: ShootId, flows: [Flow], is_guarded: Bool) -> Trouble? {
  drops = field.herds[shoot].drops
  if drops.is_empty() { return none }
  if field.is_raided(shoot) and not is_guarded {
    return if field.scents[shoot].alarm > 0 { :unguarded } else { :raided }
  }

  // A herd that's being moved needs nothing else, as long as the ants are likely to find it.
  if field.scents[shoot].sign is :lift(_) {
    return if is_out_of_the_way(field, shoot) { :unfetched } else { none }
  }

  is_robbed = field.plant.tree.way_down(shoot)[1..].any(below => flows[below].drunk > 0)
  if is_robbed and flows[shoot].drunk < drops.size * thirst { return :thirsty }
  stage = field.plant.shoots[shoot].stage()
  if stage == :wilted or plant.is_overgrazed(flows[shoot]) { return :overgrazed }
  if drops.any(drop => drop > 3 * ripe_drop) { return :unmilked }
  if stage == :woody { :stale } else { none }
}

// The percentage of carriers that would keep to this trail if it were laid now, if that's low
// enough to warn of.
pub fn trail_warning(field: Pasture, from: ShootId, to: ShootId) -> Int? {
  if from == to or not field.herds[to].has_room() { return none }
  percent = percent_keeping_to(field, from, to)
  if percent < sure_enough { percent.round().to_int_clamped() } else { none }
}

fn percent_keeping_to(field: Pasture, from: ShootId, to: ShootId) -> F64 {
  var scents = copy field.scents
  scent.lay_carrying_trail(edit scents, field.plant.tree, from, to)
  ways = scent.route(field.plant.tree, from, to)

  // A long trail's product is too large for an Int. Dividing only once keeps an exact half exact.
  var kept = 100.0, all = 1.0
  for i in 1..ways.size {
    kept *= F64(ant.carrier_odds(ways[i - 1], ways[i], field.plant, scents))
    all *= F64(scent.odds)
  }

  kept / all
}

// Whether fewer than one in seven of the ants that leave the nest would climb straight here.
fn is_out_of_the_way(field: Pasture, shoot: ShootId) -> Bool {
  var ants = scent.odds
  for branch in field.plant.tree.way_down(shoot) {
    if branch != trunk { ants = ants * field.share(branch) / scent.odds }
  }

  ants < scent.odds / 7
}
