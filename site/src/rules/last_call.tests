// The rules of the last call. ../last_call.tests has what the page makes of it.
import ./ant { Ant }
import ./calendar { season, second }
import ./game { Refusal, fall_with_a_ladybug_in_the_way, set_overtime }
import ./plant { Plant }
import ./players { play, play_guarded, play_on }

test "the last call brings in an untended plant's drops, and they count in September" {
  (seed, at_fall, en_route, september, ends_from, ends_by) =
    each((1, 55, 0, 1, 0, 0), (42, 58, 1, 7, 61, 105), (2, 63, 2, 3, 151, 174))

  var game = play(seed, false, false)
  expect (game.colony.stored, game.colony.drops_on_the_way()) == (at_fall, en_route)
  expect game.is_last_call() == (en_route > 0)
  play_on(edit game, 10 * second)
  expect game.is_finished() and ends_from <= game.overtime <= ends_by
  expect (game.colony.stored, game.late_drops) == (at_fall + en_route, en_route)
  expect game.count_in(:september, :stored) == september
}

// How many ticks an ant takes to store its drop, if nothing gets in its way. Each fork takes one,
// and so does putting the drop down.
fn ticks_to_store(worker: Ant, ground: Plant) -> Int {
  below = ground.tree.way_down(worker.shoot)[1..]
  walk = worker.height.ceil_div(4) + below.sum(it => 1 + ground.shoots[it].length().ceil_div(4))
  worker.busy + walk + 1
}

test "at last call each drop comes in when its walk is done, for six seconds, and nothing else stirs" {
  set_time_limit(120s)
  var stranded = 0, cut_short = 0, still_picking_up = 0
  for seed in 1..=12 {
    fall = play_guarded(seed)
    laden = fall.colony.ants.filter(it => it.load == :drop)
    due = laden.map(it => ticks_to_store(it, fall.field.plant))
    var game = copy fall
    for ticks in 1..=200 {
      expect game.is_last_call() == (ticks <= 180 and due.any(it => it >= ticks))
      expect game.advance().all(it => it.kind == :stored)
      late = due.count(it => it <= min(ticks, 180))
      expect (game.colony.stored, game.late_drops) == (fall.colony.stored + late, late)
      expect game.count_in(:september, :stored) == fall.count_in(:september, :stored) + late
    }

    expect game.field == fall.field and (game.tick, game.gland) == (season, fall.gland)
    expect (game.colony.milked, game.colony.spilled) == (fall.colony.milked, fall.colony.spilled)
    expect game.colony.ants.size == fall.colony.ants.size
    for i, was in fall.colony.ants { expect was.load == :drop or game.colony.ants[i] == was }
    stranded += game.colony.drops_on_the_way()
    cut_short += Int(game.overtime < 180)
    still_picking_up += laden.count(it => it.busy > 0)
  }

  expect stranded > 0 and cut_short > 0 and still_picking_up > 0
}

test "at last call an ant takes its drop past a ladybug, without a bite or a pause" {
  var game = fall_with_a_ladybug_in_the_way()
  bugs = copy game.field.ladybugs
  due = game.colony.ants
    .filter(it => it.load == :drop)
    .map(it => ticks_to_store(it, game.field.plant))
  play_on(edit game, 10 * second)
  expect game.colony.stored == 59 and [game.overtime] == due and game.field.ladybugs == bugs
}

test "a drop that's stored in the last call's last tick counts, and one a stride behind doesn't" {
  var game = play(2, false, false)
  set_overtime(edit game, each(158, 159, 160))

  // The nearer of this plant's two drops needs 21 ticks.
  is_in_time = game.overtime + 21 <= 6 * second
  play_on(edit game, 10 * second)
  expect (game.late_drops, game.colony.drops_on_the_way())
    == if is_in_time { (1, 1) } else { (0, 2) }
}

test "no scent can be laid during the last call" {
  var game = play(42, false, false)
  play_on(edit game, second)
  expect game.is_last_call()
  expect game.dab(1) fails Refusal.fall_has_come
  expect game.lay_trail(29, 1) fails Refusal.fall_has_come
  expect game.lay_alarm(29) fails Refusal.fall_has_come
}
