// Seasons as they were once recorded, to show when a change alters play.
import ./event { Kind }
import ./game { Game }
import ./layout { Seed }
import ./players { play, play_guarded, play_on, tend }

// These figures were recorded from the game, and not worked out. They show that seasons have
// changed, and not which version is right. If a change is meant, record them again.
test "seasons play out as they did" {
  (seed, is_tended, counts) = each(
    (1, false, [55, 55, 0, 19, 0, 0, 10, 0, 10, 17, 8, 1, 2]),
    (1, true, [221, 215, 0, 28, 47, 47, 39, 1, 13, 30, 11, 8, 0]),
    (42, false, [59, 58, 0, 8, 0, 0, 9, 1, 10, 15, 6, 0, 3]),
    (42, true, [286, 272, 3, 44, 60, 60, 55, 6, 13, 29, 10, 6, 0]),
    (999, false, [61, 59, 0, 11, 0, 0, 10, 0, 9, 17, 5, 1, 3]),
    (999, true, [226, 218, 0, 35, 55, 55, 41, 4, 13, 36, 11, 10, 0]),
  )

  game = play(seed, is_tended, is_tended)
  expect Kind.all.map(kind => game.count(kind)) == counts
}

// Boils down where every ant and ladybug is, and each shoot's drops and scent.
fn fingerprint(game: Game) -> Int {
  numbers = game.colony.ants.flat_map(it => [Int(it.shoot), it.height, Int(it.load), it.busy])
    + game.field.ladybugs.flat_map(it => [Int(it.shoot), it.height, it.lands_in])
    + game.field.herds.flat_map(it => it.drops)
    + game.field.scents.flat_map(it => [Int(it.milking), Int(it.carrying)])
  var sum = game.colony.stored
  for number in numbers { sum = (sum * 31 + number) % 1_000_000_007 }
  sum
}

fn opening(seed: Seed, is_tended: Bool) -> Int {
  var game = Game(seed)
  while not game.field.ladybugs.any(bug => bug.has_landed()) {
    tend(edit game, is_tended, is_tended)
    play_on(edit game, 1)
  }

  fingerprint(game)
}

// These were recorded before there were guards, and aren't to be recorded again for them.
test "with no alarm, forty plants play as they always have until the first ladybug lands" {
  set_time_limit(120s)
  (is_tended, recorded) = each((false, 20_377_589_563), (true, 20_491_160_886))
  expect List.filled_by(40, i => opening(1 + 25 * i, is_tended)).sum() == recorded
}

// These were recorded before there was a last call, and aren't to be recorded again for it.
test "ten plants reach fall just as they always have, whether they're left alone or guarded" {
  set_time_limit(120s)
  (is_guarded, recorded) = each((false, 5_241_708_127), (true, 3_583_953_246))
  seasons = List.filled_by(10, i => if is_guarded {
    play_guarded(1 + 100 * i)
  } else {
    play(1 + 100 * i, false, false)
  })

  expect seasons.sum(game => fingerprint(game)) == recorded
}
