import ../rules/helpers { untended }

test "a ladybug that moves on is drawn flying from its last meal to its next" {
  (before, after) = (untended(1, 109), untended(1, 110))
  (eating, flying) = (before.field.ladybugs[0], after.field.ladybugs[0])
  expect eating.shoot == 6 and flying.shoot == 1
  start = places.on_stem(before, 6, F64(eating.height)).at
  perch = places.tip(after, 1).at
  expect flight(after, flying, perch, 1.0).distance_to(start) < 0.001
  expect flight(after, flying, perch, 0.0).distance_to(perch) < 0.001
}
