import ./layout

test "a herd low on a stem leaves the one above it short" {
  var field = Pasture(Plant(layout.plan(1)))
  field.herds[1] = Herd { drops: [0, 0, 0, 0, 0] }
  field.herds[3] = Herd { drops: [0, 0, 0, 0, 0] }
  field.herds[5] = Herd { drops: [0, 0, 0, 0, 0] }
  _ = field.pass_time(0)
  expect field.herds[1].drops == [20, 20, 20, 20, 20]
  expect field.herds[3].drops == [40, 40, 40, 20, 0]
  expect field.herds[5].drops == [40, 40, 40, 40, 40]
}
