fn feed_for(edit herd: Herd, ticks: Int, arriving: Sap, stage: Stage) -> List<Change> {
  var changes = List<Change>()
  for _ in 0..ticks { changes.append(herd.feed(arriving, stage)) }
  changes
}

test "a drop ripens more slowly on an older shoot, and can be milked only once" {
  (stage, seconds) = each((Stage.fresh, 4), (Stage.firm, 8), (Stage.woody, 24))
  var herd = Herd { drops: [0] }
  _ = feed_for(edit herd, seconds * second - 1, 60, stage)
  expect not herd.milk(0)
  _ = herd.feed(60, stage)
  expect herd.milk(0)
  expect not herd.milk(0)
}

test "an aphid makes nothing from the sap that those below it drank" {
  var herd = Herd { drops: [0, 0, 0] }
  _ = herd.feed(15, :fresh)
  expect herd.drops == [60, 30, 0]
}

test "a drop that nobody milks falls" {
  var herd = Herd { drops: [0] }
  expect feed_for(edit herd, 17 * second, 60, :fresh) == [:dripped(0)]
  expect herd.drops == [0]
}

test "a fed herd breeds until its shoot is full" {
  var herd = Herd(4)
  changes = feed_for(edit herd, 60 * second, 60, :fresh)
  expect changes.filter(it => it is :born(_)) == [:born(4), :born(5)]
}

test "aphids leave a wilted shoot, and a dry one until the rest are fed" {
  var wilting = Herd(3), thirsty = Herd { drops: [0, 0, 0] }
  expect feed_for(edit wilting, 18 * second, 60, :wilted) == [:flew_off(2), :flew_off(1)]
  expect feed_for(edit thirsty, 30 * second, 20, :woody) == [:flew_off(2)]
}
