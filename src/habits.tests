test "each menu of each edition is counted apart, up to a limit for each scene" {
  var habits = Habits()
  for open in 1..=65 { habits.count(("manor", 1), Menu { scene: 0, open }, 0) }
  habits.count(("manor", 1), Menu { scene: 0, open: 1 }, 0)
  habits.count(("manor", 1), Menu { scene: 1, open: 1 }, 0)

  (edition, scene, open, expected) =
    each((1, 0, 1, 2), (1, 0, 64, 1), (1, 0, 65, 0), (1, 1, 1, 1), (2, 0, 1, 0))
  expect habits.picks(("manor", edition), Menu { scene, open }).counts[0] == expected
}
