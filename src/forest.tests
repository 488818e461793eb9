import ./sample { closed, creek, forest_with, gorge, ridge }

test "a bridge bears a truck up to its limit" {
  (woods, view) = (forest_with([]), View.latest(5))
  expect woods.admits(creek, 30_000, view) and not woods.admits(creek, 30_001, view)
  expect woods.admits(ridge, 1_000_000, view) and not woods.admits(99, 1, view)
  expect woods.is_single_operator(gorge, view) and not woods.is_single_operator(ridge, view)
}

test "a closure shuts its own place and no other" {
  woods = forest_with([
    closed(:road(ridge), 1, 1),
    closed(:tract("south"), 2, 2),
    closed(:soil(:clay), 3, 3),
  ])
  for day in 0..5 {
    view = View.latest(day)
    expect woods.admits(ridge, 1, view) == (day != 1) and woods.admits(creek, 1, view)
    expect woods.is_open(woods.sites["south"], :cutting, view) == (day != 2)
    expect woods.is_open(woods.sites["north"], :hauling(1), view) == (day != 3)
  }
}
