import ./sample { closed, creek_id, forest_with, gorge_id, ridge_id }

test "a bridge bears a truck up to its limit" {
  (woods, view) = (forest_with([]), View.latest(5))
  expect woods.admits(creek_id, 30_000, view) and not woods.admits(creek_id, 30_001, view)
  expect woods.admits(ridge_id, 1_000_000, view) and not woods.admits(99, 1, view)
  expect woods.is_single_operator(gorge_id, view) and not woods.is_single_operator(ridge_id, view)
}

test "a closure shuts its own place and no other" {
  woods = forest_with([
    closed(:road(ridge_id), 1, 1),
    closed(:tract("south"), 2, 2),
    closed(:soil(:clay), 3, 3),
  ])
  for day in 0..5 {
    view = View.latest(day)
    expect woods.admits(ridge_id, 1, view) == (day != 1) and woods.admits(creek_id, 1, view)
    expect woods.is_open(woods.sites["south"], :cutting, view) == (day != 2)
    expect woods.is_open(woods.sites["north"], :hauling(1), view) == (day != 3)
  }
}
