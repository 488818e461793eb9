import ./sample { Drawn, Spot, Tonnes, closed, forest_with, north, ridge_id }

test "a road is on a route even if it's closed, but not if it's only joined by weak ones" {
  woods = forest_with([closed(:road(ridge_id), 5, 5)])
  expect roads_on_routes(woods, north(woods, 30_000)).all(is_on => is_on)
  expect roads_on_routes(woods, north(woods, 30_001)) == [true, true, false, false, false, false]
}

// Every route from the last of the `visited` junctions that passes none of them again.
fn plain_routes(drawn: [Drawn], truck: Tonnes, visited: [Spot]) -> List<List<Int>> {
  at = visited[visited.size - 1]
  if at is :highway { return [[]] }
  var found = List<List<Int>>()
  for id, it in drawn {
    next = if it.from == at { it.to } else if it.to == at { it.from } else { continue }
    if it.limit < truck or visited.has(next) { continue }
    for rest in plain_routes(drawn, truck, visited + [next]) { found.push([id] + rest) }
  }

  found
}

test "the roads on routes are those that trying every route finds" (
  sketch: List<Drawn>,
  landing: Spot,
  truck: Tonnes,
) {
  drawn = sketch.filter(it => it.from != it.to)  // The server refuses any other road.
  woods = sample.drawn_forest(drawn, landing)
  routes = plain_routes(drawn, truck, [landing])
  expect roads_on_routes(woods, north(woods, truck))
    == List.filled_by(drawn.size, id => routes.any(route => route.has(id)))
}
