import ./sample { forest_with, gorge_id, main_id, north, ridge_id }

test "a way out starts at the landing, has no gaps, and ends at the highway" {
  woods = forest_with([])
  expect is_way_out(woods, [ridge_id, main_id], north(woods, 1))
  for route in [
    List<RoadId>(),
    [ridge_id],
    [main_id],
    [ridge_id, gorge_id],
    [main_id, ridge_id],
    [99],
  ] {
    expect not is_way_out(woods, route, north(woods, 1))
  }
}
