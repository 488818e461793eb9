const haul = Job { buyer: "ann", tract: "north", work: :hauling(1), serial: 1, booked_route: [0] }

fn has_lapsed_after(steps: [(Status, Cause)]) -> Bool {
  var changed = copy haul
  for (status, cause) in steps { changed.set_status(status, cause) }
  changed.has_lapsed
}

test "it's what first stopped a job that decides whether it has lapsed, until it goes ahead" {
  (first, later) = (each(Cause.all), each(Cause.all))
  stopped: List<(Status, Cause)> = [(:suspended(:road_taken), first), (awaiting_replan, later)]
  expect has_lapsed_after(stopped) == (first is :contracts)
  expect not has_lapsed_after(stopped + [(each(Status.booked, :rerouted([1])), later)])
}
