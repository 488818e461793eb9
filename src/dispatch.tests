import ./closure { Closure }
import ./sample { closed, creek, forest_with, gorge, link, main_road, ridge, spur }

const view = View.latest(5)

fn haul(buyer: Str, tract: Str, route: [RoadId]) -> Job {
  Job { buyer, tract, work: :hauling(30_000), serial: 1, booked_route: route }
}

fn fit_north(closures: [Closure], booked: [Job], work: Work = :hauling(30_000)) -> Route {
  var finder = Finder()
  wish = Wish { buyer: "ann", tract: "north", work, serial: 2 }
  fit(forest_with(closures), view, booked, wish, edit finder).booked_route
}

test "a single-operator road is shared by one buyer's jobs, and not with another's" {
  main_closed = [closed(:road(main_road), 5, 5)]
  expect fit_north(main_closed, [haul("ann", "south", [link, gorge])]) == [creek, gorge]
  expect fit_north(main_closed, [haul("bo", "south", [link, gorge])]) fails :road_taken
  expect fit_north([], [haul("bo", "south", [spur, main_road])]) == [ridge, main_road]
}

test "a job that doesn't fit says why" {
  expect fit_north([closed(:road(ridge), 5, 5)], [], :hauling(30_001)) fails :no_route
  expect fit_north(
    [closed(:soil(:clay), 5, 5)],
    [],
    each(Work.cutting, :hauling(1)),
  ) fails :tract_closed
}

test "cutting needs no road" {
  expect fit_north([closed(:road(ridge), 5, 5), closed(:road(creek), 5, 5)], [], :cutting)
    .is_empty()
}

test "the check refuses a closed road, a gap and a clash, and ignores a suspended job" {
  woods = forest_with([closed(:road(ridge), 5, 5)])
  (ann, bo) = (haul("ann", "north", [creek, gorge]), haul("bo", "south", [link, gorge]))
  expect checked_holds(woods, view, [haul("ann", "north", [ridge, main_road])]) is none
  expect checked_holds(woods, view, [haul("ann", "north", [gorge])]) is none
  expect checked_holds(woods, view, [ann, bo]) is none
  expect checked_holds(woods, view, [ann, Job { ..bo, status: :suspended(:road_taken) }])
    == Map.of_pairs([(gorge, "ann")])
}
