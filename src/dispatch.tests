import random { Rng }
import ./closure { Closure }
import ./land { Tract }
import ./road { Revision, Road, Survey }
import ./sample { closed, creek_id, forest_with, gorge_id, link_id, main_id, ridge_id, spur_id }

const view = View.latest(5)

fn haul(buyer: Str, tract: Str, route: [RoadId]) -> Job {
  Job { buyer, tract, work: :hauling(30_000), serial: 1, booked_route: route }
}

fn fit_north(closures: [Closure], booked: [Job], work: Work = :hauling(30_000)) -> Route {
  var finder = Finder()
  wish = Wish { buyer: "ann", tract: "north", work, serial: 2 }
  fit(forest_with(closures), view, Holds(), booked, wish, edit finder).booked_route
}

test "a single-operator road is shared by one buyer's jobs, and not with another's" {
  main_closed = [closed(:road(main_id), 5, 5)]
  expect fit_north(main_closed, [haul("ann", "south", [link_id, gorge_id])]) == [creek_id, gorge_id]
  expect fit_north(main_closed, [haul("bo", "south", [link_id, gorge_id])]) fails :road_taken
  expect fit_north([], [haul("bo", "south", [spur_id, main_id])]) == [ridge_id, main_id]
}

test "a job that doesn't fit says why" {
  expect fit_north([closed(:road(ridge_id), 5, 5)], [], :hauling(30_001)) fails :no_route
  expect fit_north(
    [closed(:soil(:clay), 5, 5)],
    [],
    each(Work.cutting, :hauling(1)),
  ) fails :tract_closed
}

test "cutting needs no road" {
  expect fit_north([closed(:road(ridge_id), 5, 5), closed(:road(creek_id), 5, 5)], [], :cutting)
    .is_empty()
}

test "the check refuses a closed road, a gap and a clash, and ignores a suspended job" {
  woods = forest_with([closed(:road(ridge_id), 5, 5)])
  (ann, bo) = (haul("ann", "north", [creek_id, gorge_id]), haul("bo", "south", [link_id, gorge_id]))
  expect checked_holds(woods, view, Holds(), [haul("ann", "north", [ridge_id, main_id])]) is none
  expect checked_holds(woods, view, Holds(), [haul("ann", "north", [gorge_id])]) is none
  expect checked_holds(woods, view, Holds(), [ann, bo]) is none
  expect checked_holds(woods, view, Holds(), [ann, Job { ..bo, status: :suspended(:road_taken) }])
    == Map.of_pairs([(gorge_id, "ann")])
}

fn replanned(closures: [Closure], jobs: [Job], kept: Holds = Holds()) -> List<Status> {
  var finder = Finder(), changed = copy jobs
  replan(forest_with(closures), view, kept, edit changed, edit finder)
  changed.map(it => it.status)
}

test "the only detour goes to whoever booked first" {
  (ann, bo) = (haul("ann", "north", [ridge_id, main_id]), haul("bo", "south", [spur_id, main_id]))
  main_closed = [closed(:road(main_id), 5, 5)]
  expect replanned([], [ann, bo]) == [:booked, :booked]
  expect replanned(main_closed, [ann, bo])
    == [:rerouted([creek_id, gorge_id]), :suspended(:road_taken)]
  expect replanned(main_closed, [bo, ann])
    == [:rerouted([link_id, gorge_id]), :suspended(:road_taken)]
}

test "a detour never takes a road from someone who has it" {
  (ann, bo) = (haul("ann", "north", [ridge_id, main_id]), haul("bo", "south", [link_id, gorge_id]))
  expect replanned([closed(:road(main_id), 5, 5)], [ann, bo]) == [:suspended(:road_taken), :booked]
}

test "a job that leaves its detour frees it for an earlier one" {
  ann = Job { ..haul("ann", "north", [ridge_id, main_id]), status: :suspended(:road_taken) }
  bo = Job {
    ..haul("bo", "south", [spur_id, main_id]),
    work: :hauling(9000),
    status: :rerouted([link_id, gorge_id]),
  }

  // These leave the gorge as Ann's only way out.
  closures = [
    closed(:road(ridge_id), 5, 5),
    closed(:road(link_id), 5, 5, stops: :trucks_over(9000)),
  ]
  expect replanned(closures, [ann, bo]) == [:rerouted([creek_id, gorge_id]), :booked]
}

test "a job outside its contract stays suspended, and takes no road" {
  ann = Job { ..haul("ann", "north", [creek_id, gorge_id]), status: :suspended(:outside_contract) }
  bo = Job { ..haul("bo", "south", [link_id, gorge_id]), status: :suspended(:road_taken) }
  expect replanned([], [ann, bo]) == [:suspended(:outside_contract), :booked]
}

test "a kept road is its buyer's, even if another booked first, unless it may now be shared" {
  (ann, bo) = (haul("ann", "north", [ridge_id, main_id]), haul("bo", "south", [spur_id, main_id]))
  kept = Map.of_pairs([(gorge_id, Text("bo")), (ridge_id, Text("bo"))])
  expect replanned([closed(:road(main_id), 5, 5)], [ann, bo], kept)
    == [:suspended(:road_taken), :rerouted([link_id, gorge_id])]

  woods = forest_with([])
  expect checked_holds(woods, view, kept, [ann]) == Map.of_pairs([(gorge_id, "bo")])
  expect checked_holds(woods, view, kept, [haul("ann", "north", [creek_id, gorge_id])]) is none
}

// Draws a road that has a new survey from one of the days, and is closed on some of them.
fn add_random_road(edit woods: Forest, edit rng: Rng, days: Size) {
  (id, spots) = (woods.links.size, ["highway", "a", "b", "c", "d"])
  from = rng.below(5)
  revisions = List.filled_by(1 + rng.below(5) / 4, i => Revision {
    serial: i,
    since: i * rng.below(days),
    survey: Survey {
      meters: 1 + rng.below(9),
      max_kg: if rng.below(4) == 0 { 20_000 } else { none },
      is_single_operator: rng.below(2) == 0,
    },
  })

  woods.add_road(id, Road {
    name: "r",
    from: spots[from],
    to: spots[(from + 1 + rng.below(4)) % 5],
    revisions,
  })

  for day in 0..days {
    if rng.below(4) == 0 { woods.add_closure(closed(:road(id), day, day)) }
  }
}

// The lengths of the routes that go on from the last of the `visited` junctions, and are free.
fn free_lengths(woods: Forest, on: View, others: [Job], truck: Int, visited: [Int]) -> List<Int> {
  at = visited[visited.size - 1]
  if at == forest.highway { return [0] }
  var found = List<Int>()
  for id in woods.roads_at[at] {
    next = woods.links[id].across(at)
    is_taken = woods.is_single_operator(id, on) and others.any(it => it.route().has(id))
    if is_taken or visited.has(next) or not woods.admits(id, truck, on) { continue }
    for rest in free_lengths(woods, on, others, truck, visited + [next]) {
      found.push(woods.meters(id, on) + rest)
    }
  }

  found
}

test "whatever earlier days were given, a single-operator detour is the shortest that's free" {
  var rng = random.new(each(0..500)), woods = Forest(), finder = Finder()
  days = 20
  for _ in 0..9 { add_random_road(edit woods, edit rng, days) }
  for name in ["a", "b"] { woods.add_tract(name, Tract { soil: :clay, landing: name }) }

  for day in 0..days {
    on = View.latest(day)
    var jobs = List.filled_by(3, _ => Job {
      ..haul(["ann", "bo"][rng.below(2)], ["a", "b"][rng.below(2)], []),
      work: :hauling(20_000 + rng.below(2)),
    })

    replan(woods, on, Holds(), edit jobs, edit finder)
    for it in jobs {
      :hauling(truck) = it.work else continue
      if not it.route().any(id => woods.is_single_operator(id, on)) { continue }
      others = jobs.filter(other => other.buyer != it.buyer)
      expect free_lengths(woods, on, others, truck, [woods.sites[it.tract].landing]).min()
        == it.route().sum(id => Int(woods.meters(id, on)))
    }
  }
}
