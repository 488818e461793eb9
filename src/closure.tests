const wet = Closure {
  place: :road(0),
  reason: :wet,
  stops: :everything,
  first: 10,
  last: 20,
  season: none,
  posted: 5,
}

test "a closure applies from its first day through its last, once it's known" {
  expect wet.forbids(each(Work.cutting, :hauling(1)), View { day: each(10, 20), known: 5 })
  expect not wet.forbids(:cutting, View.latest(each(9, 21)))
  expect not wet.forbids(:cutting, View { day: 15, known: 4 })
}

test "a lift applies from its day, once it's known" {
  lifted = Closure { ..wet, lifts: [Lift { serial: 7, from: 18 }, Lift { serial: 9, from: 15 }] }
  for (known, last_closed) in [(6, 20), (7, 17), (8, 17), (9, 14)] {
    expect lifted.forbids(:cutting, View { day: last_closed, known })
    expect not lifted.forbids(:cutting, View { day: last_closed + 1, known })
  }
}

test "a closure stops only the work that it names" {
  works = [Work.cutting, :hauling(20_000), :hauling(20_001)]
  for (stops, expected) in [
    (Stops.cutting, [true, false, false]),
    (Stops.hauling, [false, true, true]),
    (Stops.trucks_over(20_000), [false, false, true]),
  ] {
    expect works.map(work => Closure { ..wet, stops }.forbids(work, View.latest(15))) == expected
  }
}

test "a seasonal closure comes back each year until its last day" {
  // Day 0 is 1970-01-01.
  january = json.decode<Season>(`{"from":"01-01","through":"01-31"}`)
  yearly = Closure { ..wet, last: 700, season: january }
  expect yearly.forbids(:cutting, View.latest(each(10, 30, 365, 395)))
  expect not yearly.forbids(:cutting, View.latest(each(9, 31, 364, 396, 730)))
}

// `stored` has just the fields that earlier releases saved, and the store reads the rest as
// defaults.
test "a stored lift of a wet closure amends no sale, and a new one does" {
  (stored, at_sale) = (Lift { serial: 7, from: 18 }, View { day: each(15..=20), known: 6 })
  var lifted = Closure { ..wet, lifts: [stored] }
  expect lifted.forbids(:cutting, at_sale)

  lifted.lift(8, from: 16)
  expect lifted.forbids(:cutting, at_sale) == (at_sale.day == 15)
}
