// These tests break each rule in `State.rules` on purpose. The routes never do, so nothing else
// would notice if a rule were weakened or removed.
import settings
import zone { Zone }
import /src/road { Survey }

// Returns the name of the rule that stops `user` from making this edit, or "" if none does. The
// edit may use the next 10 serial numbers.
fn broken_rule(
  before: State,
  user: Str,
  role: Role,
  make_edit: fn(edit State),
  today: Day = 0,
) -> Text {
  now = calendar.date(today).start_of_day()
  var after = copy before, tx = saved_state.fake_tx(user, now, role: role.rank)
  after.last_serial += 10
  make_edit(edit after)
  with settings.Given = settings.give(Zone.new_utc()) {
    saved_state.run_rules(before, after, edit tx)
  }

  if tx.broken_rule is some(rule) { "{rule.text()}" } else { "" }
}

test "only the office records tracts" {
  tract = Tract { soil: :clay, landing: "camp" }
  expect broken_rule(State {}, "olga", :office, state => state.tracts.put("north", tract)) == ""
  expect broken_rule(State {}, "fred", :forester, state => state.tracts.put("north", tract))
    == "only the office records tracts, roads and sales"
}

fn revision(serial: Serial) -> Revision {
  survey = Survey { meters: 100, max_kg: none, is_single_operator: true }
  Revision { serial, since: 0, survey }
}

fn forest_with_road() -> State {
  var state = State {}
  state.roads.put(0, Road { name: "ridge", from: "camp", to: "highway", revisions: [revision(1)] })
  state
}

test "only the office revises a road, and only by adding to its history" {
  (before, rule) = (forest_with_road(), "the forest's past is never rewritten")
  revised = Road { ..before.road(0), revisions: [revision(1), revision(2)] }
  expect broken_rule(before, "olga", :office, state => state.roads.put(0, revised)) == ""
  expect broken_rule(before, "fred", :forester, state => state.roads.put(0, revised))
    == "only the office records tracts, roads and sales"

  for bad in [Road { ..revised, revisions: [revision(2)] }, Road { ..revised, from: "ford" }] {
    expect broken_rule(before, "olga", :office, state => state.roads.put(0, bad)) == rule
  }

  expect broken_rule(before, "olga", :office, state => state.roads.remove(0)) == rule
}

const wet = Closure {
  place: :road(0),
  reason: :wet,
  stops: :everything,
  first: 10,
  last: 20,
  season: none,
  posted: 2,
}

test "only staff post closures, and a forester only for a wet road" {
  (before, rule) = (forest_with_road(), "only staff post and lift closures")
  nest = Closure { ..wet, reason: :wildlife }
  expect broken_rule(before, "fred", :forester, state => state.closures.put("c", wet)) == ""
  expect broken_rule(before, "ann", :buyer, state => state.closures.put("c", wet)) == rule
  expect broken_rule(before, "fred", :forester, state => state.closures.put("c", nest)) == rule
}

test "a closure can be lifted, but not edited or removed" {
  var before = forest_with_road()
  before.closures.put("c", wet)
  rule = "the forest's past is never rewritten"
  (lifted, shortened) =
    (Closure { ..wet, lifts: [Lift { serial: 3, from: 12 }] }, Closure { ..wet, last: 11 })
  expect broken_rule(before, "olga", :office, state => state.closures.put("c", lifted)) == ""
  expect broken_rule(before, "olga", :office, state => state.closures.put("c", shortened)) == rule
  expect broken_rule(before, "olga", :office, state => state.closures.remove("c")) == rule
}

const sale = Contract { buyer: "ann", tract: "north", truck: 20_000, first: 10, last: 20, sold: 2 }

test "only the office sells, and a sale can only be assigned or closed out" {
  var before = forest_with_road()
  expect broken_rule(before, "ann", :buyer, state => state.contracts.put("s", sale))
    == "only the office records tracts, roads and sales"

  before.contracts.put("s", sale)
  (closed, longer) = (Contract { ..sale, closed_on: 12 }, Contract { ..sale, last: 21 })
  rule = "a contract's terms never change"
  expect broken_rule(before, "olga", :office, state => state.contracts.put("s", closed)) == ""
  expect broken_rule(before, "olga", :office, state => state.contracts.put("s", longer)) == rule
  converted = Contract { ..sale, extension_in: :working_days }
  expect broken_rule(before, "olga", :office, state => state.contracts.put("s", converted)) == rule
  expect broken_rule(before, "olga", :office, state => state.contracts.remove("s")) == rule
}

test "only the office assigns a contract, and only an open one, on the same terms" {
  var before = State {}
  before.contracts.put("s", sale)
  (assigned, role) = (Contract { ..sale, buyer: "bo" }, each(Role.all))
  expect broken_rule(before, "ann", role, state => state.contracts.put("s", assigned))
    == if role is :office | :admin { "" } else { "only the office records tracts, roads and sales" }

  (resold, rule) = (Contract { ..assigned, sold: 3 }, "a contract's terms never change")
  expect broken_rule(before, "olga", :office, state => state.contracts.put("s", resold)) == rule

  before.contracts.put("s", Contract { ..sale, closed_on: 12 })
  for late in [assigned, Contract { ..assigned, closed_on: 12 }] {
    expect broken_rule(before, "olga", :office, state => state.contracts.put("s", late)) == rule
  }
}

const haul = Job {
  buyer: "ann",
  tract: "north",
  work: :hauling(20_000),
  serial: 3,
  booked_route: [0],
}

// Ann and Bo have each bought north, whose only road is for a single operator. Ann hauls on day 15.
fn forest_with_haul() -> State {
  var state = forest_with_road()
  state.tracts.put("north", Tract { soil: :clay, landing: "camp" })
  state.contracts.put("a", sale)
  state.contracts.put("b", Contract { ..sale, buyer: "bo" })
  state.jobs.put(("a", 15, "hauling"), haul)
  state
}

const booking_rule = "only a contract's buyer books, and only they or the office cancel"

test "only a contract's buyer books and cancels its days" {
  (before, rule) = (forest_with_haul(), booking_rule)
  expect broken_rule(before, "ann", :buyer, state => state.jobs.put(("a", 16, "hauling"), haul))
    == ""
  expect broken_rule(before, "bo", :buyer, state => state.jobs.put(("a", 16, "hauling"), haul))
    == rule
  expect broken_rule(before, "bo", :buyer, state => state.jobs.put(("b", 16, "hauling"), haul))
    == rule
  expect broken_rule(before, "bo", :buyer, state => state.jobs.remove(("a", 15, "hauling"))) == rule
}

test "the office and the admin may also cancel, but no role may book for a buyer" {
  (before, role) = (forest_with_haul(), each(Role.all))
  key = ("a", 15, "hauling")
  expect broken_rule(before, "eve", role, state => state.jobs.remove(key))
    == if role is :office | :admin { "" } else { booking_rule }

  lighter = Job { ..haul, work: :hauling(9000) }
  for booked in [key, ("a", 16, "hauling")] {
    expect broken_rule(before, "eve", role, state => state.jobs.put(booked, lighter))
      == booking_rule
  }
}

test "a new booking is marked as oversize exactly if its truck is heavier than the contract's" {
  (truck, is_oversize) = (each(19_999, 20_000, 20_001), each(true, false))
  booked = Job { ..haul, work: :hauling(truck), is_oversize }
  expect broken_rule(forest_with_haul(), "ann", :buyer, state => {
    state.jobs.put(("a", 16, "hauling"), booked)
  })
    == if is_oversize == (truck == 20_001) {
      ""
    } else {
      "a booking is marked as oversize exactly if it is"
    }
}

test "a heavier haul that an earlier release saved can be replanned, and still earns its day" {
  var before = forest_with_haul()
  unmarked = Job { ..haul, work: :hauling(20_001) }
  before.jobs.put(("a", 12, "hauling"), unmarked)
  expect broken_rule(before, "fred", :forester, state => {
    state.closures.put("c", Closure { ..one_wet_day, stops: :trucks_over(20_000) })
    state.jobs.put(("a", 12, "hauling"), Job { ..unmarked, status: :suspended(:no_route) })
    expect terms.extension_of(state, state.forest_from(sale.first), "a", sale).lost == [12]
  }) == ""
}

test "an assignment takes the bookings from today on, as they were booked" {
  var before = forest_with_haul()
  cutting = Job { ..haul, work: :cutting, booked_route: [] }
  before.jobs.put(("a", 16, "cutting"), cutting)
  (moved, left_behind) =
    (Job { ..cutting, buyer: "cy" }, "an assigned contract's bookings go with it")
  for (today, row, expected) in [
    (16, moved, ""),
    (16, cutting, left_behind),
    (15, moved, left_behind),
    (17, cutting, ""),
    (17, moved, "nothing is backdated"),
    (16, Job { ..moved, buyer: "bo" }, booking_rule),
    (16, Job { ..moved, serial: 4 }, booking_rule),
  ] {
    expect broken_rule(before, "olga", :office, state => {
      state.contracts.put("a", Contract { ..sale, buyer: "cy" })
      if row != cutting { state.jobs.put(("a", 16, "cutting"), row) }
    }, today) == expected
  }
}

test "a former buyer can't book or cancel, even on a day that's still in their name" {
  var before = forest_with_haul()
  before.contracts.put("a", Contract { ..sale, buyer: "cy" })
  key = ("a", 15, "hauling")
  lighter = Job { ..haul, work: :hauling(9000) }
  expect broken_rule(before, "ann", :buyer, state => state.jobs.remove(key)) == booking_rule
  for user in ["ann", "cy"] {
    expect broken_rule(before, user, :buyer, state => state.jobs.put(key, lighter)) == booking_rule
  }
}

test "a job can't be saved if it's unsafe" {
  (before, rule) = (forest_with_haul(), "booked work is safe")
  (by_bo, lost) = (Job { ..haul, buyer: "bo" }, Job { ..haul, booked_route: [] })
  expect broken_rule(before, "bo", :buyer, state => state.jobs.put(("b", 16, "hauling"), by_bo))
    == ""
  expect broken_rule(before, "bo", :buyer, state => state.jobs.put(("b", 15, "hauling"), by_bo))
    == rule
  expect broken_rule(before, "ann", :buyer, state => state.jobs.put(("a", 16, "hauling"), lost))
    == rule
}

test "a road can't be closed or retired under a booked truck" {
  (before, rule) = (forest_with_haul(), "booked work is safe")
  expect broken_rule(before, "fred", :forester, state => state.closures.put("c", wet)) == rule

  retirement = Revision { serial: 9, since: 15, survey: none }
  retired = Road { ..before.road(0), revisions: [revision(1), retirement] }
  expect broken_rule(before, "olga", :office, state => state.roads.put(0, retired)) == rule

  expect broken_rule(before, "fred", :forester, state => {
    state.closures.put("c", wet)
    state.jobs.put(("a", 15, "hauling"), Job { ..haul, status: :suspended(:no_route) })
  }) == ""
}

fn keep_road(edit state: State, buyer: Str) { state.kept_roads.put(15, Map.of_pairs([(0, buyer)])) }

fn forest_with_kept_road() -> State {
  var state = forest_with_haul()
  keep_road(edit state, "ann")
  state
}

const staying_rule = "a single-operator road stays with its buyer all day"

test "a haul can't leave a single-operator road today, unless that's kept for its buyer" {
  (before, stopped) = (forest_with_haul(), Job { ..haul, status: :suspended(:no_route) })
  cases: List<(Day, Text?, Text)> = [
    (14, none, ""),
    (14, "ann", staying_rule),
    (15, none, staying_rule),
    (15, "bo", staying_rule),
    (15, "ann", ""),
  ]
  for (today, keeper, expected) in cases {
    expect broken_rule(before, "fred", :forester, state => {
      state.closures.put("c", Closure { ..wet, first: 15, last: 15 })
      state.jobs.put(("a", 15, "hauling"), stopped)
      if keeper is some(buyer) { keep_road(edit state, buyer) }
    }, today) == expected
  }
}

test "a kept road can't be booked by another buyer, or be let go" {
  var before = forest_with_kept_road()
  before.jobs.remove(("a", 15, "hauling"))
  by_bo = Job { ..haul, buyer: "bo" }
  expect broken_rule(before, "bo", :buyer, state => state.jobs.put(("b", 15, "hauling"), by_bo), 15)
    == "booked work is safe"
  expect broken_rule(before, "olga", :office, state => state.kept_roads.remove(15), 15)
    == staying_rule
}

const term_rule = "work is within its contract's term, or is suspended for that"
const outside = Job { ..haul, status: :suspended(:outside_contract), has_lapsed: true }

test "a job can't be saved outside its contract's term, or be suspended as outside when it isn't" {
  (before, day) = (forest_with_haul(), each(9, 10, 20, 21))
  (right, wrong) = if 10 <= day <= 20 { (haul, outside) } else { (outside, haul) }
  key = ("a", day, "hauling")
  expect broken_rule(before, "ann", :buyer, state => state.jobs.put(key, right)) == ""
  expect broken_rule(before, "ann", :buyer, state => state.jobs.put(key, wrong)) == term_rule
}

test "a contract can't be closed out ahead of a day that's still booked" {
  before = forest_with_haul()
  for (closed_on, expected) in [(14, term_rule), (15, "")] {
    closed = Contract { ..sale, closed_on }
    expect broken_rule(before, "olga", :office, state => state.contracts.put("a", closed))
      == expected
  }
}

const one_wet_day = Closure { ..wet, first: 12, last: 12, posted: 4 }

// Ann has lost day 12, and has booked day 21 in its place. Day 22 is beyond her term.
fn forest_with_extension() -> State {
  var state = forest_with_haul()
  state.closures.put("c", one_wet_day)
  state.jobs.put(("a", 21, "hauling"), haul)
  state.jobs.put(("a", 22, "hauling"), outside)
  state
}

test "an extension can't shrink under a booked day" {
  before = forest_with_extension()
  lifted = Closure { ..one_wet_day, lifts: [Lift { serial: 5, from: 12 }] }
  expect broken_rule(before, "olga", :office, state => state.closures.put("c", lifted)) == term_rule
  expect broken_rule(before, "olga", :office, state => {
    state.closures.put("c", lifted)
    state.jobs.put(("a", 21, "hauling"), outside)
  }) == ""

  bypass = Road { ..before.road(0), name: "bypass", revisions: [revision(5)] }
  expect broken_rule(before, "olga", :office, state => state.roads.put(1, bypass)) == term_rule
}

test "an extension can't grow and leave a day suspended" {
  (before, another) = (forest_with_extension(), Closure { ..wet, first: 13, last: 13, posted: 5 })
  expect broken_rule(before, "olga", :office, state => state.closures.put("d", another))
    == term_rule

  waiting = Job { ..haul, status: :suspended(:road_taken) }
  expect broken_rule(before, "bo", :buyer, state => state.jobs.put(("a", 15, "hauling"), waiting))
    == term_rule
}

test "a haul can't begin to earn its day, unless a closure or a survey stops it" {
  rule = "a haul only earns by being stopped if the forest stops it"
  waiting = Job { ..haul, status: :suspended(:road_taken) }
  lapsed = Job { ..waiting, has_lapsed: true }
  for (was, now, expected) in [
    (haul, lapsed, ""),
    (haul, waiting, rule),
    (lapsed, waiting, rule),
    (Job { ..haul, status: :suspended(:no_route) }, waiting, ""),
  ] {
    var before = forest_with_haul()
    before.jobs.put(("a", 15, "hauling"), was)
    expect broken_rule(before, "olga", :office, state => state.jobs.put(("a", 15, "hauling"), now))
      == expected
  }
}

type Record = sale | closure | lift | survey

// Adds a record that has this serial number, and applies from this day. None of them moves a job.
fn add_record(edit state: State, record: Record, serial: Serial, day: Day) {
  match record {
    :sale => state.contracts.put("s", Contract { ..sale, first: day, sold: serial })
    :closure => state.closures.put("d", Closure { ..one_wet_day, first: day, posted: serial })
    :lift => state.closures.put("c", Closure { ..one_wet_day, lifts: [Lift { serial, from: day }] })
    :survey => {
      revisions = [revision(1), Revision { ..revision(serial), since: day }]
      state.roads.put(0, Road { ..state.road(0), revisions })
    }
  }
}

test "a record needs a new serial number, and can't be backdated" {
  var before = forest_with_haul()
  before.closures.put("c", one_wet_day)
  before.last_serial = 50
  (record, stale) = (each(Record.all), "each record gets a new serial number")
  for (serial, day, expected) in [
    (51, 11, ""),
    (60, 11, ""),
    (50, 11, stale),
    (61, 11, stale),
    (51, 10, "nothing is backdated"),
  ] {
    expect broken_rule(
      before,
      "olga",
      :office,
      state => add_record(edit state, record, serial, day),
      today: 11,
    ) == expected
  }

  expect broken_rule(before, "olga", :office, state => state.last_serial = 49) == stale
}

test "a past day can't be canceled, and a contract can't be closed out in the past" {
  (before, closed) = (forest_with_kept_road(), Contract { ..sale, closed_on: 15 })
  key = ("a", 15, "hauling")
  for (today, expected) in [(15, ""), (16, "nothing is backdated")] {
    expect broken_rule(before, "ann", :buyer, state => state.jobs.remove(key), today) == expected
    expect broken_rule(before, "olga", :office, state => state.contracts.put("a", closed), today)
      == expected
  }
}

type SomeDay = Day where 0 <= it <= 12

// Replanning and the rules both find their days by this, so they'd miss the same ones.
test "the booked days are those that have a job" (
  booked: [(Bool, SomeDay)],
  first: SomeDay,
  last: SomeDay,
) {
  var state = State {}
  for (is_anns, day) in booked {
    state.jobs.put((if is_anns { "a" } else { "b" }, day, "hauling"), haul)
  }

  every_day = List.filled_by(13, day => Day(day))
  expect state.booked_days(first, last)
    == every_day.filter(day => first <= day <= last and booked.any(it => it.1 == day))
}
