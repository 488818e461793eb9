// Runs random histories on the real server, and checks its replies after each step against a plain
// model of NOTES.md's rules. The model calls none of the server's code. It copies the forest at
// each sale, and tries every route. Day 0 is when the scene begins.
//
// The histories can miss whether a job that falls outside its term passes its road on at once. They
// also don't check which haul keeps a road that was shared before an assignment. Examples in
// deadlines.tests and assignments.tests cover those.
import format
import json { Json }
import random { Rng }
import time { Date }
import server/scenarios { Reply, TestClient }
import ./scenes { Crew, Place, Sale, Season, Stops, Term, date, day_of }

with scenarios

data Road is Json { from: Text, to: Text, meters: Int, max_kg: Int?, single_operator: Bool }
data Plot { name: Text, soil: Text, landing: Text }

// It stops cutting if `stops_cutting`, and trucks of more than `over` kg if that's given. `days`
// has each day that it applies on, in season and before any lift. `last` is the latest it could.
// It `dries` if it's wet and has no season.
data Ban {
  id: Text,
  place: Text,
  first: Int,
  last: Int,
  days: List<Int>,
  stops_cutting: Bool,
  over: Int?,
  dries: Bool,
}

data World { roads: Map<Text, Road>, bans: List<Ban> }

data Booking is Json {
  day: Date,
  truck_kg: Int?,
  status: Text,
  route: List<Text> = [],
  reason: Text?,
}

data Deal {
  client: TestClient,
  path: Text,
  plot: Plot,
  truck: Int,
  first: Int,
  last: Int,
  in_working_days: Bool,
  at_sale: World,
  closed_on: Int? = none,
  former_buyers: List<(Text, Int)> = [],  // in order, with the day that each lost the contract
  bookings: List<Booking> = [],  // as the server last listed them
  booked_routes: Map<Int, List<Text>> = Map(),  // by day, until one of the roads is retired
  lapsed: Set<Int> = Set(),  // days whose haul was last stopped by its deadline or an assignment
}

// `past` has the forest as it was on each day before today. `had` names the buyer who was seen on
// each single-operator road on each day, once that day had begun.
data Model { past: List<World>, now: World, deals: List<Deal>, had: Map<(Int, Text), Text> = Map() }

fn month_day(day: Int) -> Text { "{date(day).month.zero_pad(2)}-{date(day).day.zero_pad(2)}" }
fn Booking.number(self) -> Int { day_of(@day) }
fn Booking.is_on(self) -> Bool { @status != "suspended" }
fn Model.today(self) -> Int { @past.size }
fn Model.world_on(self, day: Int) -> read World { @past.get(day) else @now }

// A truck of none means cutting.
fn Ban.stops(self, day: Int, truck: Int?) -> Bool {
  @days.has(day) and match truck {
    some(kg) => @over is some(limit) and kg > limit
    none => @stops_cutting
  }
}

fn World.is_banned(self, place: Str, day: Int, truck: Int?) -> Bool {
  @bans.any(ban => ban.place == place and ban.stops(day, truck))
}

fn World.routes_from(self, at: Str, day: Int, kg: Int, visited: [Text]) -> List<List<Text>> {
  if at == "highway" { return [[]] }
  var found = List<List<Text>>()
  for name, road in @roads {
    next = if road.from == at { road.to } else if road.to == at { road.from } else { continue }
    if visited.has(next) or kg > (road.max_kg else kg) or @is_banned(name, day, kg) { continue }
    for rest in @routes_from(next, day, kg, visited + [next]) { found.push([name] + rest) }
  }

  found
}

fn World.meters(self, route: [Text]) -> Int { route.sum(name => @roads[name].meters) }

fn World.is_shut(self, plot: Plot, day: Int, truck: Int?) -> Bool {
  @is_banned(plot.name, day, truck) or @is_banned(plot.soil, day, truck)
}

// Every route by which the work could be done. Cutting has the one empty route.
fn World.ways(self, plot: Plot, day: Int, truck: Int?) -> List<List<Text>> {
  if @is_shut(plot, day, truck) { return [] }
  @routes_from(plot.landing, day, truck else return [[]], [plot.landing])
}

fn Deal.sale(self) -> Sale { Sale { client: @client, path: @path } }

fn Deal.buyer_on(self, day: Int) -> Text {
  @former_buyers.first_where(it => day < it.1)?.0 else @client.name
}

fn Deal.haul_on(self, day: Int) -> Booking? {
  @bookings.first_where(it => it.number() == day and it.truck_kg is not none)
}

fn Deal.haul_that_earns(self, day: Int) -> Booking? {
  haul = try @haul_on(day)
  earns = not haul.is_on()
    and not @lapsed.has(day)
    and haul.truck_kg is some(kg)
    and kg <= @truck
    and not @at_sale.ways(@plot, day, haul.truck_kg).is_empty()
  if earns { haul } else { none }
}

fn Model.is_lost(self, deal: Deal, day: Int) -> Bool {
  for truck in [none, some(deal.truck)] {
    if truck is not none and deal.haul_on(day)?.is_on() == true { continue }
    was_sold = not deal.at_sale.ways(deal.plot, day, truck).is_empty()
    if was_sold and @world_on(day).ways(deal.plot, day, truck).is_empty() { return true }
  }

  deal.haul_that_earns(day) is not none
}

fn Model.is_used(self, deal: Deal, day: Int) -> Bool {
  not deal.in_working_days
    or deal.bookings.any(it => it.number() == day and it.is_on())
    or [none, some(deal.truck)].all(
      truck => not @world_on(day).ways(deal.plot, day, truck).is_empty()
    )
}

data Tally { lost: List<Int>, passed_over: List<Int>, deadline: Int }

fn Model.tally(self, deal: Deal) -> Tally {
  var lost = List<Int>(), passed_over = List<Int>(), day = deal.first, days_owed = 0
  while (day <= deal.last or days_owed > 0) and day <= (deal.closed_on else day) {
    if @is_lost(deal, day) {
      lost.push(day)
      if day <= deal.last { days_owed += 1 }
    } else if day > deal.last {
      if @is_used(deal, day) { days_owed -= 1 } else { passed_over.push(day) }
    }

    day += 1
  }

  Tally { lost, passed_over, deadline: deal.last + lost.size + passed_over.size }
}

data Named is Json { id: Text }
data Wording is Json { kind: Text, stopped: List<Text>, road_taken: Bool, closures: List<Named> }
data Entry is Json { first: Date, last: Date, days: Int, wording: format.Flat<Wording> }

fn Model.wording(self, deal: Deal, day: Int, is_lost: Bool) -> Wording {
  world = @world_on(day)
  var stopped = [none, some(deal.truck)].filter(truck => {
    world.ways(deal.plot, day, truck).is_empty()
      and not (is_lost and deal.at_sale.ways(deal.plot, day, truck).is_empty())
  })

  earner = deal.haul_that_earns(day)
  if earner is not none or deal.haul_on(day)?.is_on() == true {
    stopped.retain(truck => truck is none)
  }

  if earner is some(it) { stopped.push(it.truck_kg) }

  unclosed = World { roads: world.roads, bans: [] }
  named = world.bans.filter(ban => {
    not (is_lost and deal.at_sale.bans.any(known => known.id == ban.id)) and stopped.any(truck => {
      roads = unclosed.ways(deal.plot, day, truck).flat_map(route => route)
      ban.stops(day, truck) and (roads + [deal.plot.name, deal.plot.soil]).has(ban.place)
    })
  })

  Wording {
    kind: if is_lost { "lost" } else { "passed_over" },
    stopped: stopped.map(truck => if truck is none { "cutting" } else { "hauling" }),
    road_taken: earner?.reason == "road_taken",
    closures: named.map(ban => Named { id: ban.id }),
  }
}

// Reads the statement a few entries at a time, and checks each of its days.
fn Model.check_statement(self, deal: Deal, tally: Tally) {
  var entries = List<Entry>(), from = ""
  loop {
    page = deal.client.get("{deal.path}/statement?limit=5&from={from}")
    entries.append(json.decode<List<Entry>>(page.json_at("items")))
    from = json.decode<Text?>(page.json_at("next")) else break
  }

  var days = List<Int>()
  for i, entry in entries {
    first = day_of(entry.first)
    expect entry.days > 0 and entry.last == date(first + entry.days - 1)
    if days.last() == first - 1 { expect entry.wording != entries[i - 1].wording }
    for day in first..first + entry.days {
      expect entry.wording.value == @wording(deal, day, tally.lost.has(day))
      days.push(day)
    }
  }

  expect days == (tally.lost + tally.passed_over).sorted()
}

// The routes that are left once other buyers' trucks have theirs, and keep those that they've had.
fn Model.free_ways(self, deal: Deal, day: Int, truck: Int?) -> List<List<Text>> {
  (world, buyer) = (@world_on(day), deal.buyer_on(day))
  others = @deals.filter(it => it.buyer_on(day) != buyer).flat_map(it => it.bookings)
  used = others.filter(it => it.number() == day).flat_map(it => it.route)
  world.ways(deal.plot, day, truck).filter(route => {
    route.all(name => not world.roads[name].single_operator or not used.has(name))
      and not route.any(name => @had.get((day, name)) is some(holder) and holder != buyer)
  })
}

fn Model.obstacle(self, deal: Deal, day: Int, truck: Int?) -> Text? {
  deadline = @tally(deal).deadline
  if day < deal.first or day > min(deadline, deal.closed_on else deadline) {
    return "outside_contract"
  }

  if @world_on(day).is_shut(deal.plot, day, truck) { return "tract_closed" }
  if @world_on(day).ways(deal.plot, day, truck).is_empty() { return "no_route" }
  if @free_ways(deal, day, truck).is_empty() { "road_taken" } else { none }
}

// No two buyers are given one single-operator road during one day, even one after the other.
fn Model.watch_roads(edit self) {
  today = @today()
  @had.retain(((day, name), _) => day < today or @now.roads.get(name)?.single_operator == true)
  for deal in @deals {
    for name in deal.bookings.filter(it => it.number() == today).flat_map(it => it.route) {
      if not @now.roads[name].single_operator { continue }
      expect @had.get_or_insert((today, name), deal.client.name) == deal.client.name
    }
  }
}

// Reads every contract back, and checks it.
fn Model.check(edit self, step: Step) {
  (today, earlier) = (@today(), copy self)
  for edit deal in @deals {
    listed =
      json.decode<List<Booking>>(deal.client.get("{deal.path}/bookings?limit=200").json_at("items"))
    expect listed.map(it => (it.day, it.truck_kg)) == deal.bookings.map(it => (it.day, it.truck_kg))
    expect listed.filter(it => it.number() < today)
      == deal.bookings.filter(it => it.number() < today)
    for i, it in listed {
      if it.truck_kg is none or not deal.bookings[i].is_on() { continue }
      _ = deal.lapsed.swap_remove(it.number())
      if it.reason == "outside_contract" or (step is :assign and not it.is_on()) {
        deal.lapsed.add(it.number())
      }
    }

    deal.bookings = listed
  }

  @watch_roads()
  for at, deal in @deals {
    tally = @tally(deal)
    expect deal.sale().term()
      == Term { lost: tally.lost, passed_over: tally.passed_over.size, deadline: tally.deadline }
    @check_statement(deal, tally)
    for i, it in deal.bookings {
      (day, was) = (it.number(), earlier.deals[at].bookings[i])
      expect it.reason == @obstacle(deal, day, it.truck_kg)
      free = @free_ways(deal, day, it.truck_kg)
      if it.is_on() { expect free.has(it.route) }
      if day < today or it.truck_kg is none or it.reason == "outside_contract" { continue }

      // A haul has its booked route whenever that's free, and otherwise keeps a route that it can
      // use. A new detour only has a single-operator road if no shorter route is free.
      booked_route = deal.booked_routes.get(day)
      expect (it.status == "booked") == (booked_route is some(route) and free.has(route))
      if it.status == "booked" {
        expect booked_route == it.route
      } else if was.is_on() and earlier.free_ways(deal, day, it.truck_kg).has(was.route) {
        expect it.route == was.route
      } else if it.route != was.route and it.route.any(name => @now.roads[name].single_operator) {
        expect free.all(route => @now.meters(route) >= @now.meters(it.route))
      }
    }
  }
}

fn pick<T: Copy>(edit rng: Rng, choices: [T]) -> T { choices[rng.below(choices.size)] }

const plots = [
  Plot { name: "north", soil: "clay", landing: "camp" },
  Plot { name: "south", soil: "gravel", landing: "mill" },
]

fn Model.sell(edit self, edit rng: Rng, staff: Crew, client: TestClient) {
  (plot, truck, first) =
    (pick(edit rng, plots), pick(edit rng, [30_000, 40_000]), @today() + rng.below(2))
  @sell_plot(staff, client, plot, truck, first, first + 2 + rng.below(4))
}

// Every third sale is in calendar days.
fn Model.sell_plot(
  edit self,
  staff: Crew,
  client: TestClient,
  plot: Plot,
  truck: Int,
  first: Int,
  last: Int,
) {
  in_working_days = @deals.size % 3 != 2
  extension_in = if in_working_days { "working_days" } else { "calendar_days" }
  sold = scenes.ask_to_sell(staff, client, plot.name, truck, first, last, extension_in)
  expect (sold.status() == 201) == has_roads(@now.roads, plot, truck)
  if sold.status() != 201 { return }
  @deals.push(Deal {
    client,
    path: "/contracts/{sold.text_at("id")}",
    plot,
    truck,
    first,
    last,
    in_working_days,
    at_sale: @now,
  })
}

fn has_roads(roads: Map<Text, Road>, plot: Plot, truck: Int) -> Bool {
  not World { roads, bans: [] }.ways(plot, 0, truck).is_empty()
}

// Makes the request, which should only be refused if these roads would strand an open contract.
fn Model.change_roads(edit self, take roads: Map<Text, Road>, status: Int, request: fn() -> Reply) {
  is_allowed = @deals.all(it => it.closed_on is not none or has_roads(roads, it.plot, it.truck))
  expect request().status() == if is_allowed { status } else { 409 }
  if is_allowed { @now.roads = roads }
}

fn Model.survey(edit self, edit rng: Rng, staff: Crew) {
  var roads = copy @now.roads
  name = pick(edit rng, roads.keys())
  roads[name].max_kg = pick(edit rng, [none, none, some(30_000)])
  roads[name].single_operator = rng.below(2) == 0
  body = json.encode(roads[name])
  @change_roads(roads, 200, () => staff.office.put("/roads/{name}", body))
}

fn Model.retire(edit self, edit rng: Rng, staff: Crew) {
  if @now.roads.size == 1 { return }
  var roads = copy @now.roads
  name = pick(edit rng, roads.keys())
  _ = roads.swap_remove(name)
  @change_roads(roads, 204, () => staff.office.delete("/roads/{name}"))
  for edit deal in @deals {
    deal.booked_routes.retain((_, route) => route.all(it => @now.roads.has(it)))
  }
}

const road_names = "ridge main spur creek gorge link cutoff bypass".words().map(it => Text(it))
const junctions: List<Text> = ["highway", "camp", "mill", "fork", "ford"]

// Records a road under a name that's new, or that a retired road had.
fn Model.add_road(edit self, edit rng: Rng, staff: Crew) {
  unused = road_names.filter(it => not @now.roads.has(it))
  if unused.is_empty() { return }
  (name, from) = (pick(edit rng, unused), pick(edit rng, junctions))
  added = Road {
    from,
    to: pick(edit rng, junctions.filter(it => it != from)),
    meters: 1000 * (1 + rng.below(5)),
    max_kg: pick(edit rng, [none, none, some(30_000)]),
    single_operator: rng.below(2) == 0,
  }

  is_closed = @now.bans.any(it => it.place == name and it.last >= max(it.first, @today()))
  expect staff.office.put("/roads/{name}", json.encode(added)).status()
    == if is_closed { 409 } else { 200 }
  if not is_closed { @now.roads[name] = added }
}

// A closure's `stops`, and what that means in a Ban. The last isn't for roads.
const scopes: [(Stops, Bool, Int?)] = [
  (:everything, true, 0),
  (:hauling, false, 0),
  (:trucks_over(30_000), false, 30_000),
  (:cutting, true, none),
]

// The closure begins on one of the next `spread` days, counting today. Every third is for repairs.
fn Model.close(edit self, edit rng: Rng, staff: Crew, place: Str, spread: Size = 6) {
  at: Place = match place {
    "south" => :tract(place)
    "clay" => :soil(place)
    else => :road(place)
  }

  if at is :road(_) and not @now.roads.has(place) { return }
  (stops, stops_cutting, over) =
    pick(edit rng, scopes.first_items(if at is :road(_) { 3 } else { 4 }))
  first = @today() + rng.below(spread)
  is_seasonal = rng.below(4) == 0
  last = first + rng.below(if is_seasonal { 8 } else { 3 })
  is_wet = @now.bans.size % 3 != 2
  var days = scenes.span(first, last)
  var season: Season? = none
  if is_seasonal {
    // A season that ends before it begins runs round the rest of the year.
    (from, through) = (first + rng.below(6), first + rng.below(6))
    days.retain(day => if from <= through {
      from <= day <= through
    } else {
      not through < day < from
    })

    season = Season { from: month_day(from), through: month_day(through) }
  }

  reason = if is_wet { "wet" } else { "repairs" }
  id = scenes.close(staff.office, at, first, last, reason, stops, season)
  dries = is_wet and not is_seasonal
  @now.bans.push(Ban { id, place, first, last, days, stops_cutting, over, dries })
}

fn World.end_ban(edit self, id: Str, from: Int) {
  for edit ban in @bans {
    if ban.id != id { continue }
    ban.last = from - 1
    ban.days.retain(day => day < from)
  }
}

fn Model.lift(edit self, edit rng: Rng, staff: Crew) {
  from = @today() + rng.below(2)
  liftable = @now.bans.filter(it => it.last >= from)
  if liftable.is_empty() { return }
  lifted = pick(edit rng, liftable)
  scenes.lift(staff.office, lifted.id, from)
  @now.end_ban(lifted.id, from)

  // Each sale is credited as if the closure had always ended there.
  if lifted.dries {
    for edit deal in @deals { deal.at_sale.end_ban(lifted.id, from) }
  }
}

data Skipped is Json { day: Date, reason: Text }

fn Model.book(edit self, edit rng: Rng, at: Int) {
  truck = pick(edit rng, [none, some(30_000), some(30_000), some(40_000)])
  first = @today() + rng.below(5)
  @book_days(at, truck, first, first + rng.below(7))
}

fn Model.book_days(edit self, at: Int, truck: Int?, first: Int, last: Int) {
  sale = @deals[at].sale()
  reply = if truck is some(kg) { sale.haul(kg, first, last) } else { sale.cut(first, last) }
  booked = if reply.status() == 201 {
    json.decode<List<Booking>>(reply.json_at("booked"))
  } else {
    []
  }

  var skipped = List<Skipped>()
  for day in first..=last {
    same = @deals[at].bookings.find_where(
      it => it.number() == day and (it.truck_kg is none) == (truck is none)
    )
    obstacle = @obstacle(@deals[at], day, truck)
    is_booked =
      obstacle != "outside_contract" and same is some(i) and @deals[at].bookings[i].is_on()
    if (if is_booked { "already_booked" } else { obstacle }) is some(reason) {
      skipped.push(Skipped { day: date(day), reason })
      continue
    }

    added = booked.first_where(it => it.number() == day) else panic("a workable day wasn't booked")
    lengths = @free_ways(@deals[at], day, truck).map(route => @now.meters(route))
    expect added.truck_kg == truck and @now.meters(added.route) == lengths.min()
    if truck is not none { @deals[at].booked_routes[day] = added.route }
    if same is some(i) { @deals[at].bookings[i] = added } else { @deals[at].bookings.push(added) }
  }

  expect reply.json_at("skipped") == json.encode(skipped)
  @deals[at].bookings.sort_by(it => (it.day, it.truck_kg is not none))
}

// The office cancels on even days, and the buyer on odd ones.
fn Model.cancel(edit self, edit rng: Rng, staff: Crew, at: Int, work: Str) {
  day = @today() + 1 + rng.below(if work == "cutting" { 9 } else { 5 })
  edit deal = @deals[at]
  client = if day % 2 == 0 { staff.office } else { deal.client }
  sale = Sale { client, path: deal.path }
  expect sale.cancel(work, day, day + 1).status() == 204
  deal.bookings.retain(
    it => (it.truck_kg is none) != (work == "cutting") or not day <= it.number() <= day + 1
  )
}

fn Model.close_out(edit self, staff: Crew, at: Int) {
  today = @today()
  edit deal = @deals[at]
  if deal.closed_on is not none { return }
  expect staff.office.post("{deal.path}/close", "").status() == 200
  deal.closed_on = today
  deal.bookings.retain(it => it.number() <= today)
}

// Only the buyer changes, so the forest as it was known at the sale stays as it is.
fn Model.assign(edit self, staff: Crew, at: Int, buyer: TestClient) {
  today = @today()
  edit deal = @deals[at]
  sale = deal.sale()
  if deal.closed_on is not none {
    expect sale.ask_to_assign(staff.office, buyer.name).status() == 409
    return
  }

  _ = sale.assign(staff.office, buyer)
  expect sale.client.get(sale.path).status()
    == if sale.client.name == buyer.name { 200 } else { 404 }
  deal.former_buyers.push((sale.client.name, today))
  deal.client = buyer
}

type Step =
  | book
  | book_to_deadline
  | close
  | close_near_tract
  | close_today
  | lift
  | cancel
  | cancel_cutting
  | survey
  | retire
  | add_road
  | sell
  | assign
  | close_out
  | next_day
  | restart

// Takes 50 steps, each drawn by its weight.
fn Model.run(edit self, edit rng: Rng, staff: Crew, buyers: [TestClient], weights: [(Step, Size)]) {
  steps = weights.flat_map(((step, weight)) => List.filled(weight, step))
  @watch_roads()  // A history may begin with hauls that already have today's roads.
  for _ in 0..50 {
    at = rng.below(@deals.size)
    step = pick(edit rng, steps)
    match step {
      :book => @book(edit rng, at)
      :book_to_deadline => {
        deadline = @tally(@deals[at]).deadline
        @book_days(at, pick(edit rng, [none, some(30_000)]), @today(), max(deadline, @today()))
      }
      :close =>
        @close(edit rng, staff, pick(edit rng, @now.roads.keys() + ["main", "south", "clay"]))
      :close_near_tract =>
        @close(edit rng, staff, pick(edit rng, ["main", "main", "spur", "spur", "south", "clay"]))
      :close_today =>
        @close(edit rng, staff, pick(edit rng, @now.roads.keys() + ["south", "clay"]), spread: 1)
      :lift => @lift(edit rng, staff)
      :cancel => @cancel(edit rng, staff, at, "hauling")
      :cancel_cutting => @cancel(edit rng, staff, at, "cutting")
      :survey => @survey(edit rng, staff)
      :retire => @retire(edit rng, staff)
      :add_road => @add_road(edit rng, staff)
      :sell => @sell(edit rng, staff, pick(edit rng, buyers))
      :assign => @assign(staff, at, pick(edit rng, buyers))
      :close_out => @close_out(staff, at)
      :next_day => {
        scenarios.move_clock(24h)
        @past.push(@now)
      }
      :restart => {
        scenarios.kill()
        scenarios.start([])
      }
    }

    @check(step)
  }
}

fn read_forest(staff: Crew) -> Model {
  var roads = Map<Text, Road>()
  for name in ["ridge", "main", "spur", "creek", "gorge", "link"] {
    roads[name] = json.decode<Road>(staff.office.get("/roads/{name}").body)
  }

  Model { past: [], now: World { roads, bans: [] }, deals: [] }
}

fn run_history(seed: Int) {
  var rng = random.new(seed)
  scenes.with_forest(staff => {
    var model = read_forest(staff)
    buyers = [scenes.sign_up("ann"), scenes.sign_up("bo")]
    for buyer in buyers { model.sell(edit rng, staff, buyer) }
    model.run(edit rng, staff, buyers, [
      (:book, 14),
      (:close, 10),
      (:lift, 6),
      (:cancel, 2),
      (:survey, 2),
      (:retire, 2),
      (:add_road, 2),
      (:sell, 2),
      (:close_out, 1),
      (:next_day, 3),
    ])
  })
}

// Each tract has a short road of its own, and one long detour serves them all. The contracts are
// short and fully booked, so buyers keep freeing roads for each other, and moving their deadlines.
fn run_crowded_history(seed: Int, weights: [(Step, Size)], known_closures: Size = 0) {
  var rng = random.new(seed)
  scenes.with_roads([], staff => {
    var model = Model { past: [], now: World { roads: Map(), bans: [] }, deals: [] }
    for (name, from, to, meters) in [
      ("main", "camp", "highway", 1000),
      ("spur", "mill", "highway", 1000),
      ("creek", "camp", "ford", 1000),
      ("link", "mill", "ford", 1000),
      ("gorge", "ford", "highway", 1000),
    ] {
      model.now.roads[name] = Road { from, to, meters, max_kg: none, single_operator: true }
      expect staff.office.put("/roads/{name}", json.encode(model.now.roads[name])).status() == 200
    }

    buyers = [scenes.sign_up("ann"), scenes.sign_up("bo")]
    for plot in plots {
      scenes.record_tract(staff, plot.name, plot.soil, plot.landing)
    }

    for _ in 0..known_closures {
      model.close(
        edit rng,
        staff,
        pick(edit rng, ["south", "clay", "main", "spur", "gorge"]),
        spread: 10,
      )
    }

    for at, plot in plots {
      model.sell_plot(staff, buyers[at], plot, 30_000, 0, 3)
      model.book_days(at, 30_000, 0, 3)
    }

    model.run(edit rng, staff, buyers, weights)
  })
}

const changes_ahead: [(Step, Size)] = [
  (:book_to_deadline, 5),
  (:close_near_tract, 9),
  (:lift, 3),
  (:cancel, 2),
  (:close, 1),
]

const changes_today: [(Step, Size)] = [
  (:book_to_deadline, 7),
  (:close_today, 8),
  (:lift, 8),
  (:survey, 3),
  (:retire, 1),
  (:add_road, 1),
  (:sell, 2),
  (:close_out, 1),
  (:next_day, 2),
  (:restart, 1),
]

// These histories begin with closures that are known at the sales.
const changes_in_spring: [(Step, Size)] = [
  (:book_to_deadline, 6),
  (:book, 3),
  (:close_near_tract, 7),
  (:lift, 4),
  (:cancel, 2),
  (:cancel_cutting, 4),
  (:survey, 1),
  (:sell, 1),
  (:next_day, 2),
]

const changes_of_buyer: [(Step, Size)] = [
  (:assign, 12),
  (:book_to_deadline, 9),
  (:close_near_tract, 7),
  (:close_today, 3),
  (:lift, 4),
  (:cancel, 2),
  (:survey, 2),
  (:sell, 2),
  (:close_out, 1),
  (:next_day, 3),
  (:restart, 1),
]

test "the server agrees with a plain model" {
  set_time_limit(5m)
  run_history(each(0..60))
}

test "the server agrees with a plain model when buyers compete for one detour" {
  set_time_limit(5m)
  run_crowded_history(each(0..120), changes_ahead)
}

test "the server agrees with a plain model when today's hauls keep being moved" {
  set_time_limit(5m)
  run_crowded_history(each(0..80), changes_today)
}

test "the server agrees with a plain model when extensions run into known closures" {
  set_time_limit(5m)
  run_crowded_history(each(0..80), changes_in_spring, known_closures: 10)
}

test "the server agrees with a plain model when contracts keep being assigned" {
  set_time_limit(5m)
  run_crowded_history(each(0..80), changes_of_buyer, known_closures: 2)
}

type History = ordinary | crowded | crowded_today | crowded_spring | crowded_assigned

// With `stet test --for`, this tries new histories each time.
test "the server agrees with a plain model on any seed" (seed: Int, kind: History) {
  set_time_limit(5m)
  match kind {
    :ordinary => run_history(seed)
    :crowded => run_crowded_history(seed, changes_ahead)
    :crowded_today => run_crowded_history(seed, changes_today)
    :crowded_spring => run_crowded_history(seed, changes_in_spring, known_closures: 10)
    :crowded_assigned => run_crowded_history(seed, changes_of_buyer, known_closures: 2)
  }
}
