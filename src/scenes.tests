// Helpers for tests that run the real server on a simulated network, disk and clock. Each scene
// begins on Monday 2027-03-01, just after 09:00 UTC. That's day 0, and the helpers count from it.
import json { Json }
import time { Date }
import server/scenarios { Reply, TestClient, anonymous, as_user }
import ./main

const day_zero = Date { year: 2027, month: 3, day: 1 }

pub fn date(day: Int) -> Date { day_zero.plus_days(day) else panic("it's near") }
pub fn day_of(on: Date) -> Int { time.days_between(day_zero, on) }

pub fn span(first: Int, last: Int) -> List<Int> { List.filled_by(last - first + 1, i => first + i) }

pub fn is_refused(reply: Reply, status: Int, code: Str) -> Bool {
  reply.status() == status and reply.text_at("error") == code
}

pub fn with_server(scene: fn()) {
  scenarios.run(main.main, settings: ["ADMIN_NAME=ada", "ADMIN_PASSWORD=ada password"], scene)
}

fn enter(path: Str, name: Str) -> TestClient {
  as_user(name).with_login(anonymous().post(path, "name={name}&password={name}+password", :form))
}

pub fn sign_up(name: Str) -> TestClient { enter("/join", name) }
pub fn log_in(name: Str) -> TestClient { enter("/login", name) }

pub fn appoint(name: Str, role: Str) -> TestClient {
  member = sign_up(name)
  expect log_in("ada").put("/members/{name}/role", "\{\"role\":\"{role}\"}").status() == 204
  member
}

pub data Crew { office: TestClient, forester: TestClient }

pub data Road {
  name: Text,
  from: Text = "camp",
  to: Text = "highway",
  meters: Int,
  max_kg: Int? = none,
  single_operator: Bool = false,
}

pub fn record_road(staff: Crew, road: Road) {
  ends = json.object().put("from", road.from).put("to", road.to)
  var body = ends.put("meters", road.meters).put("single_operator", road.single_operator)
  if road.max_kg is some(limit) { body = body.put("max_kg", limit) }
  expect staff.office.put("/roads/{road.name}", body.finish()).status() == 200
}

pub fn record_tract(staff: Crew, name: Str, soil: Str, landing: Str) {
  body = json.object().put("soil", soil).put("landing", landing)
  expect staff.office.put("/tracts/{name}", body.finish()).status() == 200
}

// Runs a scene with these roads, and no tracts.
pub fn with_roads(roads: [Road], scene: fn(Crew)) {
  with_server(() => {
    staff = Crew { office: appoint("olga", "office"), forester: appoint("fred", "forester") }
    for road in roads { record_road(staff, road) }
    scene(staff)
  })
}

// Runs a scene in this forest, where the tract north lands at camp, and south at mill.
//
//     camp ------ ridge ------ fork ------ main ------- highway
//       |                        |                         |
//       |                      spur                        |
//       |                        |                         |
//     creek (30 t)             mill              gorge (single operator)
//       |                        |                         |
//       |                   link (30 t)                    |
//       |                        |                         |
//       +--------------------- ford -----------------------+
pub fn with_forest(scene: fn(Crew)) {
  roads = [
    Road { name: "ridge", from: "camp", to: "fork", meters: 1000 },
    Road { name: "main", from: "fork", to: "highway", meters: 2000 },
    Road { name: "spur", from: "fork", to: "mill", meters: 1000 },
    Road { name: "creek", from: "camp", to: "ford", meters: 4000, max_kg: 30_000 },
    Road { name: "gorge", from: "ford", to: "highway", meters: 4000, single_operator: true },
    Road { name: "link", from: "ford", to: "mill", meters: 3000, max_kg: 30_000 },
  ]
  with_roads(roads, staff => {
    record_tract(staff, "north", "clay", "camp")
    record_tract(staff, "south", "gravel", "mill")
    scene(staff)
  })
}

// Roads for `with_camp`, which run straight from camp to the highway.
pub const ridge = Road { name: "ridge", meters: 3000 }
pub const creek = Road { name: "creek", meters: 8000, single_operator: true }

// Runs a scene with these roads, in which north and south are both clay, and land at camp.
pub fn with_camp(roads: [Road], scene: fn(Crew)) {
  with_roads(roads, staff => {
    for name in ["north", "south"] { record_tract(staff, name, "clay", "camp") }
    scene(staff)
  })
}

// A closure's parts, as README.md gives them.
pub type Place = road(Text) | tract(Text) | soil(Text)
pub type Stops = everything | cutting | hauling | trucks_over(Int)
pub data Season { from: Text, through: Text }

data NewClosure is Json {
  place: Place,
  reason: Text,
  stops: Stops?,
  first: Date,
  last: Date,
  season: Season?,
}

pub fn ask_to_close(
  by: TestClient,
  place: Place,
  first: Int,
  last: Int,
  reason: Str = "wet",
  stops: Stops? = none,
  season: Season? = none,
) -> Reply {
  closure = NewClosure { place, reason, stops, first: date(first), last: date(last), season }
  by.post("/closures", json.encode(closure))
}

// Returns the closure's id.
pub fn close(
  by: TestClient,
  place: Place,
  first: Int,
  last: Int,
  reason: Str = "wet",
  stops: Stops? = none,
  season: Season? = none,
) -> Text {
  posted = ask_to_close(by, place, first, last, reason, stops, season)
  expect posted.status() == 201
  posted.text_at("id")
}

pub fn lift(by: TestClient, id: Str, from: Int) {
  expect by.post("/closures/{id}/lift", json.object().put("from", date(from)).finish()).status()
    == 200
}

// A buyer, and the path of their contract.
pub data Sale { client: TestClient, path: Text }

pub fn ask_to_sell(
  staff: Crew,
  buyer: TestClient,
  tract: Str,
  truck_kg: Int,
  first: Int,
  last: Int,
  extension_in: Str? = none,
) -> Reply {
  var body = json.object().put("buyer", buyer.name).put("tract", tract).put("truck_kg", truck_kg)
  if extension_in is some(rule) { body = body.put("extension_in", rule) }
  staff.office.post("/contracts", body.put("first", date(first)).put("last", date(last)).finish())
}

pub fn sell(
  staff: Crew,
  buyer: TestClient,
  tract: Str,
  truck_kg: Int = 30_000,
  first: Int = 0,
  last: Int = 30,
  extension_in: Str? = none,
) -> Sale {
  sold = ask_to_sell(staff, buyer, tract, truck_kg, first, last, extension_in)
  expect sold.status() == 201
  Sale { client: buyer, path: "/contracts/{sold.text_at("id")}" }
}

pub fn Sale.ask_to_assign(self, by: TestClient, buyer: Str) -> Reply {
  by.post("{@path}/assign", json.object().put("buyer", buyer).finish())
}

// Returns the contract as its new buyer has it.
pub fn Sale.assign(self, by: TestClient, buyer: TestClient) -> Sale {
  assigned = @ask_to_assign(by, buyer.name)
  expect assigned.status() == 200 and assigned.text_at("buyer") == buyer.name
  expect assigned.body == buyer.get(@path).body
  Sale { client: buyer, path: @path }
}

pub fn Sale.cut(self, first: Int, last: Int) -> Reply {
  body = json.object().put("work", "cutting").put("first", date(first)).put("last", date(last))
  @client.post("{@path}/bookings", body.finish())
}

pub fn Sale.haul(self, truck_kg: Int, first: Int, last: Int) -> Reply {
  body = json.object().put("work", "hauling").put("first", date(first)).put("last", date(last))
  @client.post("{@path}/bookings", body.put("truck_kg", truck_kg).finish())
}

data ListedDay is Json { day: Date, status: Text?, route: List<Text> = [], reason: Text? }

// Describes each day, as in "1 rerouted creek gorge" or "2 suspended no_route".
fn describe(days: Str) -> List<Text> {
  json.decode<List<ListedDay>>(days).map(it => {
    words = [it.status, it.reason].filter_map(word => word) + it.route
    "{day_of(it.day)} {words.join(" ")}"
  })
}

pub fn Sale.days(self) -> List<Text> { describe(@client.get("{@path}/bookings").json_at("items")) }

pub fn skipped(booking: Reply) -> List<Text> { describe(booking.json_at("skipped")) }

// Describes a run of days that are alike, as `Sale.days` and `skipped` do.
pub fn run(first: Int, last: Int, words: Str) -> List<Text> {
  span(first, last).map(day => "{day} {words}")
}

pub fn Sale.cancel(self, work: Str, first: Int, last: Int) -> Reply {
  @client.delete("{@path}/bookings?work={work}&first={date(first)}&last={date(last)}")
}

// The days that a contract has lost, how many it passes over, and its deadline.
pub data Term { lost: List<Int> = [], passed_over: Int = 0, deadline: Int }

pub fn Sale.term(self) -> Term {
  shown = @client.get(@path)
  lost = json.decode<List<Date>>(shown.json_at("lost_days")).map(on => day_of(on))
  expect shown.int_at("extension_days") == lost.size
  Term {
    lost,
    passed_over: shown.int_at("passed_over_days"),
    deadline: day_of(json.decode<Date>(shown.json_at("deadline"))),
  }
}

data Named is Json { id: Text }

data ListedEntry is Json {
  first: Date,
  last: Date,
  days: Int,
  kind: Text,
  stopped: List<Text>,
  road_taken: Bool,
  closures: List<Named>,
}

// Describes each entry, as in "5-9 lost hauling", with the ids of its closures.
pub fn entries(page: Reply) -> List<(Text, List<Text>)> {
  json.decode<List<ListedEntry>>(page.json_at("items")).map(it => {
    (first, last) = (day_of(it.first), day_of(it.last))
    expect it.days == last - first + 1
    words = [it.kind] + it.stopped + if it.road_taken { ["road_taken"] } else { [] }
    ("{first}-{last} {words.join(" ")}", it.closures.map(named => named.id))
  })
}

pub fn Sale.statement(self) -> List<(Text, List<Text>)> {
  entries(@client.get("{@path}/statement"))
}
