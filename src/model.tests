// Makes random entries and corrections, and after each compares the reports with a plain model that
// works everything out from the whole log. The model calls nothing of the program's.
import json { Json }
import keys { KeyChecks }
import random { Rng }
import server/scenarios { Reply, TestClient }
import ./scenes { admin, at_hour, created_id, lagos, leg_body, marked, shipment_body, with_fleet }

with scenarios
with Keys, KeyChecks = scenes.server_keys()

// A leg is driven from `hour` to `end_hour`.
data Leg { id: Int, truck: Int, hour: Int, end_hour: Int, from: Int, to: Int, km: Int }

data Shipment {
  id: Int,
  customer: Int,
  first: Int,
  last: Int,
  kg: Int,
  price: Int,
  is_return: Bool?,
  detour: Int,
}

data Expense { id: Int, leg: Int, kobo: Int, gate: Int? }

// Legs are kept in order of truck and time, and the others in order of id.
data Log { legs: List<Leg> = [], shipments: List<Shipment> = [], expenses: List<Expense> = [] }

// ## The model

fn Log.place(self, leg_id: Int) -> Int {
  @legs.find_where(leg => leg.id == leg_id) else panic("logged")
}

fn Log.route(self, shipment: Shipment) -> List<Leg> {
  copy @legs[@place(shipment.first)..@place(shipment.last) + 1]
}

fn Log.is_yard_move(self, leg: Leg) -> Bool {
  (leg.from, leg.to) == (lagos, lagos) and not @shipments.any(each => @route(each).has(leg))
}

fn Log.trips(self) -> List<List<Leg>> {
  var trips = List<List<Leg>>()
  for at, leg in @legs {
    is_loaded = @shipments.any(each => @place(each.first) < at <= @place(each.last))
    is_new = at == 0
      or @legs[at - 1].truck != leg.truck
      or (not is_loaded
        and not @is_yard_move(@legs[at - 1])
        and (leg.from == lagos or @legs[at - 1].to == lagos))
    if is_new { trips.push([]) }
    trips[trips.size - 1].push(leg)
  }

  trips
}

fn Log.is_finished(self, trip: [Leg]) -> Bool {
  trip.map(leg => leg.from) + [lagos] == [lagos] + trip.map(leg => leg.to)
    and not trip.all(leg => @is_yard_move(leg))
}

fn Log.carried(self, trip: [Leg]) -> List<Shipment> {
  @shipments.filter(each => trip.any(leg => leg.id == each.first))
}

fn Log.spent(self, trip: [Leg]) -> List<Expense> {
  @expenses.filter(each => trip.any(leg => leg.id == each.leg))
}

fn Log.empty_km(self, trip: [Leg]) -> Int {
  trip.filter(leg => not @shipments.any(each => @route(each).has(leg))).sum(leg => leg.km)
}

// A row of the list of trips.
data Listed is Json {
  id: Int,
  truck_id: Int,
  started_at: Moment,
  ended_at: Moment,
  is_finished: Bool,
  km: Int,
  empty_km: Int,
  cost_kobo: Int,
}

fn Log.listed(self, trip: [Leg]) -> Listed {
  Listed {
    id: trip.map(leg => leg.id).min() else panic("a trip has a leg"),
    truck_id: trip[0].truck,
    started_at: at_hour(trip[0].hour),
    ended_at: at_hour(trip[trip.size - 1].end_hour),
    is_finished: @is_finished(trip),
    km: trip.sum(leg => leg.km),
    empty_km: @empty_km(trip),
    cost_kobo: @spent(trip).sum(each => each.kobo),
  }
}

data Charge is Json {
  shipment_id: Int? = none,
  customer_id: Int? = none,
  road_kobo: Int = 0,
  empty_kobo: Int = 0,
  gate_kobo: Int = 0,
}

fn Log.charges(self, trip: [Leg]) -> List<Charge> {
  if not @is_finished(trip) { return [] }

  carried = @carried(trip)
  hauls = carried.map(each => each.kg * @route(each).sum(leg => leg.km))
  road = @spent(trip).filter(each => each.gate is none).sum(each => each.kobo)
  var charges = List<Charge>()
  if carried.is_empty() {
    charges.push(Charge { road_kobo: road, empty_kobo: road })
  } else {
    km = trip.sum(leg => leg.km)
    for i, road_kobo in shares(road, hauls) {
      empty_kobo = (2 * road_kobo * @empty_km(trip) + km) / (2 * km)
      (shipment_id, customer_id) = (carried[i].id, carried[i].customer)
      charges.push(Charge { shipment_id, customer_id, road_kobo, empty_kobo })
    }
  }

  for wait in @spent(trip) {
    customer_id = wait.gate else continue
    theirs = carried.filter(each => each.customer == customer_id)
    aboard = theirs.filter(each => @route(each).any(leg => leg.id == wait.leg))
    payers = if aboard.is_empty() { theirs } else { aboard }
    if payers.is_empty() {
      charges.push(Charge { customer_id, gate_kobo: wait.kobo })
    } else {
      weights = List.filled_by(carried.size, i => if payers.has(carried[i]) { hauls[i] } else { 0 })
      for i, share in shares(wait.kobo, weights) { charges[i].gate_kobo += share }
    }
  }

  charges
}

// Gives each its whole kobo, and then one more to whoever is owed the most, until none is left.
fn shares(kobo: Int, weights: [Int]) -> List<Int> {
  whole = weights.sum()
  var given = weights.map(weight => kobo * weight / whole)
  var owed = weights.map(weight => kobo * weight % whole)
  for _ in 0..owed.sum() / whole {
    most = owed.find(owed.max() else 0) else panic("it's one of them")
    given[most] += 1
    owed[most] = 0
  }

  given
}

data Load is Json { shipment_id: Int, is_return: Bool, own_cost_kobo: Int, gain_kobo: Int }

fn Log.return_loads(self, trip: [Leg]) -> List<Shipment> {
  found = @carried(trip).filter(each => {
    route = @route(each)
    is_homeward = route[0].from != lagos and route[route.size - 1].to == lagos
    each.is_return == some(true) or (each.is_return is none and is_homeward)
  })

  if found == @carried(trip) { [] } else { found }
}

fn Log.gate_kobo(self, trip: [Leg], shipment: Shipment) -> Int {
  @charges(trip).filter(each => each.shipment_id == shipment.id).sum(each => each.gate_kobo)
}

fn Log.loads(self, trip: [Leg]) -> List<Load> {
  if not @is_finished(trip) or @carried(trip).is_empty() { return [] }

  returns = @return_loads(trip)
  road = @spent(trip).filter(each => each.gate is none).sum(each => each.kobo)
  km = max(trip.sum(leg => leg.km), returns.sum(each => each.detour))
  var loads = List<Load>(), left = road
  for shipment in returns {
    paid = road * shipment.detour / km
    left -= paid
    own_cost_kobo = paid + @gate_kobo(trip, shipment)
    gain_kobo = shipment.price - own_cost_kobo
    loads.push(Load { shipment_id: shipment.id, is_return: true, own_cost_kobo, gain_kobo })
  }

  mains = @carried(trip).filter(each => not returns.has(each))
  hauls = mains.map(each => each.kg * @route(each).sum(leg => leg.km))
  gained = loads.sum(each => each.gain_kobo)
  for i, shipment in mains {
    own_cost_kobo = shares(left, hauls)[i] + @gate_kobo(trip, shipment)
    gain_kobo = gained.sign() * shares(gained.abs(), hauls)[i]
    loads.push(Load { shipment_id: shipment.id, is_return: false, own_cost_kobo, gain_kobo })
  }

  loads.sorted_by(each => each.shipment_id)
}

data Gap is Json {
  truck_id: Int,
  from_city_id: Int,
  to_city_id: Int,
  earliest_departure: Moment?,
  latest_arrival: Moment,
  previous_leg_id: Int?,
  next_leg_id: Int,
}

fn Log.gaps(self) -> List<Gap> {
  var gaps = List<Gap>()
  for at, leg in @legs {
    previous = @legs[..at].last_where(other => other.truck == leg.truck)
    left_in = previous?.to else lagos
    if leg.from == left_in { continue }

    gaps.push(Gap {
      truck_id: leg.truck,
      from_city_id: left_in,
      to_city_id: leg.from,
      earliest_departure: previous.map(each => at_hour(each.end_hour)),
      latest_arrival: at_hour(leg.hour),
      previous_leg_id: previous?.id,
      next_leg_id: leg.id,
    })
  }

  gaps.sorted_by(gap => (gap.latest_arrival, gap.next_leg_id)).reversed()
}

// ## The model's reports

// A row of any ranking, or the totals. Each leaves out the fields that are the others'.
data Row is Json {
  rank: Int = 0,
  from_city_id: Int = 0,
  from_city: Text = "",
  to_city_id: Int = 0,
  to_city: Text = "",
  customer_id: Int = 0,
  name: Text = "",
  trips: Int = 0,
  shipments: Int = 0,
  weight_kg: Int = 0,
  revenue_kobo: Int = 0,
  cost_kobo: Int = 0,
  empty_kobo: Int = 0,
  gate_kobo: Int = 0,
  profit_kobo: Int = 0,
  break_even_kobo_per_shipment: Int = 0,
  break_even_kobo_per_tonne: Int = 0,
  overhead_kobo: Int = 0,
  unshipped_gate_kobo: Int = 0,
  own_cost_kobo: Int = 0,
  gain_kobo: Int = 0,
  floor_kobo_per_shipment: Int = 0,
  with_return: Int = 0,
}

const city_names: List<Text> = ["Lagos", "Kano", "Abuja"]
const customer_names: List<Text> = ["Cement Co", "Flour Co"]

fn Log.shipment(self, charge: Charge) -> Shipment? {
  id = try charge.shipment_id
  @shipments.first_where(each => each.id == id) else panic("attached")
}

fn Log.add_to(self, edit row: Row, charge: Charge) {
  if @shipment(charge) is some(shipment) {
    row.shipments += 1
    row.weight_kg += shipment.kg
    row.revenue_kobo += shipment.price
  }

  row.cost_kobo += charge.road_kobo + charge.gate_kobo
  row.empty_kobo += charge.empty_kobo
  row.gate_kobo += charge.gate_kobo
  row.profit_kobo = row.revenue_kobo - row.cost_kobo
}

fn Log.ranking(self, charges: [Charge], row_of: fn(Charge) -> Row?) -> List<Row> {
  var rows = Map<Row, Row>()
  for charge in charges {
    key = row_of(charge) else continue
    @add_to(edit rows.get_or_insert(key, key), charge)
  }

  ranked(rows.values(), row => row.profit_kobo)
}

fn ranked(rows: [Row], score: fn(Row) -> Int) -> List<Row> {
  rows
    .map(row => Row { ..row, rank: 1 + rows.count(other => score(other) > score(row)) })
    .sorted_by(row => (row.rank, row.from_city_id, row.to_city_id, row.customer_id))
}

fn Log.lane(self, shipment: Shipment) -> Row {
  route = @route(shipment)
  (from, to) = (route[0].from, route[route.size - 1].to)
  Row {
    from_city_id: from,
    from_city: city_names[from - 1],
    to_city_id: to,
    to_city: city_names[to - 1],
  }
}

fn Log.lanes(self, charges: [Charge]) -> List<Row> {
  rows = @ranking(charges, charge => @shipment(charge).map(each => @lane(each)))
  rows.map(row => Row {
    ..row,
    break_even_kobo_per_shipment: row.cost_kobo.ceil_div(row.shipments),
    break_even_kobo_per_tonne: (1000 * row.cost_kobo).ceil_div(row.weight_kg),
  })
}

fn Log.own_lanes(self, trips: [List<Leg>], is_return: Bool) -> List<Row> {
  var rows = Map<Row, Row>()
  for trip in trips {
    loads = @loads(trip)
    for i, shipment in @carried(trip) {
      if loads[i].is_return != is_return { continue }

      edit row = rows.get_or_insert(@lane(shipment), @lane(shipment))
      row.shipments += 1
      row.revenue_kobo += shipment.price
      row.own_cost_kobo += loads[i].own_cost_kobo
      row.gain_kobo += loads[i].gain_kobo
      row.floor_kobo_per_shipment = row.own_cost_kobo.ceil_div(row.shipments)
      if not is_return and loads.any(each => each.is_return) { row.with_return += 1 }
    }
  }

  rows.values()
}

fn Log.returns(self, trips: [List<Leg>]) -> List<Row> {
  ranked(@own_lanes(trips, is_return: true), row => row.gain_kobo)
}

fn Log.round_trips(self, trips: [List<Leg>]) -> List<Row> {
  rows = @own_lanes(trips, is_return: false).map(row => Row {
    ..row,
    profit_kobo: row.revenue_kobo - row.own_cost_kobo + row.gain_kobo,
    break_even_kobo_per_shipment: max(
      (row.own_cost_kobo - row.gain_kobo).ceil_div(row.shipments),
      0,
    ),
  })

  ranked(rows, row => row.profit_kobo)
}

fn Log.customers(self, charges: [Charge]) -> List<Row> {
  @ranking(charges, charge => charge.customer_id.map(id => Row {
    customer_id: id,
    name: customer_names[id - 1],
  }))
}

fn Log.totals(self, trips: Int, charges: [Charge]) -> Row {
  var row = Row { trips }
  for charge in charges {
    @add_to(edit row, charge)
    if charge.customer_id is none {
      row.overhead_kobo += charge.road_kobo
    } else if charge.shipment_id is none {
      row.unshipped_gate_kobo += charge.gate_kobo
    }
  }

  row
}

// ## Comparing
// Decoding is strict, so a figure that's added to a reply has to be added to the model too.

fn items<T: Json + Owned>(path: Str) -> List<T> {
  json.decode_strict<List<T>>(admin().get(path).json_at("items"))
}

// `from` and `to` are days of February 2027.
fn Log.compare_reports(self, from: Int? = none, to: Int? = none) {
  var query = "?"
  if from is some(day) { query += "&from=2027-02-{day.zero_pad(2)}" }
  if to is some(day) { query += "&to=2027-02-{day.zero_pad(2)}" }
  trips = @trips().filter(trip => {
    day_in_nigeria = 1 + (trip[trip.size - 1].end_hour + 1) / 24
    @is_finished(trip) and (from else 1) <= day_in_nigeria <= (to else 28)
  })

  charges = trips.flat_map(trip => @charges(trip))
  lanes = items<Row>("/reports/lanes{query}")
  expect lanes == @lanes(charges)
  expect items<Row>("/reports/customers{query}") == @customers(charges)
  expect json.decode_strict<Row>(admin().get("/reports/totals{query}").body)
    == @totals(trips.size, charges)

  returns = items<Row>("/reports/returns{query}")
  round_trips = items<Row>("/reports/round-trips{query}")
  expect returns == @returns(trips)
  expect round_trips == @round_trips(trips)

  // These don't rely on the model: the two views have to account for the same money.
  expect round_trips.sum(row => row.profit_kobo) == lanes.sum(row => row.profit_kobo)
  expect (returns + round_trips).sum(row => row.own_cost_kobo) == lanes.sum(row => row.cost_kobo)
}

fn ids_in(statement: Reply, list: Str) -> List<Int> {
  List.filled_by(statement.int_at("{list}.size"), i => statement.int_at("{list}.{i}.id"))
}

fn Log.compare_statement(self, trip: [Leg]) {
  statement = admin().get("/trips/{@listed(trip).id}")
  expect json.decode_strict<Listed>(statement.json_at("trip")) == @listed(trip)
  expect ids_in(statement, "legs") == trip.map(leg => leg.id)
  expect ids_in(statement, "expenses") == @spent(trip).map(each => each.id)
  expect ids_in(statement, "shipments") == @carried(trip).map(each => each.id)
  expect json.decode_strict<List<Charge>>(statement.json_at("charges")) == @charges(trip)
  expect json.decode_strict<List<Load>>(statement.json_at("loads")) == @loads(trip)
}

fn Log.compare_gaps(self, listed: [Listed]) {
  gaps = items<Gap>("/gaps")
  expect gaps == @gaps()

  // This doesn't rely on the model: only a gap keeps a trip unfinished once another has begun.
  for trip in listed.filter(each => not each.is_finished) {
    if listed.any(later => later.truck_id == trip.truck_id and later.started_at > trip.started_at) {
      expect gaps.any(gap => gap.truck_id == trip.truck_id)
    }
  }
}

// Compares every trip's row, the gaps, one trip's statement, and the reports for all time and for
// some days.
fn Log.compare(self, edit rng: Rng) {
  trips = @trips()
  listed = items<Listed>("/trips")
  expect listed.sorted_by(trip => trip.id)
    == trips.map(trip => @listed(trip)).sorted_by(trip => trip.id)
  @compare_gaps(listed)
  if rng.choice(trips) is some(trip) { @compare_statement(trip) }

  @compare_reports()
  day = 1 + rng.below(days)
  match rng.below(6) {
    0 => @compare_reports(from: day)
    1 => @compare_reports(to: day)
    2 => @compare_reports(from: day, to: day + rng.below(2))
    else => {}
  }
}

// ## Random entries

const days = 4

// Legs depart and arrive at four hours of each day, so many begin just as another ends. Three of
// those hours are around midnight in Nigeria, which is 23:00 UTC.
fn hour_of(tick: Int) -> Int { 24 * (tick / 4) + [0, 10, 22, 23][tick % 4] }

fn Leg.body(self) -> Text { leg_body(@from, @to, @hour, @km, @truck, @end_hour - @hour) }

fn Log.is_driving(self, leg: Leg, hour: Int, end_hour: Int) -> Bool {
  @legs.any(other => {
    other.id != leg.id
      and other.truck == leg.truck
      and other.hour < end_hour
      and hour < other.end_hour
  })
}

// Legs mostly join up with their neighbors, so that many trips finish.
fn Log.draw_leg(self, edit rng: Rng, id: Int, truck: Int, tick: Int) -> Leg {
  (hour, end_hour) = (hour_of(tick), hour_of(tick + 1 + rng.below(4) / 3))
  others = @legs.filter(leg => leg.truck == truck and leg.id != id)
  before = others.last_where(leg => leg.hour < hour)?.to else lagos
  after = others.first_where(leg => leg.hour > hour)?.from else lagos
  from = if rng.below(6) > 0 { before } else { 1 + rng.below(3) }
  to = if rng.below(2) > 0 { after } else { 1 + rng.below(3) }
  Leg { id, truck, hour, end_hour, from, to, km: amount(edit rng, 999) }
}

// It's often a round number, so that shares and profits tie.
fn amount(edit rng: Rng, most: Int) -> Int {
  if rng.below(2) == 0 { 100 } else { 1 + rng.below(most) }
}

fn Log.enter_leg(edit self, edit rng: Rng) { _ = @enter_leg_as(admin(), edit rng) }

// Returns the leg's id, unless it was refused.
fn Log.enter_leg_as(edit self, client: TestClient, edit rng: Rng) -> Int? {
  (truck, tick) = (1 + rng.below(4) / 3, rng.below(4 * days))
  leg = @draw_leg(edit rng, id: 0, truck: truck, tick: tick)
  reply = client.post("/legs", leg.body())
  if @is_driving(leg, leg.hour, leg.end_hour) {
    expect reply.text_at("code") == "overlap"
    return none
  }

  id = created_id(reply)
  @legs.push(Leg { ..leg, id })
  @legs.sort_by(each => (each.truck, each.hour))
  id
}

// The leg often moves in time, which is refused if it would meet or pass another.
fn Log.correct_leg(edit self, edit rng: Rng, at: Int) {
  was = @legs[at]
  var tick = 0
  while hour_of(tick) < was.hour { tick += 1 }
  if rng.below(3) > 0 { tick = max(tick - 2 + rng.below(5), 0) }
  leg = @draw_leg(edit rng, was.id, was.truck, tick)
  reply = admin().put("/legs/{was.id}", leg.body())
  if @is_driving(leg, min(was.hour, leg.hour), max(was.end_hour, leg.end_hour)) {
    expect reply.text_at("code") == "overlap"
    return
  }

  expect reply.status() == 200
  @legs[at] = leg
}

fn Log.enter_shipment(edit self, edit rng: Rng) {
  first = @legs[rng.below(@legs.size)]
  onward = @legs.filter(leg => leg.truck == first.truck and leg.hour >= first.hour)
  last = onward[rng.below(min(onward.size, 3))]
  (customer, kg, price) = (1 + rng.below(2), amount(edit rng, 30_000), amount(edit rng, 9000) - 1)
  is_return = [none, none, some(true), some(false)][rng.below(4)]
  detour = [0, amount(edit rng, 300), amount(edit rng, 10_000)][rng.below(3)]
  plain = shipment_body(customer, first.id, last.id, price, kg)
  body = marked(plain, json.encode(is_return), "{detour}")
  shipment = Shipment {
    id: 0,
    customer,
    first: first.id,
    last: last.id,
    kg,
    price,
    is_return,
    detour,
  }

  if not @shipments.is_empty() and rng.below(3) == 0 {
    edit was = @shipments[rng.below(@shipments.size)]
    expect admin().put("/shipments/{was.id}", body).status() == 200
    was = Shipment { ..shipment, id: was.id }
  } else {
    @shipments.push(Shipment { ..shipment, id: created_id(admin().post("/shipments", body)) })
  }
}

fn Log.enter_expense(edit self, edit rng: Rng) {
  (leg, n) = (@legs[rng.below(@legs.size)].id, 1 + rng.below(999))
  if rng.below(3) == 0 {
    @expenses.push(Expense { id: scenes.buy_fuel(admin(), leg, n), leg, kobo: n, gate: none })
  } else {
    gate = [none, some(1), some(2)][rng.below(3)]
    @expenses.push(Expense { id: scenes.queue(admin(), leg, n, gate), leg, kobo: 100 * n, gate })
  }
}

fn Log.delete_leg(edit self, at: Int) {
  id = @legs[at].id
  is_in_use = @expenses.any(each => each.leg == id)
    or @shipments.any(each => each.first == id or each.last == id)
  expect admin().delete("/legs/{id}").status() == if is_in_use { 409 } else { 204 }
  if not is_in_use { _ = @legs.remove(at) }
}

fn Log.take_step(edit self, edit rng: Rng) {
  if @legs.is_empty() { return @enter_leg(edit rng) }

  match rng.below(15) {
    0..=1 => @enter_shipment(edit rng)
    2..=4 => @enter_expense(edit rng)
    5 => @delete_leg(rng.below(@legs.size))
    6 if not @shipments.is_empty() => {
      expect admin()
          .delete("/shipments/{@shipments.remove(rng.below(@shipments.size)).id}")
          .status()
        == 204
    }
    7 if not @expenses.is_empty() => {
      expect admin().delete("/expenses/{@expenses.remove(rng.below(@expenses.size)).id}").status()
        == 204
    }
    8..=10 => @correct_leg(edit rng, rng.below(@legs.size))
    else => @enter_leg(edit rng)
  }
}

test "the reports agree with a plain model after every entry" (seed: u64) {
  set_time_limit(5m)
  with_fleet(() => {
    var rng = random.new(seed), log = Log {}

    // Some logs start long, so that a change is settled with trips on both sides of its window.
    for _ in 0..rng.below(25) { log.enter_leg(edit rng) }
    for _ in 0..60 {
      log.take_step(edit rng)
      log.compare(edit rng)
    }
  })
}

// Few of the trips above have a return load and several main loads to share its gain.
test "the reports agree with the model when trips are crowded with loads" (seed: u64) {
  set_time_limit(5m)
  with_fleet(() => {
    var rng = random.new(seed), log = Log {}
    for tick in 0..6 {
      drawn = log.draw_leg(edit rng, id: 0, truck: 1, tick: 2 * tick)
      leg = Leg { ..drawn, from: 1 + tick % 3, to: 1 + (tick + 1) % 3 }
      log.legs.push(Leg { ..leg, id: created_id(admin().post("/legs", leg.body())) })
    }

    for _ in 0..25 {
      if rng.below(3) == 0 { log.enter_expense(edit rng) } else { log.enter_shipment(edit rng) }
      log.compare(edit rng)
    }
  })
}

test "each driver sees just the model's gaps that touch nobody else's leg" (seed: u64) {
  set_time_limit(5m)
  with_fleet(() => {
    drivers = ["musa", "emeka"].map(name => scenes.add_account(name, "driver"))
    var rng = random.new(seed), log = Log {}, author_of = Map<Int, Int>()
    for _ in 0..25 {
      match rng.below(5) {
        0 if not log.legs.is_empty() => log.delete_leg(rng.below(log.legs.size))
        1 if not log.legs.is_empty() => log.correct_leg(edit rng, rng.below(log.legs.size))
        else => {
          author = rng.below(drivers.size)
          if log.enter_leg_as(drivers[author], edit rng) is some(id) { author_of[id] = author }
        }
      }

      for me, driver in drivers {
        others = log.legs.filter(leg => author_of.get(leg.id) != me).map(leg => leg.id)
        mine = log.gaps().filter(gap => {
          others.all(id => gap.previous_leg_id != id and gap.next_leg_id != id)
        })

        expect json.decode_strict<List<Gap>>(driver.get("/gaps").json_at("items")) == mine
      }
    }
  })
}
