// Makes random entries and corrections, and after each compares the reports with a plain model that
// works everything out from the whole log. The model calls nothing of the program's.
import json { Json }
import keys { KeyChecks }
import random { Rng }
import server/scenarios
import ./scenes { admin, created_id, lagos, leg_body, shipment_body, with_fleet }

with scenarios
with Keys, KeyChecks = scenes.server_keys()

data Leg { id: Int, truck: Int, hour: Int, from: Int, to: Int, km: Int }
data Shipment { id: Int, customer: Int, first: Int, last: Int, kg: Int, price: Int }
data Expense { id: Int, leg: Int, kobo: Int, gate: Int? }

// Legs are kept in order of truck and time, and the others in order of id.
data Log { legs: List<Leg> = [], shipments: List<Shipment> = [], expenses: List<Expense> = [] }

// ## The model

fn Log.place(self, leg_id: Int) -> Int {
  @legs.find_where(leg => leg.id == leg_id) else panic("logged")
}

fn Log.route(self, shipment: Shipment) -> List<Leg> {
  copy @legs[@place(shipment.first)..@place(shipment.last) + 1]
}

fn Log.is_yard_move(self, leg: Leg) -> Bool {
  (leg.from, leg.to) == (lagos, lagos) and not @shipments.any(each => @route(each).has(leg))
}

fn Log.trips(self) -> List<List<Leg>> {
  var trips = List<List<Leg>>()
  for at, leg in @legs {
    is_loaded = @shipments.any(each => @place(each.first) < at <= @place(each.last))
    is_new = at == 0
      or @legs[at - 1].truck != leg.truck
      or (not is_loaded
        and not @is_yard_move(@legs[at - 1])
        and (leg.from == lagos or @legs[at - 1].to == lagos))
    if is_new { trips.push([]) }
    trips[trips.size - 1].push(leg)
  }

  trips
}

fn Log.is_finished(self, trip: [Leg]) -> Bool {
  trip.map(leg => leg.from) + [lagos] == [lagos] + trip.map(leg => leg.to)
    and not trip.all(leg => @is_yard_move(leg))
}

// A shipment's price and cost, or a cost that has no shipment.
data Line { lane: (Int, Int)?, customer: Int?, price: Int = 0, cost: Int }

fn Log.lines(self, trip: [Leg]) -> List<Line> {
  carried = @shipments.filter(each => trip.any(leg => leg.id == each.first))
  spent = @expenses.filter(each => trip.any(leg => leg.id == each.leg))
  hauls = carried.map(each => each.kg * @route(each).sum(leg => leg.km))
  road = spent.filter(each => each.gate is none).sum(each => each.kobo)
  var lines = carried.map(each => Line {
    lane: (@legs[@place(each.first)].from, @legs[@place(each.last)].to),
    customer: each.customer,
    price: each.price,
    cost: 0,
  })

  if carried.is_empty() {
    lines.push(Line { lane: none, customer: none, cost: road })
  } else {
    share(edit lines, road, hauls)
  }

  for wait in spent {
    customer = wait.gate else continue
    theirs = carried.filter(each => each.customer == customer)
    aboard = theirs.filter(each => @route(each).any(leg => leg.id == wait.leg))
    payers = if aboard.is_empty() { theirs } else { aboard }
    if payers.is_empty() {
      lines.push(Line { lane: none, customer, cost: wait.kobo })
    } else {
      share(edit lines, wait.kobo, List.filled_by(carried.size, i => if payers.has(carried[i]) {
        hauls[i]
      } else {
        0
      }))
    }
  }

  lines
}

// Gives each its whole kobo, and then one more to whoever is owed the most, until none is left.
fn share(edit lines: List<Line>, kobo: Int, weights: [Int]) {
  whole = weights.sum()
  var owed = weights.map(weight => kobo * weight % whole)
  for i, weight in weights { lines[i].cost += kobo * weight / whole }
  for _ in 0..owed.sum() / whole {
    most = owed.find(owed.max() else 0) else panic("it's one of them")
    lines[most].cost += 1
    owed[most] = 0
  }
}

// A row of either ranking.
data Ranked is Json {
  rank: Int = 0,
  from_city_id: Int = 0,
  to_city_id: Int = 0,
  customer_id: Int = 0,
  shipments: Int = 0,
  cost_kobo: Int = 0,
  profit_kobo: Int = 0,
}

fn ranking(lines: [Line], row_of: fn(Line) -> Ranked?) -> List<Ranked> {
  var rows = Map<Ranked, Ranked>()
  for line in lines {
    key = row_of(line) else continue
    edit row = rows.get_or_insert(key, key)
    if line.lane is not none { row.shipments += 1 }
    row.cost_kobo += line.cost
    row.profit_kobo += line.price - line.cost
  }

  all_rows = rows.values()
  all_rows
    .map(row => Ranked {
      ..row,
      rank: 1 + all_rows.count(other => other.profit_kobo > row.profit_kobo),
    })
    .sorted_by(row => (row.rank, row.from_city_id, row.to_city_id, row.customer_id))
}

fn reported(name: Str) -> List<Ranked> {
  json.decode<List<Ranked>>(admin().get("/reports/{name}").json_at("items"))
}

// A row of the list of trips.
data Listed is Json { id: Int, km: Int, is_finished: Bool }

fn Log.compare(self) {
  listed = json.decode<List<Listed>>(admin().get("/trips").json_at("items"))
  expected = @trips().map(trip => Listed {
    id: trip.map(leg => leg.id).min() else panic("a trip has a leg"),
    km: trip.sum(leg => leg.km),
    is_finished: @is_finished(trip),
  })

  expect listed.sorted_by(trip => trip.id) == expected.sorted_by(trip => trip.id)

  trips = @trips().filter(trip => @is_finished(trip))
  lines = trips.flat_map(trip => @lines(trip))
  expect reported("lanes") == ranking(lines, line => line.lane.map(lane => Ranked {
    from_city_id: lane.0,
    to_city_id: lane.1,
  }))

  expect reported("customers")
    == ranking(lines, line => line.customer.map(id => Ranked { customer_id: id }))

  totals = admin().get("/reports/totals")
  expect totals.int_at("trips") == trips.size
  expect totals.int_at("cost_kobo") == lines.sum(line => line.cost)
  expect totals.int_at("overhead_kobo")
    == lines.filter(line => line.customer is none).sum(line => line.cost)
}

// ## Random entries

// Legs mostly join up with their neighbors, so that many trips finish. One at a time that's taken
// corrects the leg that's there.
fn Log.enter_leg(edit self, edit rng: Rng) {
  (truck, hour) = (1 + rng.below(4) / 3, 10 * rng.below(7))
  before = @legs.last_where(leg => leg.truck == truck and leg.hour < hour)?.to else lagos
  after = @legs.first_where(leg => leg.truck == truck and leg.hour > hour)?.from else lagos
  from = if rng.below(4) > 0 { before } else { 1 + rng.below(3) }
  to = if rng.below(2) > 0 { after } else { 1 + rng.below(3) }
  km = 1 + rng.below(999)
  body = leg_body(from, to, hour, km, truck)
  if @legs.find_where(leg => leg.truck == truck and leg.hour == hour) is some(at) {
    expect admin().put("/legs/{@legs[at].id}", body).status() == 200
    @legs[at] = Leg { ..@legs[at], from, to, km }
  } else {
    @legs.push(Leg { id: created_id(admin().post("/legs", body)), truck, hour, from, to, km })
    @legs.sort_by(leg => (leg.truck, leg.hour))
  }
}

fn Log.enter_shipment(edit self, edit rng: Rng) {
  first = @legs[rng.below(@legs.size)]
  onward = @legs.filter(leg => leg.truck == first.truck and leg.hour >= first.hour)
  last = onward[rng.below(min(onward.size, 3))]
  (customer, kg, price) = (1 + rng.below(2), 1 + rng.below(30_000), rng.below(9000))
  body = shipment_body(customer, first.id, last.id, price, kg)
  shipment = Shipment { id: 0, customer, first: first.id, last: last.id, kg, price }
  if not @shipments.is_empty() and rng.below(3) == 0 {
    edit was = @shipments[rng.below(@shipments.size)]
    expect admin().put("/shipments/{was.id}", body).status() == 200
    was = Shipment { ..shipment, id: was.id }
  } else {
    @shipments.push(Shipment { ..shipment, id: created_id(admin().post("/shipments", body)) })
  }
}

fn Log.enter_expense(edit self, edit rng: Rng) {
  (leg, n) = (@legs[rng.below(@legs.size)].id, 1 + rng.below(999))
  if rng.below(3) == 0 {
    @expenses.push(Expense { id: scenes.buy_fuel(admin(), leg, n), leg, kobo: n, gate: none })
  } else {
    gate = [none, some(1), some(2)][rng.below(3)]
    @expenses.push(Expense { id: scenes.queue(admin(), leg, n, gate), leg, kobo: 100 * n, gate })
  }
}

fn Log.delete_leg(edit self, at: Int) {
  id = @legs[at].id
  is_in_use = @expenses.any(each => each.leg == id)
    or @shipments.any(each => each.first == id or each.last == id)
  expect admin().delete("/legs/{id}").status() == if is_in_use { 409 } else { 204 }
  if not is_in_use { _ = @legs.remove(at) }
}

fn Log.take_step(edit self, edit rng: Rng) {
  if @legs.is_empty() { return @enter_leg(edit rng) }

  match rng.below(12) {
    0..=1 => @enter_shipment(edit rng)
    2..=4 => @enter_expense(edit rng)
    5 => @delete_leg(rng.below(@legs.size))
    6 if not @shipments.is_empty() => {
      expect admin()
          .delete("/shipments/{@shipments.remove(rng.below(@shipments.size)).id}")
          .status()
        == 204
    }
    7 if not @expenses.is_empty() => {
      expect admin().delete("/expenses/{@expenses.remove(rng.below(@expenses.size)).id}").status()
        == 204
    }
    else => @enter_leg(edit rng)
  }
}

test "the reports agree with a plain model after every entry" (seed: u64) {
  set_time_limit(5m)
  with_fleet(() => {
    var rng = random.new(seed), log = Log {}
    for _ in 0..60 {
      log.take_step(edit rng)
      log.compare()
    }
  })
}
