// Cuts a truck's log into trips, each with its own loads and expenses.
part proofs/cutting

import ./costing { Expense, Load, Trip }
import ./grouping { Span }

// Some of a truck's legs in a row, and what's on them. It has the same parts as a trip.
pub type Log = Trip

pub fn into_trips(log: Log) -> List<Trip> {
  // Each trip runs from one break to the next, and has all that was logged on its legs.
  claim result == trips(log)

  // No kobo is lost between two trips, or counted in both.
  claim result.sum(trip => trip.expenses.sum(expense => expense.kobo))
    == spent(log.expenses, 0, log.legs.size)

  proof trips_cost_all(log, 0, 0, log.legs.size)
  spans = grouping.into_trips(log.home, log.legs, log.loads.map(load => load.ride))
  proof spans_are_trips(log, spans, 0)
  prove trips(log) == spans.map(span => section(log, span.first, span.last + 1))
  cut = spans.map(span => cut_out(log, span))
  cut
}

// Returns the part of the log that's on these legs, with positions counted from the first.
fn cut_out(log: Log, span: Span) -> Trip {
  proved require span.last < log.legs.size
  proved require not stays_aboard(log, span.first - 1) and not stays_aboard(log, span.last)
  claim result == section(log, span.first, span.last + 1)

  Trip {
    home: log.home,
    legs: copy log.legs[span.first..span.last + 1],
    loads: log.loads.filter(load => span.has(load.ride.first)).map(load => Load {
      ..load,
      ride: Span { first: load.ride.first - span.first, last: load.ride.last - span.first },
    }),
    expenses: log.expenses
      .filter(expense => span.has(expense.leg))
      .map(expense => Expense { ..expense, leg: expense.leg - span.first }),
  }
}

// ## Why settling a window is enough

// Say that a change turned the log `was` into `now`, and left its first `head` legs and its last
// `tail` legs as they were. The window leaves out `before` legs at the start and `after` at the
// end. Then replacing the window's trips with those of its new log gives the trips of the whole new
// log.
pub proof fn window_is_enough(
  was: Log,
  now: Log,
  head: Size,
  tail: Size,
  before: Size,
  after: Size,
) {
  require head + tail <= min(was.legs.size, now.legs.size)
  require first_legs(was, head) == first_legs(now, head)
  require last_legs(was, tail) == last_legs(now, tail)

  // On each side, the window reaches the end of the log, or a break between two unchanged legs.
  require before == 0 or (before < head and is_break(was, before - 1))
  require after == 0 or (after < tail and is_break(was, was.legs.size - after - 1))

  spec earlier = trips(first_legs(was, before))
  spec later = trips(last_legs(was, after))
  claim trips(was) == earlier + trips(section(was, before, was.legs.size - after)) + later
  claim trips(now) == earlier + trips(section(now, before, now.legs.size - after)) + later

  // No load crosses the window's edge, so reading the window cuts none short.
  claim before == 0 or not stays_aboard(now, before - 1)
  claim after == 0 or not stays_aboard(now, now.legs.size - after - 1)

  same_head(was, now, head, before)
  same_tail(was, now, tail, after)
  splits_in_three(was, before, was.legs.size - after)
  splits_in_three(now, before, now.legs.size - after)
}

// Say that the legs in `start..end` were a finished trip, and that a yard move is then logged at
// any later position. That trip and all before it stay just as they were.
pub proof fn yard_move_changes_no_earlier_trip(
  was: Log,
  now: Log,
  start: Size,
  end: Size,
  at: Size,
) {
  require start < end <= at <= was.legs.size, at < now.legs.size
  require section(was, start, end).is_finished()
  require end == was.legs.size or is_break(was, end - 1)
  require first_legs(was, at) == first_legs(now, at)
  require now.legs[at].from == now.home and now.legs[at].to == now.home
  require every load in now.loads { not load.ride.has(at) }

  spec settled = trips(first_legs(was, end))
  claim settled.is_prefix_of(trips(was)) and settled.is_prefix_of(trips(now))

  same_head(was, now, at, end)
  if end == at {
    sections_nest(was, 0, at, start, end)
    sections_nest(now, 0, at, start, end)
    finished_trip_ends_before_yard_move(now, start, end)
  }

  splits_in_three(was, end, was.legs.size)
  splits_in_three(now, end, now.legs.size)
}

// ## Why filling the gaps is enough

// If no leg is missing from a truck's log, only its latest trip can be unfinished.
pub proof fn no_gap_leaves_trips_finished(log: Log) {
  require log.legs.is_empty() or log.legs[0].from == log.home
  require every at in 1..log.legs.size { log.legs[at].from == log.legs[at - 1].to }

  spec all = trips(log)
  claim every i in 0..all.size - 1 { all[i].is_finished() }

  earlier_trips_finish(log, 0, 0)
}

// ## Terms for the claims

pub spec fn is_break(log: Log, at: Int) -> Bool {
  grouping.is_break(log.home, log.legs, log.loads.map(load => load.ride), at)
}

pub spec fn stays_aboard(log: Log, at: Int) -> Bool {
  any load in log.loads { load.ride.first <= at < load.ride.last }
}

// The legs in `from..until`, and what's on them. A load that also rode on others is cut to fit.
pub spec fn section(log: Log, from: Int, until: Int) -> Log {
  if not (0 <= from < until <= log.legs.size) {
    return Trip { home: log.home, legs: [], loads: [], expenses: [] }
  }

  Trip {
    home: log.home,
    legs: log.legs[from..until],
    loads: loads_on(log.loads, from, until),
    expenses: expenses_on(log.expenses, from, until),
  }
}

pub spec fn first_legs(log: Log, count: Int) -> Log { section(log, 0, count) }

pub spec fn last_legs(log: Log, count: Int) -> Log {
  section(log, log.legs.size - count, log.legs.size)
}

spec fn loads_on(loads: [Load], from: Int, until: Int) -> [Load] {
  loads.filter(load => load.ride.first < until and from <= load.ride.last).map(load => Load {
    ..load,
    ride: Span {
      first: position(load.ride.first, from, until),
      last: position(load.ride.last, from, until),
    },
  })
}

spec fn expenses_on(expenses: [Expense], from: Int, until: Int) -> [Expense] {
  expenses
    .filter(expense => from <= expense.leg < until)
    .map(expense => Expense { ..expense, leg: position(expense.leg, from, until) })
}

// The position within `from..until` that's nearest to this leg.
spec fn position(leg: Size, from: Int, until: Int) -> Size {
  if 0 <= from < until { max(min(leg, until - 1), from) - from } else { 0 }
}

// What was spent on the legs in `from..until`.
spec fn spent(expenses: [Expense], from: Int, until: Int) -> Int {
  expenses.sum(expense => if from <= expense.leg < until { expense.kobo } else { 0 })
}

pub spec fn trips(log: Log) -> [Trip] { trips_from(log, 0, 0, log.legs.size) }

// The trips in `first..until`, given that there's no break in `first..at`.
spec fn trips_from(log: Log, first: Int, at: Int, until: Int) -> [Trip] {
  decreases until - at

  if at >= until { return [] }
  if at < until - 1 and not is_break(log, at) { return trips_from(log, first, at + 1, until) }
  [section(log, first, at + 1)] + trips_from(log, at + 1, at + 1, until)
}
