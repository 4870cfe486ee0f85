// The lemmas behind the claims in cutting.stet.
part of cutting

proof fn spans_are_trips(log: Log, spans: [Span], i: Int) {
  require 0 <= i <= spans.size
  require spans.is_empty() or spans[spans.size - 1].last == log.legs.size - 1
  require every k in 1..spans.size { spans[k].first == spans[k - 1].last + 1 }
  require every span in spans {
    span.last < log.legs.size
      and (span.last == log.legs.size - 1 or is_break(log, span.last))
      and every at in span.first..span.last { not is_break(log, at) }
  }

  spec first = if i < spans.size { spans[i].first } else { log.legs.size }
  claim trips_from(log, first, first, log.legs.size)
    == spans[i..].map(span => section(log, span.first, span.last + 1))

  decreases spans.size - i

  if i < spans.size {
    spans_are_trips(log, spans, i + 1)
    runs_to_break(log, first, first, spans[i].last, log.legs.size)
  }
}

proof fn runs_to_break(log: Log, first: Int, at: Int, last: Int, until: Int) {
  require at <= last < until, last == until - 1 or is_break(log, last)
  require every leg in at..last { not is_break(log, leg) }
  claim trips_from(log, first, at, until)
    == [section(log, first, last + 1)] + trips_from(log, last + 1, last + 1, until)
  decreases last - at

  if at < last { runs_to_break(log, first, at + 1, last, until) }
}

proof fn section_costs(expenses: [Expense], from: Int, until: Int) {
  claim expenses_on(expenses, from, until).sum(expense => expense.kobo)
    == spent(expenses, from, until)
}

proof fn trips_cost_all(log: Log, first: Int, at: Int, until: Int) {
  require 0 <= first <= at <= until <= log.legs.size, at < until or first == at
  claim trips_from(log, first, at, until).sum(trip => trip.expenses.sum(expense => expense.kobo))
    == spent(log.expenses, first, until)
  decreases until - at

  if at < until {
    if at < until - 1 { trips_cost_all(log, first, at + 1, until) }
    trips_cost_all(log, at + 1, at + 1, until)
    section_costs(log.expenses, first, at + 1)
  }
}

// ## A section of a section

proof fn loads_nest(loads: [Load], a: Int, b: Int, from: Int, until: Int) {
  require 0 <= a, 0 <= from < until <= b - a
  claim loads_on(loads_on(loads, a, b), from, until) == loads_on(loads, a + from, a + until)
}

proof fn expenses_nest(expenses: [Expense], a: Int, b: Int, from: Int, until: Int) {
  require 0 <= a, 0 <= from < until <= b - a
  claim expenses_on(expenses_on(expenses, a, b), from, until)
    == expenses_on(expenses, a + from, a + until)
}

proof fn sections_nest(log: Log, a: Int, b: Int, from: Int, until: Int) {
  require 0 <= a <= b <= log.legs.size, 0 <= from <= until <= b - a
  claim section(section(log, a, b), from, until) == section(log, a + from, a + until)

  if from < until {
    loads_nest(log.loads, a, b, from, until)
    expenses_nest(log.expenses, a, b, from, until)
  }
}

// ## A break depends only on its two legs

proof fn rides_are_kept(loads: [Load], a: Int, b: Int, at: Int) {
  require 0 <= a, 0 <= at < b - a - 1

  spec kept = loads_on(loads, a, b).map(load => load.ride)
  spec rides = loads.map(load => load.ride)
  claim grouping.is_loaded(kept, at) == grouping.is_loaded(rides, a + at)
  claim grouping.stays_aboard(kept, at) == grouping.stays_aboard(rides, a + at)
}

proof fn break_is_kept(log: Log, a: Int, b: Int, at: Int) {
  require 0 <= a, b <= log.legs.size, 0 <= at < b - a - 1
  claim is_break(section(log, a, b), at) == is_break(log, a + at)

  rides_are_kept(log.loads, a, b, at)
}

// ## The trips between two breaks

proof fn trips_of_section(log: Log, a: Int, b: Int, first: Int, at: Int) {
  require 0 <= a <= b <= log.legs.size, 0 <= first <= at <= b - a
  claim trips_from(section(log, a, b), first, at, b - a) == trips_from(log, a + first, a + at, b)
  decreases b - a - at

  if at < b - a {
    if at < b - a - 1 { break_is_kept(log, a, b, at) }
    sections_nest(log, a, b, first, at + 1)
    trips_of_section(log, a, b, first, at + 1)
    trips_of_section(log, a, b, at + 1, at + 1)
  }
}

proof fn splits_at_break(log: Log, first: Int, at: Int, middle: Int, until: Int) {
  require at < middle <= until, middle == until or is_break(log, middle - 1)
  claim trips_from(log, first, at, until)
    == trips_from(log, first, at, middle) + trips_from(log, middle, middle, until)
  decreases middle - at

  if at + 1 < middle {
    splits_at_break(log, first, at + 1, middle, until)
    splits_at_break(log, at + 1, at + 1, middle, until)
  }
}

spec fn is_edge(log: Log, at: Int) -> Bool {
  at == 0 or at == log.legs.size or is_break(log, at - 1)
}

proof fn splits_in_three(log: Log, a: Int, b: Int) {
  spec size = log.legs.size

  require 0 <= a <= b <= size, is_edge(log, a), is_edge(log, b)

  claim trips(log)
    == trips(section(log, 0, a)) + trips(section(log, a, b)) + trips(section(log, b, size))

  if 0 < a { splits_at_break(log, 0, 0, a, size) }
  if a < b { splits_at_break(log, a, a, b, size) }
  trips_of_section(log, 0, a, 0, 0)
  trips_of_section(log, a, b, 0, 0)
  trips_of_section(log, b, size, 0, 0)
}

// ## What a change leaves alone

proof fn same_head(was: Log, now: Log, head: Int, before: Int) {
  require 0 <= before <= head <= min(was.legs.size, now.legs.size)
  require first_legs(was, head) == first_legs(now, head)
  claim first_legs(was, before) == first_legs(now, before)
  claim if 0 < before < head { is_break(was, before - 1) == is_break(now, before - 1) }

  sections_nest(was, 0, head, 0, before)
  sections_nest(now, 0, head, 0, before)
  if 0 < before < head {
    break_is_kept(was, 0, head, before - 1)
    break_is_kept(now, 0, head, before - 1)
  }
}

proof fn same_tail(was: Log, now: Log, tail: Int, after: Int) {
  spec was_size = was.legs.size
  spec now_size = now.legs.size

  require 0 <= after <= tail <= min(was_size, now_size)
  require last_legs(was, tail) == last_legs(now, tail)

  claim last_legs(was, after) == last_legs(now, after)
  claim if 0 < after < tail {
    is_break(was, was_size - after - 1) == is_break(now, now_size - after - 1)
  }

  sections_nest(was, was_size - tail, was_size, tail - after, tail)
  sections_nest(now, now_size - tail, now_size, tail - after, tail)
  if 0 < after < tail {
    break_is_kept(was, was_size - tail, was_size, tail - after - 1)
    break_is_kept(now, now_size - tail, now_size, tail - after - 1)
  }
}

proof fn finished_trip_ends_before_yard_move(log: Log, start: Size, end: Size) {
  require start < end < log.legs.size, section(log, start, end).is_finished()
  require every load in log.loads { not load.ride.has(end) }
  claim is_break(log, end - 1)
}

// ## A log with no gap

proof fn earlier_trips_finish(log: Log, first: Int, at: Int) {
  require 0 <= first <= at, first >= log.legs.size or log.legs[first].from == log.home
  require every leg in 1..log.legs.size { log.legs[leg].from == log.legs[leg - 1].to }

  spec rest = trips_from(log, first, at, log.legs.size)
  claim every i in 0..rest.size - 1 { rest[i].is_finished() }

  decreases log.legs.size - at

  if is_break(log, at) {
    earlier_trips_finish(log, at + 1, at + 1)
  } else if at < log.legs.size {
    earlier_trips_finish(log, first, at + 1)
  }
}
