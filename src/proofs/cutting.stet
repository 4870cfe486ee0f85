// The lemmas behind the claims in cutting.stet.
part of cutting

proof fn spans_are_trips(log: Log, spans: [Span], i: Int) {
  require 0 <= i <= spans.size
  require spans.is_empty() or spans[spans.size - 1].last == log.legs.size - 1
  require every k in 1..spans.size { spans[k].first == spans[k - 1].last + 1 }
  require every span in spans {
    span.last < log.legs.size
      and (span.last == log.legs.size - 1 or is_break(log, span.last))
      and every at in span.first..span.last { not is_break(log, at) }
  }

  spec first = if i < spans.size { spans[i].first } else { log.legs.size }
  claim trips_from(log, first, first, log.legs.size)
    == spans[i..].map(span => section(log, span.first, span.last + 1))

  decreases spans.size - i

  if i < spans.size {
    spans_are_trips(log, spans, i + 1)
    runs_to_break(log, first, first, spans[i].last, log.legs.size)
  }
}

proof fn runs_to_break(log: Log, first: Int, at: Int, last: Int, until: Int) {
  require at <= last < until, last == until - 1 or is_break(log, last)
  require every leg in at..last { not is_break(log, leg) }
  claim trips_from(log, first, at, until)
    == [section(log, first, last + 1)] + trips_from(log, last + 1, last + 1, until)
  decreases last - at

  if at < last { runs_to_break(log, first, at + 1, last, until) }
}
