// How many machines are free at each time, as jobs are booked one after another.
import ./cluster {
  Booking, Cluster, Limit, Machines, Offer, are_true_offers, fits, is_down, is_first_fit,
  is_shortest_first, machines_free, misses_no_gap,
}

// Later than any job ends.
pub const forever = Int.max_value()

// A period in which the number of free machines stays the same.
type Span { start: Int, end: Int, free: Int }

// Whether the spans cover all of time, in order.
spec fn is_unbroken(spans: [Span]) -> Bool {
  spans.size > 0
    and spans[0].start == 0
    and spans[spans.size - 1].end == forever
    and (every span in spans { 0 <= span.start < span.end })
    and every at in 1..spans.size { spans[at - 1].end == spans[at].start }
}

spec fn is_accurate(span: Span, cluster: Cluster, bookings: [Booking]) -> Bool {
  every minute in span.start..span.end { span.free == machines_free(cluster, bookings, minute) }
}

spec fn is_part_of(part: Span, whole: Span) -> Bool {
  whole.start <= part.start and part.end <= whole.end
}

pub type Timeline {
  pub readonly cluster: Cluster,
  pub readonly bookings: List<Booking>,
  spans: List<Span>,
}
  // The spans are only a quick way to look up what the shutdowns and the bookings leave free.
  claim is_unbroken(@spans)
  claim every span in @spans { is_accurate(span, @cluster, @bookings) }
  claim every span in @spans { span.free >= 0 }

pub fn Timeline.new(cluster: Cluster) -> Timeline {
  claim result.cluster == cluster and result.bookings.is_empty()

  var spans: List<Span> = [Span { start: 0, end: forever, free: cluster.machines }]
  for at, shutdown in cluster.shutdowns {
    invariant every span in spans {
      every minute in span.start..span.end {
        span.free == if is_down(cluster.shutdowns[..at], minute) { 0 } else { cluster.machines }
      }
    }

    set_aside(edit spans, shutdown.start, shutdown.end, :all)
  }

  Timeline { cluster, bookings: [], spans }
}

pub fn Timeline.book(edit self, booking: Booking) {
  proved require fits(@cluster, @bookings, booking.machines, booking.start, booking.end)
  claim @cluster == old @cluster and @bookings == old @bookings + [booking]

  set_aside(edit @spans, booking.start, booking.end, :just(booking.machines))
  prove every span in @spans {
    was_free = machines_free(@cluster, @bookings, span.start)
    span.free
      == if booking.start <= span.start < booking.end {
        was_free - booking.machines
      } else {
        was_free
      }
  }

  @bookings.push(booking)
}

// A shutdown takes all of the machines, and a booking just some.
type Taken = all | just(Machines)

// Takes machines out of those that are free from `start` to `end`.
fn set_aside(edit spans: List<Span>, start: Int, end: Int, taken: Taken) {
  proved require is_unbroken(spans)
  proved require taken is :all or every span in spans { span.free >= 0 }
  claim never panics
  claim is_unbroken(spans)
  claim every span in spans { is_clear_of(span, start) and is_clear_of(span, end) }
  claim every span in spans {
    any whole in old spans {
      is_part_of(span, whole) and span.free == left_free(span.start, whole.free, start, end, taken)
    }
  }

  cut(edit spans, start)
  cut(edit spans, end)
  for at in 0..spans.size {
    if start <= spans[at].start < end {
      spans[at].free = if taken is :just(machines) { spans[at].free - machines } else { 0 }
    }
  }
}

spec fn left_free(minute: Int, free: Int, start: Int, end: Int, taken: Taken) -> Int {
  if minute < start or minute >= end { return free }
  if taken is :just(machines) { free - machines } else { 0 }
}

spec fn is_clear_of(span: Span, time: Int) -> Bool { span.end <= time or time <= span.start }

// Splits the span that `time` falls inside, if there is one.
fn cut(edit spans: List<Span>, time: Int) {
  proved require is_unbroken(spans)
  claim is_unbroken(spans)
  claim every span in spans { is_clear_of(span, time) }
  claim every span in spans {
    any whole in old spans { is_part_of(span, whole) and span.free == whole.free }
  }

  at = spans.find_where(span => span.start < time < span.end) else return
  later = Span { ..spans[at], start: time }
  spans[at].end = time
  spans.insert(at + 1, later)
}

// The offers are in order of time, and each allows a longer limit than the one before it.
pub data Placement { start: Int, offers: List<Offer> }

// Finds the first gap that's long enough for a job. The gaps that it passes on the way are what a
// shorter limit could use.
pub fn Timeline.place(self, machines: Machines, limit: Limit) -> Placement {
  proved require any start in 0..=forever - limit {
    fits(@cluster, @bookings, machines, start, start + limit)
  }

  claim never panics
  claim is_first_fit(@cluster, @bookings, machines, limit, result.start)
  claim are_true_offers(@cluster, @bookings, machines, limit, result.start, result.offers)
  claim misses_no_gap(@cluster, @bookings, machines, result.start, result.offers)
  claim is_shortest_first(result.offers)

  var gap_start = 0, longest_gap = 0, offers = List<Offer>()
  for at, span in @spans {
    spec reached = if at == 0 { 0 } else { @spans[at - 1].end }

    invariant 0 <= gap_start <= reached and reached - gap_start < limit and 0 <= longest_gap < limit
    invariant fits(@cluster, @bookings, machines, gap_start, reached)
    invariant every sooner in 0..gap_start {
      not fits(@cluster, @bookings, machines, sooner, sooner + longest_gap + 1)
    }

    invariant longest_gap == 0 or any offer in offers { offer.limit == longest_gap }

    // The offers so far are the answer for a job that starts where this gap does.
    invariant are_true_offers(@cluster, @bookings, machines, limit, gap_start, offers)

    // And each gap that has been passed is matched by one of them.
    invariant misses_no_gap(@cluster, @bookings, machines, gap_start, offers)

    prove span.free == machines_free(@cluster, @bookings, span.start)
    if span.free >= machines {
      if span.end - gap_start >= limit { return Placement { start: gap_start, offers } }
      continue
    }

    // A job that's short enough for this gap goes to an earlier one instead, unless this is the
    // longest so far.
    gap = span.start - gap_start
    if gap > longest_gap {
      offers.push(Offer { limit: gap, start: gap_start })
      longest_gap = gap
    }

    gap_start = span.end
  }

  panic("a job that can never run is refused when the queue is loaded")
}
