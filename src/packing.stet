// Gives each booking particular machines, so that the chart can draw it in one place from its start
// to its end. The schedule only counts machines, so nothing here affects when a job starts.
import ./cluster { Booking, Machines }

// The machines from `low` up to, but not including, `high`.
pub data Band { low: Int, high: Int }

// A booking has several blocks if the free machines weren't next to each other.
pub data Block { rank: Size, band: Band }

// The bookings must never need more machines at once than there are. The first
// `running_count` are placed before the rest, so that rearranging the queue doesn't shift them.
pub fn pack(machines: Machines, bookings: [Booking], running_count: Size = 0) -> List<Block> {
  // Of those that start together, the longest go lowest, which leaves the free machines in one
  // piece.
  var ranks: List<Size> = List.filled_by(bookings.size, rank => rank)
  ranks.sort_by(rank => (bookings[rank].start, rank >= running_count, -bookings[rank].end))

  var free: List<Band> = [Band { low: 0, high: machines }]
  var blocks = List<Block>(), running = Heap<(Int, Band)>()
  for rank in ranks {
    booking = bookings[rank]
    while running.peek() is some((end, band)) and end <= booking.start {
      give_back(edit free, band)
      _ = running.pop(ends_first)
    }

    for band in take_machines(edit free, booking.machines) {
      blocks.push(Block { rank, band })
      running.push((booking.end, band), ends_first)
    }
  }

  blocks
}

fn ends_first(one: (Int, Band), other: (Int, Band)) -> Bool { one.0 < other.0 }

// Takes the lowest band that's large enough, or else pieces from the bottom up.
fn take_machines(edit free: List<Band>, count: Machines) -> List<Band> {
  at = free.find_where(band => band.high - band.low >= count) else 0
  var taken = List<Band>(), needed = Int(count)
  while needed > 0 {
    Band { low, high } = free[at]
    size = min(needed, high - low)
    taken.push(Band { low, high: low + size })
    needed -= size
    if low + size == high { _ = free.remove(at) } else { free[at].low += size }
  }

  taken
}

// Keeps the free bands in order, and joins those that touch.
fn give_back(edit free: List<Band>, band: Band) {
  at = free.partition_point(other => other.low < band.low)
  free.insert(at, band)
  join_with_next(edit free, at)
  if at > 0 { join_with_next(edit free, at - 1) }
}

fn join_with_next(edit free: List<Band>, at: Size) {
  if at + 1 < free.size and free[at].high == free[at + 1].low {
    next = free.remove(at + 1)
    free[at].high = next.high
  }
}
