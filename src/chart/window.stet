// The part of time that the chart shows, and how it's divided into columns.

pub data Window { start: Int, minutes_per_column: Int, columns: Size }

// Shows everything up to `end` at a zoom of 0, and about half as much at each zoom after that.
// The minute `focus` is kept in view, a quarter of the way across where there's a choice.
pub fn Window.new(end: Int, columns: Size, zoom: Size, focus: Int) -> Window {
  require 0 <= focus < end and columns > 0
  claim result.start <= focus < result.start + result.minutes_per_column * columns
  claim if zoom == 0 {
    result.start == 0 and result.minutes_per_column * columns >= end
  }

  var minutes_per_column = end.ceil_div(columns)
  for _ in 0..zoom { minutes_per_column = minutes_per_column.ceil_div(2) }
  length = minutes_per_column * columns
  Window { start: max(0, min(focus - length / 4, end - length)), minutes_per_column, columns }
}

pub fn Window.end(self) -> Int { @start + @minutes_per_column * @columns }

// The edge between two columns that's nearest to this minute. It may be outside the window.
pub fn Window.edge(self, minute: Int) -> Int {
  (minute - @start + @minutes_per_column / 2).floor_div(@minutes_per_column)
}

// The columns from `first` up to but not including `end`.
pub data Extent { first: Int, end: Int } where first <= end

spec fn has(extent: Extent, column: Int) -> Bool { extent.first <= column < extent.end }

// Where a period of time falls in the window.
pub data Footprint {
  // The columns that it has any minute in.
  touched: Extent,
  // Those that it fills from end to end.
  spanned: Extent,
  // Those that it's best drawn in. Its ends go to the nearest edges, and if that leaves it no
  // column, it gets the one that holds its middle.
  nearest: Extent,
}

// This is none for a period that's outside the window.
pub fn Window.footprint(self, start: Int, end: Int) -> Footprint? {
  require start < end and @minutes_per_column > 0 and @columns > 0
  claim (result is none) == (end <= @start or start >= @start + @minutes_per_column * @columns)
  claim if result is some(place) {
    every column in 0..@columns {
      begins = @start + column * @minutes_per_column
      ends = begins + @minutes_per_column
      has(place.touched, column) == (start < ends and begins < end)
        and has(place.spanned, column) == (start <= begins and ends <= end)
    }
  }

  // Nothing is drawn where it isn't, or left without a column.
  claim if result is some(place) {
    0 <= place.touched.first <= place.nearest.first < place.nearest.end <= place.touched.end
      and place.touched.end <= @columns
      and every column in place.spanned.first..place.spanned.end { has(place.nearest, column) }
  }

  (from, to) = (max(start, @start) - @start, min(end, @end()) - @start)
  if from >= to { return none }

  width = @minutes_per_column
  (left, right) = (@edge(@start + from), @edge(@start + to))
  first_whole = from.ceil_div(width)
  middle = (from + to) / 2 / width
  Footprint {
    touched: Extent { first: from / width, end: to.ceil_div(width) },
    spanned: Extent { first: first_whole, end: max(first_whole, to / width) },
    nearest: if left < right {
      Extent { first: left, end: right }
    } else {
      Extent { first: middle, end: middle + 1 }
    },
  }
}
