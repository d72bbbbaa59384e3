// The part of time that the chart shows, and how it's divided into columns.

pub data Window { start: Int, minutes_per_column: Int, columns: Size }

// Shows everything up to `end` at a zoom of 0, and about half as much at each zoom after that.
// The minute `focus` is kept in view, a quarter of the way across where there's a choice.
pub fn Window.new(end: Int, columns: Size, zoom: Size, focus: Int) -> Window {
  require 0 <= focus < end and columns > 0
  claim result.start <= focus < result.start + result.minutes_per_column * columns
  claim if zoom == 0 {
    result.start == 0 and result.minutes_per_column * columns >= end
  }

  var minutes_per_column = end.ceil_div(columns)
  for _ in 0..zoom { minutes_per_column = minutes_per_column.ceil_div(2) }
  length = minutes_per_column * columns
  Window { start: max(0, min(focus - length / 4, end - length)), minutes_per_column, columns }
}

pub fn Window.end(self) -> Int { @start + @minutes_per_column * @columns }

// The edge between two columns that's nearest to this minute. It may be outside the window.
pub fn Window.edge(self, minute: Int) -> Int {
  (minute - @start + @minutes_per_column / 2).floor_div(@minutes_per_column)
}

// Some columns or rows, from `first` up to but not including `end`.
pub data Extent { first: Int, end: Int }

pub fn Extent.is_empty(self) -> Bool { @first == @end }

// Cuts it to `count` cells, and gives it one if it was too small to have any.
pub fn Extent.shown_in(self, count: Size) -> Extent {
  first = @first.clamp(0, count - 1)
  Extent { first, end: @end.clamp(first + 1, count) }
}

// The columns that a period is drawn in, or none if it's outside the window. Its ends go to the
// nearest edges, and if that leaves it no column, it gets the one that holds its middle.
pub fn Window.nearest(self, start: Int, end: Int) -> Extent? {
  (from, to) = (max(start, @start), min(end, @end()))
  if from >= to { return none }
  if @edge(from) < @edge(to) { return Extent { first: @edge(from), end: @edge(to) } }

  middle = ((from + to) / 2 - @start) / @minutes_per_column
  Extent { first: middle, end: middle + 1 }
}
