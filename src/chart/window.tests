test "zooming in follows the selected job, and stops at a minute for each column" {
  expect Window.new(800, 100, 1, 300) == Window { start: 200, minutes_per_column: 4, columns: 100 }
  expect Window.new(800, 100, 9, 790) == Window { start: 700, minutes_per_column: 1, columns: 100 }
}
