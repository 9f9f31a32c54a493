// Returns the column numbers that are drawn over a window onto a hall with one row.
fn ruler(columns: Size, center: Int, frame_columns: Int) -> Text {
  hall = Hall.new(columns, 1)
  var frame = Frame.new((frame_columns, 2))
  window = window_around(hall, Square { column: center, row: 1 }, frame)
  draw(edit frame, hall, window, _ => ground_tile(:floor))
  frame.text().cut('\n').0
}

test "a column's number isn't cut short at the edge" { expect ruler(101, 101, 12) == "  97  99" }
