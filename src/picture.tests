// Returns the column numbers that are drawn over a window onto a hall with one row.
fn ruler(columns: Size, center: Int, frame_columns: Int) -> Text {
  hall = Hall.new(columns, 1)
  var frame = Frame.new((frame_columns, 2))
  window = window_around(hall, Square { column: center, row: 1 }, frame)
  draw(edit frame, hall, window, _ => ground_tile(:floor))
  frame.text().cut('\n').0
}

test "a column's number isn't cut short at the edge" { expect ruler(101, 101, 12) == "  97  99" }

test "every number on the ruler is that of the column under it" {
  first = each(1, 2, 9, 10, 95, 96, 995, 996)
  shown = each(4..12)
  numbers = ruler(2000, first + shown / 2, 2 + 2 * shown + each(0, 1))
  expect numbers.words().count() >= shown / 4
  for at, byte in numbers.bytes {
    if byte.is_digit() and numbers[at - 1] == ' ' {
      expect at % 2 == 0 and numbers[at..].cut(' ').0 == "{first + (at - 2) / 2}"
    }
  }
}
