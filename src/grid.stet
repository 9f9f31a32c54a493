// Squares of the floor, and the four directions between them.

// Columns and rows count from 1 at the top left, as they do on the screen and in a plan.
pub data Square { column: Int, row: Int }

pub Square is Shown {
  fn text(self) -> Text { "{@column},{@row}" }
}
