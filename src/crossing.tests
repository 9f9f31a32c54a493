import ./plan_file

// The box is used from 4,2.
fn crossings_with(top_row: Str, walks: Str) -> Text {
  plan = plan_file.parse("""
    title Test
    map
    {top_row}
    D....
    E....
    end
    box A at 5,2
    stops box
    {walks}
    """)
  crossings(plan).map(square => "{square}").join(" ")
}

test "a way out that keeps clear of the line has no crossing" {
  expect crossings_with("X....", "walk Ada from 1,2 >>>*^<<<") == ""
  expect crossings_with("Xww..", "walk Ada from 1,2 >^>v>*") == ""
}

test "a way out crosses the marked line" {
  expect crossings_with("Xww..", "walk Ada from 1,2 >>>*^<<<") == "3,1 2,1"
}

test "it crosses her own way in, as at a single door" {
  expect crossings_with(".....", "walk Ada from 1,2 >>>*^<<<v") == "1,2"
}

test "it crosses another voter's way in" {
  expect crossings_with("X....", "walk Ada from 1,2 >>>*^<<<\nwalk Bea from 1,3 >^^") == "2,1"
}
