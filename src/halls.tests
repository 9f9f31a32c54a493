// Plans that several modules' tests share.
import system { FakeDisk }

// This has no problems.
pub const tidy = """
  title Room 4

  map
  #########
  #.......#
  #w......#
  #w......#
  #E#####X#
  end

  desk Register at 3,3 facing west length 1
  staff Jo at 4,4
  booth 1 at 6,3 facing north
  box Main at 7,4

  stops Register booth box

  walk Ada from 2,5 ^^*^>>>>*>>vv*v

  """

// Bea has been added to that, and is still in the doorway.
pub const with_bea = tidy + "walk Bea from 2,5\n"

// Bea has marked at a second booth, and got no further.
pub const two_voters = tidy + "booth 2 at 5,4 facing north\nwalk Bea from 2,5 ^^*^>>>v*\n"

// Nobody has walked through this yet.
pub const annex = """
  title Annex
  map
  ###########
  #.........#
  #.........#
  #.........#
  #.........#
  #w........#
  #E#######X#
  end
  desk Check at 2,4 facing south length 1
  staff Jo at 8,4
  booth 1 at 5,3 facing north
  booth 2 at 7,3 facing north
  box Main at 10,4
  stops desk booth box

  """

pub const walked_annex = annex + """
  walk Ada from 2,7 ^^*>^^^>>*>vvv>>>>*vv
  walk Bea from 2,7 ^^*>>>>^^^>*>>>v*<vv>vv

  """

// A screen cuts off its only exit, so no walk could pass.
pub const barred_annex = walked_annex + "screen Bar at 10,6 facing south length 1"

// Anyone at desk Late stands straight behind the voter in booth 1.
pub const two_desk_annex = annex
  .replace("booth 1 at 5,3", "booth 1 at 5,4")
  .replace("stops", "desk Late at 4,2 facing east length 1\nstops")

// Both booths open onto 6,3.
pub const face_to_face = annex
  .replace("5,3 facing north", "5,3 facing east")
  .replace("7,3 facing north", "7,3 facing west")

// There's floor outside its doors.
pub const porch = """
  title Porch
  map
  ###########
  #.........#
  #.........#
  #E#######X#
  ...........
  end
  desk Check at 2,2 facing south length 1
  booth 1 at 5,2 facing south
  booth 2 at 7,2 facing south
  staff Jo at 9,2
  box Main at 10,2
  stops desk booth box

  """

const school_file: [u8] = embed "../examples/school.plan"
pub const school: Text = school_file.utf8_lossy()

// Returns a plan's line for a screen that's one square long.
pub fn screen_at(square: Str) -> Text { "screen At{square} at {square} facing south length 1\n" }

pub fn disk_with_plan() -> FakeDisk {
  var disk = FakeDisk.new()
  disk.files["hall.plan"] = copy tidy.bytes
  disk
}
