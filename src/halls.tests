// Plans that several modules' tests share.

// This has no problems.
pub const tidy = """
  title Room 4

  map
  #########
  #.......#
  #w......#
  #w......#
  #E#####X#
  end

  desk Register at 3,3 facing west length 1
  staff Jo at 4,4
  booth 1 at 6,3 facing north
  box Main at 7,4

  stops Register booth box

  walk Ada from 2,5 ^^*^>>>>*>>vv*v

  """
