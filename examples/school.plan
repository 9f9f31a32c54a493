title Ashgrove School hall
note Each square is about 75 cm. The pillar at 11,6 holds up the balcony.

map
######################
#....................#
#....................#
#....................#
#....................#
#.........#..........#
#....................#
#..w.................#
X..w.................#
#..w.................#
#..wwww..............#
######E###############
end

desk Register at 3,6 facing south length 3
staff Priya at 4,5
booth 1 at 15,3 facing north
booth 2 at 9,3 facing south
box Main at 19,9
staff Tom at 14,10
screen Tall at 17,8 facing east length 3
screen Spare at 20,2 facing south length 2

stops Register booth box

walk Ada from 7,12 ^<<<^^^^*>>>>>>>>>^^^^^>>*>vvvvv>>>v*^<<<vv<<<<<<<<<<<<<<<
