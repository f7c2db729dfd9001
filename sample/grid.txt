...####
....###
.....##
#.....#
##.....
###....
####...
