######################
#.....................
#.....................
#.....................
#....##############...
#....##############...
#.....................
#................##...
#................##...
#....##############...
#....##############...
#.....................
#.....................
#.....................
#.....................
######################
