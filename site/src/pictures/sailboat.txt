........................................
...................#######..............
...................#......#.....###.....
.......##..........#.b.....#..##...##...
.....##..##........#......#...#.....#...
.....#....#........#######...#.......#..
..###..d...#.......#.........#...c...#..
.#..........#......##........#.......#..
.#...........#.....#.#........#.....#...
.#############.....#.#........##...##...
..................##..#.........###.....
.................#.#...#................
................#..#....#...............
................#..#....#...............
...............#...#.....#..............
.....a........#....#......#.............
.............#.....#.......#............
............#......#........#...........
...........#.......#........#...........
..........#........#.........#..........
.........#.....f...#....e.....#.........
.........#.........#...........#........
........#..........#............#.......
.......#...........#............#.......
......#............#.............#......
.....##############################.....
...................#....................
...................#....................
....################################....
.....#............................#.....
......#..........................#......
......##....g...................#...####
##..##..#......................#..##....
..##.....#....................#.##......
..........####################..........
........................................
................................####....
....####..h.......####..................
........................................
........................................

a #bfe4f8 sky
b #e8483f flag
c #ffd23f sun
d #ffffff cloud
e #fff7e6 mainsail
f #ff9d5c jib
g #c2513b hull
h #3a8fd4 sea
