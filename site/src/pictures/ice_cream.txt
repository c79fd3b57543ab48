........................................
....................##..................
..................###..........#........
.................#...#........#.#.......
................#.....#.......#..##.....
................#..b..#......#.....#....
......a.........#.....#.....#..c..#.....
...............#.#...#.##..#.....#......
..............#...###....#.#.....#......
.............#............#.....#.......
.............#............#....#........
.............#.....d......#...#.........
............#..............#..#.........
...........######......#######..........
..........#......#....#......#..........
........##........####........##........
........#..........#...........#........
.......#............#...........#.......
.......#.....e......#....f......#.......
.......#............#...........#.......
.......#............#...........#.......
.......#............#...........#.......
........#..........#...........#........
........########################........
............#..............#............
............#..............#............
.............#...#....#...#.............
.............#............#.............
..............#...#..#...#..............
..............#....##....#..............
...............#........#...............
...............#........#...............
###############.#..g...#.###############
................#......#................
.................#....#.................
..................#..#..................
.............h....#..#..................
...................##...................
...................##...................
........................................

a #d9d0f7 wall
b #df2c4a cherry
c #f7d488 wafer
d #fff4d6 vanilla
e #ff9bb5 strawberry
f #93e0b8 mint
g #e5a85c cone
h #8fd3e8 counter
