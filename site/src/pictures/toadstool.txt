........................................
........................................
........................................
........................................
................########................
.............###........###.............
...........##..............##...........
..........#.......####.......#..........
........##.......#....#.......##........
.......#........#......#........#.......
.......#........#..c...#........#.......
......#.........#......#.........#......
.....#....###...#......#..........#.....
.....#...#...#...#....#....####...#.....
....#...#.....#...####....#....#...#....
....#...#..d..#..........#..e...#..#....
....#...#.....#..........#......#..#....
....#....#...#............#....#...#....
....#.....###.....b........####....#....
....##............................##....
......##........................##......
........#####..............#####........
.............##############.............
..............#..........#..............
..............#..........#..............
..............#..........#..............
.....a........#..#....#..#..............
..............#..#....#..#..............
..............#..........#..............
..............#..........#..............
..............#...#..#...#..............
...........###.....##.....###...........
....#######..#..f.........#..#######....
####.........#............#.........####
.............#............#.............
..............###......###..............
.........g.......######.................
........................................
........................................
........................................

a #cdeaf7 sky
b #e8483f cap
c #fffaf0 top spot
d #fffaf0 left spot
e #fffaf0 right spot
f #fbeed2 stalk
g #7cc463 grass
