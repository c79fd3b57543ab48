........................................
........................................
....###.........................##......
...#...#.......................#..#.....
..#.....#.....................#.c..#....
..#..b..#........###..........#....#....
..#.....#.......#...######.....#..#.....
...#...#........#.d......#......##......
....###........#.........#..............
..............#..........#..............
.............########....#..............
..........#####.....######........####..
.........##....#....#...##.......#...#..
.......##..#.f.#.....#...###....#....#..
......#....#...#.....#.g.#..#..#....#...
.....#.....#...#.....#...#...#.#....#...
.....#..##..#...#.....#...#..##.....#...
....#...##..#...#.....#...#...#.....#...
....#.......#...#..e..#...#.j.#..h..#...
....#.......#...#.....#...#...#.....#...
....#....i..#...#.....#...#...#.....#...
....#.......#...#.....#...#...#.....#...
.....###....#...#.....#...#..##.....#...
.....#.....#...#.....#...#...#.#....#...
......#....#...#.....#...#..#..#....#...
.......##..#...#.....#...###....#....#..
.........##....#....#...##.......#...#..
..........#####.....#####.........####..
..............#######..#................
.................#...k..#...............
.....a............#.....#...............
..................#..####...............
...................##............#####..
...............................##.....##
................#########.....#.........
##..........####.........###.#..........
..##########................#......l....
..................m.........#...........
............................#...........
............................#...........

a #58bfe0 water
b #d6f4ff big bubble
c #d6f4ff bubble
d #f2672e top fin
e #ff8c2e belly
f #fffaf0 front stripe
g #fffaf0 rear stripe
h #f2672e tail
i #ff8c2e head
j #ff8c2e rear
k #f2672e low fin
l #a59bc4 rock
m #f2d9a0 sand
