.................................#......
.................................#......
...................#.............#...b..
........#......................#..#.....
........###..................###...#....
...#....#..##..............##..#....#...
........#....##.########.##....#.....###
........#......#........#......#........
........#......................#........
...a....#..........c...........#........
........#...#####......#####...#........
........#..#.....#....#.....#..#........
.......#..#.......#..#.......#..#.......
.......#..#.d.##..#..#..##.e.#..#.......
.......#..#...##..#..#..##...#..#....#..
..#....#..#.......#..#.......#..#.......
.......#...#.....#....#.....#...#.......
.......##...#####......#####...##.......
.......#.#....................#.#.......
.......#..#.....########.....#..#.......
......#....##....#....#....##....#......
......#......###.#.h..#.###......#......
......#.......#.###..###.#.......#......
......#...f...#...#..#...#...g...#......
......#.......#....##....#.......#......
.......#......#..........#......#.......
.......#......#..........#......#.......
.......#......#..........#......#.......
........#.....#..........#.....#........
.........#...#.....i......#...#.........
.........#...#............#...#.........
..........###..............###..........
##########...##..........##...##########
...............##......##...............
...........j.....######........####.....
....####................................
........................................
########################################
k.......................................
........................................

a #5663b8 night sky
b #fff1b0 moon
c #c48a52 head
d #fffbe8 left eye
e #fffbe8 right eye
f #94603a left wing
g #94603a right wing
h #ffb238 beak
i #f3dcb0 chest
j #8a5a3a branch
k #5663b8 shadow
