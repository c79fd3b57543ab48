........................................
...................##...................
.................##..##......#..........
....#####........#....#..............#..
...#.....#......#......#................
..#..c....#....#........#...............
..#.......#....#...b....#...............
..#########....#........#.......###.....
..#.......#...#..........#.....#...#....
..#..d....#...############....#.....#...
...#.....#....#..........#....#..e..#...
....#####.....#..........#....#.....#...
.............#....####....#....#...#....
.............#...#....#...#.....###.....
.............#..#......#..#.............
.............#..#..g...#..#.............
.......a.....#..#......#..#.............
.............#..#......#..#.............
.............#...#....#...#.............
...#.........#....####....#.............
.............#............#.............
............##............##........#...
...........#.#..f.........#.#...........
..........#..#............#..#..........
.........#...#............#...#.........
........#....##############....#........
.......#.....#............#.....#.......
.......#..h..#.j..........#..i..#.......
.......#.....#............#.....#.......
.......#....################....#.......
.......#...#...#.#....#.#...#...#.......
.......#..#...#..#.l..#..#...#..#.......
.......###....#..#....#..#....###.......
.......#......#.k.#..#...#......#.....##
...............#..#..#..#.........####..
................#..##..#........##......
...#.............#....#........#........
.................#....#.......#......m..
..................#..#.......#..........
...................##.......#...........

a #4a4fa8 space
b #e8483f nose
c #59c2b0 planet top
d #f7a8c4 planet base
e #ffd23f sun
f #f6f3ee hull
g #8fdcf5 porthole
h #e8483f left fin
i #e8483f right fin
j #5a8fe0 band
k #ff7a33 flame
l #ffe066 core
m #d9dbe8 moon
