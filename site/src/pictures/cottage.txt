........#...............................
........#...............................
........#...............................
...a....#...............................
.......#................................
.......#.......................#.#......
......#........##....#####......#.......
....##........#..#...#...#..............
####.........#....#..#.d.#.........#.#..
............#......#.#...#..........#...
...........#........#....#..............
..........#..........#...#....b.........
.........#....####....#..#..............
.........#...#....#...#..#..............
........#....#.e..#....#.#..............
.......#.....#....#.....##.......###....
......#...c...####.......#......#...#...
.....#....................#....#.....#..
....#......................#...#.....#..
...##########################..#.....#..
....#......................#...#.....#..
....#.g....................#...#.....#..
....#......................#..#.......#.
....#..#######..##########.#..#...f...#.
....#..#.....#..#...#....#.#..#.......#.
....#..#.....#..#.i.#.j..#.#...#.....#..
....#..#..h..#..#...#....#.#...##...##..
....#..#.....#..#...#....#.#....#####...
....#..#.....#..#...#....#.#....#...#...
....#..#...#.#..##########.#....#.k.#...
....#..#.....#.............#....#...#...
....#..#.....#.............#....#...#...
....#..#.....#.............#....#...#...
#####..#.....#.............######...####
....########################....#...#...
.......#......#.................#####...
.......#......#.........................
..l....#..n....#......#....m..#.........
.......#.......#........................
.......#........#.......................

a #ffd23f sun
b #c6e8fa sky
c #de5b43 roof
d #a8574a chimney
e #ffdf6b attic
f #3f9e5a tree
g #ffe9b8 wall
h #3f7fc4 door
i #a9dcf2 left pane
j #a9dcf2 right pane
k #96633c trunk
l #83c760 left lawn
m #83c760 right lawn
n #e6cfa0 path
