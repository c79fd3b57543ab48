.................................#......
.................................#......
.................######..........#...b..
..............####....####........#.....
....a.......###..#....#..###.......#....
...........#.#...#....#...#.#.......#...
..........#..#...#....#...#..#.......###
.........#..#...#......#...#..#.........
........#...#.d.#......#.e.#...#........
........#...#...#..c...#...#...#........
........#..#....#......#....#..#........
.......#...#....#......#....#...#.......
.......#.f.#....#......#....#.g.#.......
.......#...#....#......#....#...#.......
.......#...#....#......#....#...#.......
.......#...#....#......#....#...#.......
........#..#....#......#....#..#........
........#..#....#......#....#..#........
........#..#....#......#....#..#........
.........#..#...#......#...#..#.........
..........#.#...#......#...#.#..........
...........##...#......#...##...........
......#.....##...#....#...##.......#.#..
....##.##....#...#....#...#.........#...
...#.....#...##..#....#..##.............
###...h..#....#..#....#..#.....#.#......
..........##...#.#....#.#.......#.......
............#...########................
#############...#......#................
................#.i....#................
................#......#................
...............##########............###
...............#........#.........###...
######..........#.j....#........##......
......####......#......#......##........
..........##....#......#.....#..........
..l.........#...########....#.......k...
.............##............#............
...............#...........#............
...............#..........#.............

a #ffd9b8 sky
b #ffc93f sun
c #ffe066 yellow panel
d #ff9d3c orange panel
e #3f9be0 blue panel
f #e8483f red panel
g #8a63d2 violet panel
h #ffffff cloud
i #ffd9b8 ropes
j #b9793f basket
k #a5cf7a far hill
l #62b36b near hill
