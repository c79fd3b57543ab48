import ./helpers { at, marked, mask_of }
import ./marks { Dam }
import ./samples { two_rooms }

const gap = at(4, 2)
const dam_on_the_wall = Dam { from: at(4, 1), to: at(4, 3) }

fn after(moves: [Move]) -> Game {
  rooms = Regions(mask_of(marked(two_rooms, "#o")))
  var game = Game(Puzzle.of(rooms, [gap]) else panic("it's a gap"))
  for move in moves { game.play(move) }
  game
}

fn areas(game: Game) -> List<Size> { game.pours.map(pour => pour.area) }

test "a dam holds the leak only while it's there" {
  dammed = Marks { dams: [dam_on_the_wall] }
  game = after([:mark(dammed), :pour(0), :mark(Marks {}), :pour(0)])
  expect areas(game) == [9, 22]
}

test "a patch holds trial paint too" {
  expect areas(after([:mark(Marks { patches: [gap] }), :pour(0)])) == [9]
}

test "the outline refuses paint at a gap, just as it does elsewhere" {
  expect after([:pour(gap), :pour(at(4, 1))]).pours.is_empty()
}

test "asking the same question again is free" {
  expect after([:pour(0), :pour(1), :color_in, :color_in]).score() == 2
}

test "a room that only the leak joins to an earlier pour is a new question" {
  expect areas(after([:pour(0), :pour(5)])) == [22, 22]
}

test "dams don't count when the picture is colored in" {
  game = after([:mark(Marks { dams: [dam_on_the_wall] }), :color_in])
  expect game.status == :playing and game.spills.size == 1
}

test "spare patches still win, and each adds to the score" {
  game = after([:pour(0), :mark(Marks { patches: dam_on_the_wall.pixels() }), :color_in])
  expect game.status == :won and game.score() == 1 + 2
}

test "giving up shows the gaps, and ends the game" {
  expect after([]).revealed() is none
  game = after([:give_up, :mark(Marks { patches: [gap] }), :color_in])
  expect game.status == :given_up and game.revealed()?.reveal_gaps() == [gap]
}
