import random
import ./gallery { Classic }
import ./game { Game }
import ./grid { neighbors, pixel_count, pixels_in, side }
import ./flood { fill }
import ./helpers { at, column_and_row, marked, mask_of }
import ./marks { Dam, Marks }
import ./planting { plant }
import ./puzzle { Puzzle }

// Rooms of 6, 12 and 6 pixels, with the rest of the grid sealed off by a double wall.
const three_rooms = """
  ..a....b..##
  ..a....b..##
  ..a....b..##
  ############
  ############
  """

const left_wall = [at(3, 1), at(3, 2), at(3, 3)]
const right_wall = [at(8, 1), at(8, 2), at(8, 3)]
const leak_from_the_middle = Pour { spot: at(5, 2), marks: Marks {}, area: 12 + 1 + 6 }

fn clues_from(pours: [Pour], gap_count: Size = 1) -> Clues {
  deduce(Regions(mask_of(marked(three_rooms, "#ab"))), gap_count, pours)
}

test "a room that holds clears its walls" {
  clues = clues_from([Pour { spot: 0, marks: Marks {}, area: 6 }])
  expect clues.possible == right_wall[..] and clues.leads.is_empty()
}

test "a number that fits two walls makes one lead of both" {
  expect clues_from([leak_from_the_middle]).leads == [marked(three_rooms, "ab")]
}

test "a later pour settles an earlier one" {
  held = Pour { spot: 0, marks: Marks {}, area: 6 }
  expect clues_from([leak_from_the_middle, held]).leads == [right_wall.list()]
}

test "a leak through both walls makes two leads" {
  both = Pour { spot: 0, marks: Marks {}, area: 6 + 1 + 12 + 1 + 6 }
  expect clues_from([both], gap_count: 2).leads == [left_wall.list(), right_wall.list()]
}

test "pockets of different sizes find a gap in one pour" {
  // This cuts the left room into a pocket of 1 at the top and 2 at the bottom.
  dams = [Dam { from: 0, to: at(1, 2) }, Dam { from: at(2, 2), to: at(2, 2) }]
  pour = Pour { spot: at(5, 2), marks: Marks { dams: dams.list() }, area: 12 + 1 + 2 }
  expect clues_from([pour]).found() == [at(3, 3)]
}

test "a door isn't pink if some sum does without it" {
  doors = [Door { basins: [0], pixels: [1, 2] }, Door { basins: [0], pixels: [3] }]
  sums = [Sum { basins: [0], doors: [0, 0] }, Sum { basins: [0], doors: [0, 1] }]
  expect leads_from(doors, sums) == [[1, 2]]
}

fn new_game(picture: Classic, seed: Int) -> Game {
  Game(plant(picture.drawing().rooms, picture.gap_count, seed) else panic("no place for the gaps"))
}

fn clues_of(game: Game) -> Clues { deduce(game.rooms(), game.gap_count(), game.pours) }

test "after any dams and pours, no gap is ruled out and every lead has one" (
  picture: Classic,
  seed: u32,
) {
  set_time_limit(120s)
  var game = new_game(picture, seed), rng = random.new(seed)
  gaps = plant(game.rooms(), picture.gap_count, seed)?.reveal_gaps() else panic("no gaps")

  // The awkward cases are right beside a gap, so half of the dams start there.
  near = gaps.flat_map(gap => neighbors(gap))
  for _ in 0..6 {
    var marks = Marks {}
    for _ in 0..rng.below(5) {
      from = if rng.chance(0.5) { near[rng.below(near.size)] } else { rng.below(pixel_count) }
      marks.dams.push(Dam { from, to: rng.below(pixel_count) })
    }

    if rng.chance(0.3) { marks.patches.push(gaps[0]) }
    game.play(:mark(marks))
    game.play(:pour(rng.below(pixel_count)))
  }

  clues = clues_of(game)
  expect gaps.all(gap => clues.possible.has(gap))
  expect clues.leads.all(lead => overlap(lead, gaps))
}

// Expects all that the page tells the player to be true of this puzzle.
fn expect_true_clues(puzzle: Puzzle, pours: [Pour]) {
  gaps = puzzle.reveal_gaps()
  clues = deduce(puzzle.rooms, gaps.size, pours)
  expect gaps.all(gap => clues.possible.has(gap))
  expect clues.leads.all(lead => lead.any(pixel => gaps.has(pixel)))
  expect clues.found().all(pixel => gaps.has(pixel))

  // The tip counts each lead as a different gap.
  pink = clues.leads.flat_map(lead => lead)
  expect Set.of(pink).size == pink.size

  // One of the sums that are offered for a pour is what really happened.
  for pour in pours {
    reading = clues.read(pour)
    sums = reading.sums else continue
    wet = fill(puzzle.real_walls(pour.marks.mask()), pour.spot)
    wet_basins = Set.of(wet.filter_map(pixel => reading.basins.region_of[pixel]))
    wet_gaps = gaps.count(gap => wet.has(gap))
    expect sums.any(sum => Set.of(sum.basins) == wet_basins and sum.doors.size == wet_gaps)
  }
}

fn pixel_near(edit rng: random.Rng, pixel: Pixel, reach: Int) -> Pixel {
  (x, y) = column_and_row(pixel)
  (across, down) = (rng.between(-reach, reach), rng.between(-reach, reach))
  at((x + across).clamp(1, side), (y + down).clamp(1, side))
}

// Short dams and a few patches, which cut the rooms round a pixel into small pockets.
fn pockets_round(edit rng: random.Rng, pixel: Pixel) -> Marks {
  var marks = Marks {}
  for _ in 0..rng.below(9) {
    marks.draw_dam(Dam { from: pixel_near(edit rng, pixel, 4), to: pixel_near(edit rng, pixel, 4) })
  }

  for _ in 0..rng.below(3) { marks.toggle_patch(pixel_near(edit rng, pixel, 1)) }
  marks
}

test "the clues stay true after each pour in the rooms and pockets round a gap" (
  picture: Classic,
  seed: u32,
) {
  set_time_limit(120s)
  puzzle = plant(picture.drawing().rooms, picture.gap_count, seed) else panic("no gaps")
  var game = Game(puzzle), rng = random.new(seed)
  for _ in 0..10 {
    // Pockets round a sound pixel matter too, since those must not turn pink.
    targets = if rng.chance(0.75) { puzzle.reveal_gaps() } else { gap_places(puzzle.rooms) }
    target = targets[rng.below(targets.size)]
    game.play(:mark(pockets_round(edit rng, target)))
    beside = neighbors(target).filter(pixel => not game.visible_walls()[pixel])
    game.play(:pour(rng.choice(beside) else pixel_near(edit rng, target, 2)))
    expect_true_clues(puzzle, game.pours)
  }
}

// Rooms of 4, 4, 2 and 2 pixels in a ring, and the rest of the grid, which is beside one of them.
// They're so small that many sums come to the same number.
const ring_of_rooms = """
  ..#..##
  ..#..##
  #######
  ..#..#.
  ######.
  ######.
  """

// Every puzzle that has this many gaps, in these rooms.
fn all_puzzles(rooms: Regions, gap_count: Size) -> List<Puzzle> {
  var choices: List<List<Pixel>> = [[]]
  for _ in 0..gap_count {
    choices = choices.flat_map(gaps => {
      later = pixels_in(rooms.walls).filter(pixel => gaps.all(gap => gap < pixel))
      later.map(pixel => gaps + [pixel]).filter(longer => Puzzle.of(rooms, longer) is not none)
    })
  }

  choices.filter_map(gaps => Puzzle.of(rooms, gaps))
}

test "in a small world, the clues are true of every puzzle, with a dam on any one pixel" {
  set_time_limit(120s)
  rooms = Regions(mask_of(marked(ring_of_rooms, "#")))

  // The five walls have 2, 2, 2, 1 and 1 places, and each can have one gap.
  (gap_count, puzzle_count) = each((1, 8), (2, 25), (3, 38), (4, 28))
  puzzles = all_puzzles(rooms, gap_count)
  expect puzzles.size == puzzle_count

  for puzzle in puzzles {
    for dammed in marked(ring_of_rooms, ".") + gap_places(rooms) {
      var game = Game(puzzle)
      game.play(:mark(Marks { dams: [Dam { from: dammed, to: dammed }] }))
      for basin in Regions(game.visible_walls()).members { game.play(:pour(basin[0])) }

      // A lone pour leaves the most sums open, and all of them together draw the most conclusions.
      for pour in game.pours { expect_true_clues(puzzle, [pour]) }
      expect_true_clues(puzzle, game.pours)
    }
  }
}

// Plays as a careful beginner would, by pouring beside half of a lead with all else covered.
fn play_by_halves(edit game: Game) {
  for _ in 0..60 {
    clues = clues_of(game)
    var marks = Marks { patches: clues.found() }
    if marks.patches.size == game.gap_count() {
      game.play(:mark(marks))
      return game.play(:color_in)
    }

    var suspects = clues.possible.filter(pixel => not marks.patches.has(pixel))
    if clues.leads.first_where(lead => lead.size > 1) is some(lead) {
      suspects = lead[..lead.size / 2].filter(pixel => clues.is_one_wall([pixel, lead[0]]))
      others = clues.possible.filter(pixel => not suspects.has(pixel))
      marks.dams = others.map(pixel => Dam { from: pixel, to: pixel })
    }

    game.play(:mark(marks))
    game.play(:pour(best_new_spot(game, suspects)))
  }
}

// A spot that hasn't been tried, in the basin that touches the most suspects. Small basins are
// better, since fewer sums fit them.
fn best_new_spot(game: Game, suspects: [Pixel]) -> Pixel {
  basins = Regions(game.visible_walls())
  sides = suspects.flat_map(pixel => basins.beside(pixel))
  ranked = List
    .filled_by(basins.count(), basin => basin)
    .sorted_by(basin => (-sides.count(it => it == basin), basins.size_of(basin)))
  spots = ranked.map(basin => basins.members[basin][0])
  spots.first_where(spot => game.same_pour(spot) is none) else panic("every spot has been tried")
}

test "the clues lead a careful player to a win" (picture: Classic, seed: u32) {
  set_time_limit(120s)
  var game = new_game(picture, seed)
  play_by_halves(edit game)
  expect game.status == :won and game.spills.is_empty()
}

test "a careful player makes par more often than not" {
  set_time_limit(120s)
  for picture in Classic.all {
    var made = 0
    for seed in 0..15 {
      var game = new_game(picture, seed)
      play_by_halves(edit game)
      if game.score() <= picture.par { made += 1 }
    }

    expect made >= 8
  }
}
