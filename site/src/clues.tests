import random
import ./gallery { Picture }
import ./game { Game }
import ./grid { neighbors, pixel_at, pixel_count }
import ./helpers { marked, mask_of }
import ./marks { Dam, Marks }
import ./planting { plant }

// Rooms of 6, 12 and 6 pixels, with the rest of the grid sealed off by a double wall.
const three_rooms = """
  ..a....b..##
  ..a....b..##
  ..a....b..##
  ############
  ############
  """

const left_wall = [pixel_at(2, 0), pixel_at(2, 1), pixel_at(2, 2)]
const right_wall = [pixel_at(7, 0), pixel_at(7, 1), pixel_at(7, 2)]
const leak_from_the_middle = Pour { spot: pixel_at(4, 1), marks: Marks {}, area: 12 + 1 + 6 }

fn clues_from(pours: [Pour], gap_count: Size = 1) -> Clues {
  deduce(Regions(mask_of(marked(three_rooms, "#ab"))), gap_count, pours)
}

test "a room that holds clears its walls" {
  clues = clues_from([Pour { spot: 0, marks: Marks {}, area: 6 }])
  expect clues.possible == right_wall[..] and clues.leads.is_empty()
}

test "a number that fits two walls makes one lead of both" {
  expect clues_from([leak_from_the_middle]).leads == [marked(three_rooms, "ab")]
}

test "a later pour settles an earlier one" {
  held = Pour { spot: 0, marks: Marks {}, area: 6 }
  expect clues_from([leak_from_the_middle, held]).leads == [right_wall.list()]
}

test "a leak through both walls makes two leads" {
  both = Pour { spot: 0, marks: Marks {}, area: 6 + 1 + 12 + 1 + 6 }
  expect clues_from([both], gap_count: 2).leads == [left_wall.list(), right_wall.list()]
}

test "pockets of different sizes find a gap in one pour" {
  // This cuts the left room into a pocket of 1 at the top and 2 at the bottom.
  dams = [Dam { from: 0, to: pixel_at(0, 1) }, Dam { from: pixel_at(1, 1), to: pixel_at(1, 1) }]
  pour = Pour { spot: pixel_at(4, 1), marks: Marks { dams: dams.list() }, area: 12 + 1 + 2 }
  expect clues_from([pour]).found() == [pixel_at(2, 2)]
}

fn new_game(picture: Picture, seed: Int) -> Game {
  Game(plant(picture.drawing().rooms, picture.gap_count, seed) else panic("no place for the gaps"))
}

fn clues_of(game: Game) -> Clues { deduce(game.rooms(), game.gap_count(), game.pours) }

test "after any dams and pours, no gap is ruled out and every lead has one" (
  picture: Picture,
  seed: u32,
) {
  set_time_limit(120s)
  var game = new_game(picture, seed), rng = random.new(seed)
  gaps = plant(game.rooms(), picture.gap_count, seed)?.reveal_gaps() else panic("no gaps")

  // The awkward cases are right beside a gap, so half of the dams start there.
  near = gaps.flat_map(gap => neighbors(gap))
  for _ in 0..6 {
    var marks = Marks {}
    for _ in 0..rng.below(5) {
      from = if rng.chance(0.5) { near[rng.below(near.size)] } else { rng.below(pixel_count) }
      marks.dams.push(Dam { from, to: rng.below(pixel_count) })
    }

    if rng.chance(0.3) { marks.patches.push(gaps[0]) }
    game.play(:mark(marks))
    game.play(:pour(rng.below(pixel_count)))
  }

  clues = clues_of(game)
  expect gaps.all(gap => clues.possible.has(gap))
  expect clues.leads.all(lead => overlap(lead, gaps))
}

// Plays as a careful beginner would, by pouring beside half of a lead with all else covered.
fn play_by_halves(edit game: Game) {
  for _ in 0..60 {
    clues = clues_of(game)
    var marks = Marks { patches: clues.found() }
    if marks.patches.size == game.gap_count() {
      game.play(:mark(marks))
      return game.play(:color_in)
    }

    var suspects = clues.possible.filter(pixel => not marks.patches.has(pixel))
    if clues.leads.first_where(lead => lead.size > 1) is some(lead) {
      suspects = lead[..lead.size / 2].filter(pixel => clues.is_one_wall([pixel, lead[0]]))
      others = clues.possible.filter(pixel => not suspects.has(pixel))
      marks.dams = others.map(pixel => Dam { from: pixel, to: pixel })
    }

    game.play(:mark(marks))
    game.play(:pour(best_new_spot(game, suspects)))
  }
}

// A spot that hasn't been tried, in the basin that touches the most suspects. Small basins are
// better, since fewer sums fit them.
fn best_new_spot(game: Game, suspects: [Pixel]) -> Pixel {
  basins = Regions(game.visible_walls())
  sides = suspects.flat_map(pixel => basins.beside(pixel))
  ranked = List
    .filled_by(basins.count(), basin => basin)
    .sorted_by(basin => (-sides.count(it => it == basin), basins.size_of(basin)))
  spots = ranked.map(basin => basins.members[basin][0])
  spots.first_where(spot => game.same_pour(spot) is none) else panic("every spot has been tried")
}

test "the clues lead a careful player to a win" (picture: Picture, seed: u32) {
  set_time_limit(120s)
  var game = new_game(picture, seed)
  play_by_halves(edit game)
  expect game.status == :won and game.spills.is_empty()
}

test "a careful player makes par more often than not" {
  set_time_limit(120s)
  for picture in Picture.all {
    var made = 0
    for seed in 0..15 {
      var game = new_game(picture, seed)
      play_by_halves(edit game)
      if game.score() <= picture.par { made += 1 }
    }

    expect made >= 8
  }
}
