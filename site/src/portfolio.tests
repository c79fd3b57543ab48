import ./game { Game }
import ./helpers { at, attempt_of }
import ./samples { box_called, design_of, lattice, owl_called }

fn numbered(number: Int) -> Design { box_called("Box {number}") }

fn titles(portfolio: Portfolio) -> List<Text> { portfolio.designs.keys().map(it => it.title) }

test "the shelf takes 24, and the next only once one is deleted" {
  var portfolio = Portfolio()
  for number in 1..=24 {
    expect portfolio.add(numbered(number), Shuffle { seed: number })
  }

  expect not portfolio.add(numbered(25), Shuffle { seed: 0 })
    and portfolio.add(numbered(3), Shuffle { seed: 0 })
  expect portfolio.designs[numbered(3)].attempt == attempt_of(3)
  portfolio.delete(numbered(2))
  expect portfolio.add(numbered(25), Shuffle { seed: 0 })
  expect titles(portfolio)[..3] == ["Box 1", "Box 3", "Box 4"]
  expect titles(json.decode<Portfolio>(json.encode(portfolio))) == titles(portfolio)
}

test "the best score is the lowest of the wins, and goes with its picture" {
  var portfolio = Portfolio()
  expect portfolio.add(numbered(1), Shuffle { seed: 0 })
  for won_with in [some(9), some(6), none, some(8)] {
    portfolio.keep(numbered(1), attempt_of(1), won_with)
  }

  expect portfolio.designs[numbered(1)].best_score == 6
  portfolio.delete(numbered(1))
  portfolio.keep(numbered(1), attempt_of(1), 3)
  expect portfolio == Portfolio()
}

// The first release that had drawn pictures wrote this. packing.tests pins the picture's code.
fn first_save() -> Text {
  code = json.quote("{box_called("Box")}")
  `{"designs":{CODE:{"attempt":{"seed":7,"moves":[{"pour":574},`.replace("CODE", code)
    + `{"mark":{"dams":[],"patches":[659]}},"color_in"]},"best_score":1}},"current":`
    + "{code}}"
}

test "an old save still plays back to the same game" {
  portfolio = json.decode<Portfolio>(first_save())
  design = box_called("Box")
  expect portfolio.current == design and portfolio.designs[design].best_score == 1
  expect portfolio.designs[design].attempt.replay(:drawn(design)).winning_score() == 1
}

fn shelf_of(designs: [Design]) -> Portfolio {
  var portfolio = Portfolio()
  for seed, design in designs { expect portfolio.add(design, Shuffle { seed }) }
  portfolio
}

test "a renamed picture keeps its place, its won game and its best score, through a save" {
  var portfolio = json.decode<Portfolio>(first_save())
  design = box_called("Box")
  expect portfolio.add(numbered(2), Shuffle { seed: 2 })
  won = portfolio.designs[design].attempt.replay(:drawn(design))
  renamed = portfolio.rename(design, "  Crate ")
  expect renamed == box_called("Crate")

  loaded = json.decode<Portfolio>(json.encode(portfolio))
  expect titles(loaded) == ["Crate", "Box 2"] and loaded.current == renamed
  expect loaded.designs[renamed].attempt.replay(:drawn(renamed)) == won
  expect loaded.designs[renamed].best_score == 1
}

test "a title is refused if it's blank or makes two pictures one, and the same one does nothing" {
  hibou = owl_called("Hibou")
  var portfolio = shelf_of([numbered(1), numbered(2), hibou])
  before = json.encode(portfolio)
  expect portfolio.rename(numbered(1), " \t\u{3000}") fails Refusal.no_title
  expect portfolio.rename(numbered(1), "Box 2 ") fails Refusal.already_there
  expect portfolio.rename(hibou, "Owl") fails Refusal.already_there
  expect portfolio.rename(numbered(3), "Box 4") fails Refusal.gone
  expect portfolio.rename(numbered(1), " Box 1") == numbered(1)
  expect json.encode(portfolio) == before

  _ = portfolio.rename(hibou, "Box 2")
  _ = portfolio.rename(numbered(1), "Owl")
  expect titles(portfolio) == ["Owl", "Box 2", "Box 2"]
}

test "any typing that isn't blank makes a title" (typed: Text) {
  var portfolio = shelf_of([numbered(1)])
  if tidy(typed, 24).is_empty() { return }
  expect portfolio.rename(numbered(1), typed).title == tidy(typed, 24)
}

type Choice = Int where 0 <= it < 4

test "renaming changes a title in a plain list, and no game" (renames: List<(Choice, Choice)>) {
  set_time_limit(120s)

  // The first three are alike but for their titles.
  var names: List<Text> = ["A", "B", "C", "A"]
  var portfolio = shelf_of([
    box_called("A"),
    box_called("B"),
    box_called("C"),
    design_of("A", 4, lattice()),
  ])
  for seed, design in portfolio.designs.keys() {
    portfolio.keep(design, attempt_of(seed, moves: [:pour(at(15, 15))]), 10 + seed)
  }

  before = games(portfolio)
  for (index, letter) in renames {
    name = ["A", "B", "C", "D"][letter]
    design = portfolio.designs.keys()[index]
    if index < 3 and names[index] != name and names[..3].has(name) {
      expect portfolio.rename(design, name) fails Refusal.already_there
    } else {
      _ = portfolio.rename(design, name)
      names[index] = name
    }

    expect titles(portfolio) == names
  }

  expect games(portfolio) == before and portfolio.current == portfolio.designs.keys()[3]
}

fn games(portfolio: Portfolio) -> List<(Game, Int?)> {
  portfolio.designs.map((design, kept) => (kept.attempt.replay(:drawn(design)), kept.best_score))
}

test "a picture is found by its id under any title, even once another has taken its old one" {
  var portfolio = json.decode<Portfolio>(first_save())
  for design in [box_called("Box"), numbered(1)] {
    expect portfolio.add(design, Shuffle { seed: 0 })
    id = portfolio.id_of(:drawn(design)) else panic("it's not on the shelf")
    renamed = portfolio.rename(design, "Old {design.title}")
    portfolio.keep(renamed, attempt_of(1), none)
    expect portfolio.add(design, Shuffle { seed: 0 }) and portfolio.with_id(id) == renamed
    portfolio.delete(renamed)
    expect portfolio.with_id(id) is none
  }
}

test "a bookmark follows a rename, and takes the new id of a picture that was added again" {
  var portfolio = shelf_of([numbered(1)])
  first = portfolio.bookmark(:drawn(numbered(1)))
  renamed = portfolio.rename(numbered(1), "Crate")
  expect portfolio.add(numbered(1), Shuffle { seed: 0 })
  expect portfolio.find_again(first) == Bookmark { picture: :drawn(renamed), id: first.id }

  second = portfolio.bookmark(:drawn(numbered(1)))
  for design in [renamed, numbered(1)] { portfolio.delete(design) }
  expect portfolio.find_again(second) == Bookmark { picture: second.picture, id: none }
  expect portfolio.add(numbered(1), Shuffle { seed: 0 })
  expect second.id != first.id and portfolio.find_again(second) == first
}
