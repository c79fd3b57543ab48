import ./samples { box, design_of }

fn numbered(number: Int) -> Design { design_of("Box {number}", 1, box()) }

fn titles(portfolio: Portfolio) -> List<Text> { portfolio.designs.keys().map(it => it.title) }

test "the shelf takes 24, and the next only once one is deleted" {
  var portfolio = Portfolio()
  for number in 1..=24 { expect portfolio.add(numbered(number), number) }
  expect not portfolio.add(numbered(25), 0) and portfolio.add(numbered(3), 0)
  expect portfolio.designs[numbered(3)].attempt.seed == 3
  portfolio.delete(numbered(2))
  expect portfolio.add(numbered(25), 0)
  expect titles(portfolio)[..3] == ["Box 1", "Box 3", "Box 4"]
  expect titles(json.decode<Portfolio>(json.encode(portfolio))) == titles(portfolio)
}

test "the best score is the lowest of the wins, and goes with its picture" {
  var portfolio = Portfolio()
  expect portfolio.add(numbered(1), 0)
  for won_with in [some(9), some(6), none, some(8)] {
    portfolio.keep(numbered(1), Attempt { seed: 1 }, won_with)
  }

  expect portfolio.designs[numbered(1)].best_score == 6
  portfolio.delete(numbered(1))
  portfolio.keep(numbered(1), Attempt { seed: 1 }, 3)
  expect portfolio == Portfolio()
}

// The first release that had drawn pictures wrote this. packing.tests pins the picture's code.
fn first_save() -> Text {
  code = json.quote("{design_of("Box", 1, box())}")
  `{"designs":{CODE:{"attempt":{"seed":7,"moves":[{"pour":574},`.replace("CODE", code)
    + `{"mark":{"dams":[],"patches":[659]}},"color_in"]},"best_score":1}},"current":`
    + "{code}}"
}

test "an old save still plays back to the same game" {
  portfolio = json.decode<Portfolio>(first_save())
  design = design_of("Box", 1, box())
  expect portfolio.current == design and portfolio.designs[design].best_score == 1
  expect portfolio.designs[design].attempt.replay(:drawn(design)).winning_score() == 1
}
