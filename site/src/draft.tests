import ./clues { deduce }
import ./deal { Seed }
import ./grid { pixels_in }
import ./helpers { at, dealt, gaps_in, scribble }
import ./marks { Marks }

test "a draft without faults can be shared, dealt and won" (
  shape: Int,
  title: Text,
  name: Text,
  gap_count: GapCount,
  seed: Seed,
) {
  set_time_limit(120s)
  var sketch = Sketch()
  sketch.stroke(pixels_in(scribble(shape, 3 + shape.floor_mod(14))), true)
  sketch.name_room(0, name)
  draft = Draft { sketch, title, gap_count }
  design = draft.finish() else return
  expect Design.read("{design}") == design

  // Rooms this small and crowded are new to the sums, which mustn't rule a real gap out.
  deal = dealt(:drawn(design), seed)
  var game = deal.start()
  for room in design.drawing.rooms.members { game.play(:pour(room[0])) }
  gaps = gaps_in(deal)
  clues = deduce(design.drawing.rooms, gap_count, game.pours)
  expect gaps.size == gap_count and gaps.all(gap => clues.possible.has(gap))
  expect clues.leads.all(lead => lead.any(pixel => gaps.has(pixel)))

  game.play(:mark(Marks { patches: gaps.sorted() }))
  game.play(:color_in)
  expect game.status == :won
}

test "spaces alone aren't a title, and don't make a picture different" {
  var sketch = Sketch()
  sketch.stroke([at(2, 1), at(1, 2)], true)
  expect Draft { sketch, title: "  " }.faults() == [:no_title]
  plain = Draft { sketch, title: "Nook" }.finish()
  sketch.name_room(1, "room 2 ")
  expect plain is not none and Draft { sketch, title: " Nook " }.finish() == plain
}
