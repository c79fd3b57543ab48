import ./clues { deduce }
import ./gallery { Picture }
import ./grid { pixel_at }
import ./marks { Marks }

// The owl's head has 182 pixels, each eye 34 and each wing 63.
fn workings_for(area: Size) -> List<Text> {
  drawing = Picture.owl.drawing()
  pour = Pour { spot: pixel_at(19, 8), marks: Marks {}, area }
  workings(drawing, deduce(drawing.rooms, 3, [pour]).read(pour), area)
}

test "twin rooms give a sum each" {
  expect workings_for(182 + 34 + 1)
    == ["217 = 182 + 34 (left eye) + 1 gap", "or 182 + 34 (right eye) + 1 gap"]
}

test "past two sums, the rest are counted" {
  expect workings_for(182 + 34 + 63 + 2).last() == "or 2 other sums"
}
