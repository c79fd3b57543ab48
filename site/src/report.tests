import ./clues { deduce }
import ./gallery { Classic }
import ./helpers { at }
import ./marks { Dam, Marks }
import ./samples { box, drawing_of }

// The owl's head has 182 pixels, each eye 34 and each wing 63.
fn workings_for(area: Size) -> List<Text> {
  drawing = Classic.owl.drawing()
  pour = Pour { spot: at(20, 9), marks: Marks {}, area }
  workings(Naming { drawing, uses_the: true }, deduce(drawing.rooms, 3, [pour]).read(pour), area)
}

test "twin rooms give a sum each" {
  expect workings_for(182 + 34 + 1)
    == ["217 = 182 + 34 (left eye) + 1 gap", "or 182 + 34 (right eye) + 1 gap"]
}

test "past two sums, the rest are counted" {
  expect workings_for(182 + 34 + 63 + 2).last() == "or 2 other sums"
}

test "a room without a name isn't called the room 2" {
  naming = Naming { drawing: drawing_of(box()), uses_the: false }
  whole = Pour { spot: at(15, 15), marks: Marks {}, area: 1565 }
  expect report_on(naming, whole).verdict() == "Room 2 holds 64, so 1501 leaked out."
  dams = [Dam { from: at(14, 11), to: at(14, 20) }].list()
  expect report_on(naming, Pour { ..whole, marks: Marks { dams }, area: 40 }).verdict()
    == "That part of room 2 holds exactly that, so nothing leaked."
}
