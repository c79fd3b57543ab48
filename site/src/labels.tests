import ./gallery { Classic }
import ./grid { pixel_at }
import ./helpers { marked, mask_of }

test "a label goes in the middle of a room" {
  sketch = """
    .....#
    .....#
    .....#
    ######
    """
  labels = labels_for(Regions(mask_of(marked(sketch, "#"))))
  expect labels[0] == Label { at: pixel_at(2, 1), size: 15 }
}

test "every label is inside its own room, even one with holes in it" (picture: Classic) {
  rooms = picture.drawing().rooms
  for room, label in labels_for(rooms) { expect rooms.region_of[label.at] == room }
}
