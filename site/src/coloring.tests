import ./gallery { Picture }
import ./grid { pixel_at }

test "a whole outline gives each room its own color" (picture: Picture) {
  drawing = picture.drawing()
  washes = color_in(drawing, drawing.rooms.walls)
  for room, pixels in drawing.rooms.members {
    expect washes.any(
      it => it.pixels.sorted() == pixels.sorted() and it.color == drawing.swatches[room].color
    )
  }
}

test "a room that patches have cut in two is colored on both sides" {
  drawing = Picture.toadstool.drawing()
  var walls = copy drawing.rooms.walls
  for x in 15..25 { walls[pixel_at(x, 24)] = true }
  stalk = color_in(drawing, walls).filter(wash => wash.color == "#fbeed2")
  expect stalk.map(wash => wash.pixels.size).sorted() == [10, 106]
}
