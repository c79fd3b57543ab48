test "the toadstool's rooms have their names, colors and sizes" {
  drawing = Classic.toadstool.drawing()
  names = drawing.swatches.map(it => it.name)
  expect names == ["sky", "cap", "top spot", "left spot", "right spot", "stalk", "grass"]
  expect drawing.swatches[1].color == "#e8483f"
  expect drawing.rooms.members.map(it => it.size) == [692, 281, 32, 21, 20, 126, 230]
}

test "in every picture, each room has a name of its own and space for its label" {
  for picture in Classic.all {
    drawing = picture.drawing()
    expect Set.of(drawing.swatches.map(it => it.name)).size == drawing.rooms.count()
    expect drawing.rooms.members.all(room => room.size >= 12)
  }
}

test "a slip in a picture's file is refused" {
  text = source(:toadstool)
  expect Drawing.parse(text.replace("..c..", ".....")) is none
  expect Drawing.parse(text.replace("..c..", "..cc.")) is none
  expect Drawing.parse(text.replace("..c..", "..z..")) is none
  expect Drawing.parse(text.replace("..c..", "..c.")) is none
}
