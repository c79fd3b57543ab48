part of coloring

// What `color_in` claims holds of the paint that has been poured so far.
spec fn is_sound_so_far(drawing: Drawing, walls: Mask, washes: [Wash], is_wet: Mask) -> Bool {
  (every pixel: Pixel {
    if is_wet[pixel] { is_painted(washes, pixel) }
  })
    and (every wash in washes {
      every pixel in wash.pixels { not walls[pixel] }
    })
    and if separates(drawing.rooms.walls, walls) {
      every wash in washes { keeps_to_its_rooms(drawing, wash) }
    }
}

spec fn are_all_done(rooms: Regions, order: [Int], walls: Mask, is_wet: Mask) -> Bool {
  every room in order {
    every pixel in rooms.members[room] { walls[pixel] or is_wet[pixel] }
  }
}

proof fn every_room_is_done(rooms: Regions, order: [Int], walls: Mask, is_wet: Mask) {
  require is_permutation(order, range_list(0, rooms.count()))
  require are_all_done(rooms, order, walls, is_wet)
  claim every pixel: Pixel { rooms.walls[pixel] or walls[pixel] or is_wet[pixel] }

  prove every room in 0..rooms.count() {
    every pixel in rooms.members[room] { walls[pixel] or is_wet[pixel] }
  }
}
