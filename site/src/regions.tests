import ./helpers { at, marked, mask_of }

const two_cells = """
  ..#...#
  ..#...#
  #######
  """

test "regions are numbered in reading order, and have their sizes" {
  regions = Regions(mask_of(marked(two_cells, "#")))
  expect regions.members.map(it => it.size) == [4, 6, pixel_count - 21]
  expect regions.region_of[at(5, 2)] == 1
  expect regions.region_of[at(3, 2)] is none
}

test "a wall is beside the regions that share an edge with it" {
  regions = Regions(mask_of(marked(two_cells, "#")))
  expect regions.beside(at(3, 1)) == [0, 1]
  expect regions.beside(at(7, 3)) == [2]

  // Both cells only meet this pixel at its corners.
  expect regions.beside(at(3, 3)) == [2]
}
