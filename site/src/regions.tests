import ./grid { pixel_at }
import ./helpers { marked, mask_of }

const two_cells = """
  ..#...#
  ..#...#
  #######
  """

test "regions are numbered in reading order, and have their sizes" {
  regions = Regions(mask_of(marked(two_cells, "#")))
  expect regions.members.map(it => it.size) == [4, 6, pixel_count - 21]
  expect regions.region_of[pixel_at(4, 1)] == 1
  expect regions.region_of[pixel_at(2, 1)] is none
}

test "a wall is beside the regions that share an edge with it" {
  regions = Regions(mask_of(marked(two_cells, "#")))
  expect regions.beside(pixel_at(2, 0)) == [0, 1]
  expect regions.beside(pixel_at(6, 2)) == [2]

  // Both cells only meet this pixel at its corners.
  expect regions.beside(pixel_at(2, 2)) == [2]
}
