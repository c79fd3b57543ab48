import test_tabs { open_tab }
import ./grid { pixel_at }
import ./player { board, color_of }

with test_tabs

test "the board shows the outline and the size of each room" {
  tab = open_tab("/")
  expect color_of(tab, pixel_at(16, 4)) == "#26223d"
  expect color_of(tab, pixel_at(15, 4)) == "#fffdf7"
  expect tab.name_of(board()) == "Toadstool, with areas of 692, 281, 32, 21, 20, 126, 230"
}
