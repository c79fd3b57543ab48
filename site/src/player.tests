// What the page's tests do with the board.
import test_tabs { BrowserTab, css }
import ./grid { Pixel, column, row, side }

pub fn board() -> Text { css("#board") }

// Where the middle of a pixel is on the board.
fn position(tab: BrowserTab, pixel: Pixel) -> (F64, F64) {
  scale = tab.bounding_box(board()).width / F64(side)
  ((F64(column(pixel)) + 0.5) * scale, (F64(row(pixel)) + 0.5) * scale)
}

pub fn color_of(tab: BrowserTab, pixel: Pixel) -> Text {
  (x, y) = position(tab, pixel)
  color = tab.color_at(board(), x, y)
  "#{color.r.hex(2)}{color.g.hex(2)}{color.b.hex(2)}"
}
