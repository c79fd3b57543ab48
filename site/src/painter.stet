// Draws a scene on a canvas. Lengths are in the picture's pixels.
import browser
import math { tau }
import ./grid { Pixel, column, row, side }
import ./labels { Label, half_width }
import ./scene { Scene }

type Pen = CanvasRenderingContext2D

const paper = "#fffdf7"
const ink = "#26223d"
const pencil = "#b9b4d6"
const blue = "#1f6fe0"
const amber = "#f2a516"
const green = "#12a06c"
const pink = "#f0327f"
const ruling = "rgb(38 34 61 / 0.07)"

pub fn paint(canvas: HTMLCanvasElement, scene: Scene) {
  pen = canvas.get_context("2d") else return
  scale = F64(canvas.width) / F64(side)
  pen.set_transform(scale, 0, 0, scale, 0, 0)
  pen.fill_style = paper
  pen.fill_rect(0, 0, side, side)
  for wash in scene.washes { fill_pixels(pen, wash.pixels, wash.color) }
  draw_ruling(pen)
  fill_pixels(pen, scene.dams, amber)
  fill_pixels(pen, scene.ink, ink)
  fill_pixels(pen, scene.doubts, pencil, inset: 0.37)
  fill_pixels(pen, scene.leads, pink)

  // Where a dam crosses the outline, some ink or pink still shows round it.
  fill_pixels(pen, scene.dams, amber, inset: 0.14)
  for patch in scene.patches { draw_patch(pen, patch) }
  if scene.spot is some(spot) { draw_spot(pen, spot) }
  for pixel in scene.rings { draw_ring(pen, pixel) }
  for label in scene.labels { draw_label(pen, label) }
  if scene.cursor is some(cursor) { draw_cursor(pen, cursor) }
}

// How many pixels the loupe shows on each side of the one that's touched, and how large each is.
const loupe_reach = 3.0
const loupe_zoom = 2.0
const loupe_rim = 0.3

data Square { x: F64, y: F64, size: F64 }

// Magnifies what's under a finger, in whichever top corner is further from it.
pub fn paint_with_loupe(canvas: HTMLCanvasElement, scene: Scene, touched: Pixel) {
  pen = canvas.get_context("2d") else return
  scale = F64(canvas.width) / F64(side)
  span = 2.0 * loupe_reach + 1.0
  size = span * loupe_zoom
  x = if column(touched) < side / 2 { F64(side) - size - 1.0 } else { 1.0 }
  seen = Square { x: left(touched) - loupe_reach, y: top(touched) - loupe_reach, size: span }
  frame = Square { x: x - loupe_rim, y: 1.0 - loupe_rim, size: size + 2.0 * loupe_rim }

  // Part of a size would read as another number.
  whole = scene.labels.filter(label => not seen.cuts(label) and not frame.cuts(label))
  paint(canvas, Scene { ..scene, labels: whole })
  pen.fill_style = ink
  pen.fill_rect(frame.x, frame.y, frame.size, frame.size)
  pen.draw_image(
    canvas,
    seen.x * scale,
    seen.y * scale,
    span * scale,
    span * scale,
    x,
    1.0,
    size,
    size,
  )
}

// Whether a label is partly inside the square, and partly outside.
fn Square.cuts(self, label: Label) -> Bool {
  (x, y) = (F64(label.middle()) / 100.0, top(label.at) + 0.5)
  (half_across, half_down, radius) = (F64(half_width(label.size)) / 100.0, 0.5, @size / 2.0)
  (across, down) = ((x - @x - radius).abs(), (y - @y - radius).abs())
  overlaps = across < radius + half_across and down < radius + half_down
  overlaps and (across > radius - half_across or down > radius - half_down)
}

fn left(pixel: Pixel) -> F64 { F64(column(pixel)) }

fn top(pixel: Pixel) -> F64 { F64(row(pixel)) }

fn fill_pixels(pen: Pen, pixels: [Pixel], color: Str, inset: F64 = 0.0) {
  width = 1.0 - 2.0 * inset
  pen.fill_style = color
  for pixel in pixels {
    pen.fill_rect(left(pixel) + inset, top(pixel) + inset, width, width)
  }
}

fn draw_ruling(pen: Pen) {
  pen.fill_style = ruling
  for line in 1..side {
    pen.fill_rect(F64(line) - 0.03, 0, 0.06, side)
    pen.fill_rect(0, F64(line) - 0.03, side, 0.06)
  }
}

fn draw_patch(pen: Pen, patch: Pixel) {
  fill_pixels(pen, [patch], green, inset: -0.08)
  pen.fill_style = paper
  pen.fill_rect(left(patch) + 0.18, top(patch) + 0.41, 0.64, 0.18)
  pen.fill_rect(left(patch) + 0.41, top(patch) + 0.18, 0.18, 0.64)
}

fn draw_spot(pen: Pen, spot: Pixel) {
  pen.fill_style = blue
  pen.begin_path()
  pen.arc(left(spot) + 0.5, top(spot) + 0.5, 0.36, 0, tau)
  pen.fill()
}

// A ring and the cursor each have a pale edge, so that they show on any color.
fn draw_ring(pen: Pen, pixel: Pixel) {
  for (color, width) in [(paper, 0.5), (pink, 0.26)] {
    pen.stroke_style = color
    pen.line_width = width
    pen.begin_path()
    pen.arc(left(pixel) + 0.5, top(pixel) + 0.5, 1.35, 0, tau)
    pen.stroke()
  }
}

fn draw_cursor(pen: Pen, cursor: Pixel) {
  for (color, width) in [(paper, 0.3), (blue, 0.14)] {
    pen.stroke_style = color
    pen.line_width = width
    pen.stroke_rect(left(cursor) - 0.08, top(cursor) - 0.08, 1.16, 1.16)
  }
}

// Browsers draw a tiny font badly even when it's scaled up, so text is set at ten times the size.
fn draw_label(pen: Pen, label: Label) {
  pen.save()
  pen.font = "700 {if label.size < 10 { 9 } else { 12 }}px system-ui, sans-serif"
  pen.translate(F64(label.middle()) / 100.0, top(label.at) + 0.56)
  pen.scale(0.1, 0.1)
  pen.text_align = :center
  pen.text_baseline = :middle
  pen.line_join = :round
  pen.line_width = 2.5
  pen.stroke_style = paper

  // A font with wide digits is squeezed into the space that the label was given.
  widest = F64(2 * half_width(label.size)) / 10.0
  pen.stroke_text("{label.size}", 0, 0, max_width: widest)
  pen.fill_style = "#565073"
  pen.fill_text("{label.size}", 0, 0, max_width: widest)
  pen.restore()
}
