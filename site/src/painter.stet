// Draws a scene on a canvas. Lengths are in the picture's pixels.
import browser
import math { tau }
import ./grid { Pixel, column, row, side }
import ./labels { Label, half_width, in_pixels }
import ./scene { Scene }

type Context = CanvasRenderingContext2D

const paper = "#fffdf7"
const ink = "#26223d"
const pencil = "#b9b4d6"
const blue = "#1f6fe0"
const amber = "#f2a516"
const green = "#12a06c"
const pink = "#f0327f"
const ruling = "rgb(38 34 61 / 0.07)"

pub fn paint(canvas: HTMLCanvasElement, scene: Scene) {
  context = canvas.get_context("2d") else return
  scale = F64(canvas.width) / F64(side)
  context.set_transform(scale, 0, 0, scale, 0, 0)
  context.fill_style = paper
  context.fill_rect(0, 0, side, side)
  for wash in scene.washes { fill_pixels(context, wash.pixels, wash.color) }
  draw_ruling(context)
  fill_pixels(context, scene.dams, amber)
  fill_pixels(context, scene.ink, ink)
  fill_pixels(context, scene.places, pencil, inset: 0.37)
  fill_pixels(context, scene.leads, pink)

  // Where a dam crosses the outline, some ink or pink still shows round it.
  fill_pixels(context, scene.dams, amber, inset: 0.14)
  for patch in scene.patches { draw_patch(context, patch) }
  if scene.spot is some(spot) { draw_spot(context, spot) }
  for pixel in scene.rings { draw_ring(context, pixel) }
  for label in scene.labels { draw_label(context, label) }
  if scene.cursor is some(cursor) { draw_cursor(context, cursor) }
}

// How many pixels the loupe shows on each side of the one that's touched, and how large each is.
const loupe_reach = 3.0
const loupe_zoom = 2.0
const loupe_rim = 0.3

data Square { x: F64, y: F64, size: F64 }

// Magnifies what's under a finger, in whichever top corner is further from it.
pub fn paint_with_loupe(canvas: HTMLCanvasElement, scene: Scene, touched: Pixel) {
  context = canvas.get_context("2d") else return
  scale = F64(canvas.width) / F64(side)
  span = 2.0 * loupe_reach + 1.0
  size = span * loupe_zoom
  x = if column(touched) < side / 2 { F64(side) - size - 1.0 } else { 1.0 }
  seen = Square { x: left(touched) - loupe_reach, y: top(touched) - loupe_reach, size: span }
  frame = Square { x: x - loupe_rim, y: 1.0 - loupe_rim, size: size + 2.0 * loupe_rim }

  // Part of a size would read as another number.
  whole = scene.labels.filter(label => not seen.cuts(label) and not frame.cuts(label))
  paint(canvas, Scene { ..scene, labels: whole })
  context.fill_style = ink
  context.fill_rect(frame.x, frame.y, frame.size, frame.size)
  context.draw_image(
    canvas,
    seen.x * scale,
    seen.y * scale,
    span * scale,
    span * scale,
    x,
    1.0,
    size,
    size,
  )
}

// Whether a label is partly inside the square, and partly outside.
fn Square.cuts(self, label: Label) -> Bool {
  (x, y) = (in_pixels(label.middle()), top(label.at) + 0.5)
  (half_across, half_down, radius) = (in_pixels(half_width(label.size)), 0.5, @size / 2.0)
  (across, down) = ((x - @x - radius).abs(), (y - @y - radius).abs())
  overlaps = across < radius + half_across and down < radius + half_down
  overlaps and (across > radius - half_across or down > radius - half_down)
}

fn left(pixel: Pixel) -> F64 { F64(column(pixel)) }

fn top(pixel: Pixel) -> F64 { F64(row(pixel)) }

fn fill_pixels(context: Context, pixels: [Pixel], color: Str, inset: F64 = 0.0) {
  width = 1.0 - 2.0 * inset
  context.fill_style = color
  for pixel in pixels {
    context.fill_rect(left(pixel) + inset, top(pixel) + inset, width, width)
  }
}

fn draw_ruling(context: Context) {
  context.fill_style = ruling
  for line in 1..side {
    context.fill_rect(F64(line) - 0.03, 0, 0.06, side)
    context.fill_rect(0, F64(line) - 0.03, side, 0.06)
  }
}

fn draw_patch(context: Context, patch: Pixel) {
  fill_pixels(context, [patch], green, inset: -0.08)
  context.fill_style = paper
  context.fill_rect(left(patch) + 0.18, top(patch) + 0.41, 0.64, 0.18)
  context.fill_rect(left(patch) + 0.41, top(patch) + 0.18, 0.18, 0.64)
}

fn draw_spot(context: Context, spot: Pixel) {
  context.fill_style = blue
  context.begin_path()
  context.arc(left(spot) + 0.5, top(spot) + 0.5, 0.36, 0, tau)
  context.fill()
}

// A ring and the cursor each have a pale edge, so that they show on any color.
fn draw_ring(context: Context, pixel: Pixel) {
  for (color, width) in [(paper, 0.5), (pink, 0.26)] {
    context.stroke_style = color
    context.line_width = width
    context.begin_path()
    context.arc(left(pixel) + 0.5, top(pixel) + 0.5, 1.35, 0, tau)
    context.stroke()
  }
}

fn draw_cursor(context: Context, cursor: Pixel) {
  for (color, width) in [(paper, 0.3), (blue, 0.14)] {
    context.stroke_style = color
    context.line_width = width
    context.stroke_rect(left(cursor) - 0.08, top(cursor) - 0.08, 1.16, 1.16)
  }
}

// Browsers draw a tiny font badly even when it's scaled up, so text is set this many times larger.
// The font's size and the line's width below are at that scale.
const text_zoom = 10

fn draw_label(context: Context, label: Label) {
  context.save()
  context.font = "700 {if label.size < 10 { 9 } else { 12 }}px system-ui, sans-serif"
  context.translate(in_pixels(label.middle()), top(label.at) + 0.56)
  context.scale(1.0 / F64(text_zoom), 1.0 / F64(text_zoom))
  context.text_align = :center
  context.text_baseline = :middle
  context.line_join = :round
  context.line_width = 2.5
  context.stroke_style = paper

  // A font with wide digits is squeezed into the space that the label was given.
  widest = in_pixels(2 * half_width(label.size) * text_zoom)
  context.stroke_text("{label.size}", 0, 0, max_width: widest)
  context.fill_style = "#565073"
  context.fill_text("{label.size}", 0, 0, max_width: widest)
  context.restore()
}
