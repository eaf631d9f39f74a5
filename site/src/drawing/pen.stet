// A draftsman's pen. There's one ink, which is white, and one paper, which is blue.
import browser
import math { pi, tau }
import ../vector { Vector, polar, xy }

pub const white = "#fff"
pub const paper = "#14468f"

const typeface = `ui-monospace, "SF Mono", Menlo, Consolas, "DejaVu Sans Mono", monospace`

// Lettering is never smaller than `least_text`, so that it can be read on a small screen.
pub data Pen { context: CanvasRenderingContext2D, least_text: F64 = 0.0 }

// Wipes the canvas, gives it a pixel for each of the screen's, and returns a pen whose units are
// `scale` CSS pixels, counted from `origin`.
pub fn fresh(canvas: HTMLCanvasElement, origin: Vector, scale: F64) -> Pen? {
  context = try canvas.get_context("2d")
  ratio = window.device_pixel_ratio
  width = (F64(canvas.client_width) * ratio).to_int_clamped(1, 8192)
  height = (F64(canvas.client_height) * ratio).to_int_clamped(1, 8192)
  if canvas.width != width or canvas.height != height {
    canvas.width = width
    canvas.height = height
  }

  context.reset_transform()
  context.clear_rect(0, 0, width, height)
  context.transform(scale * ratio, 0, 0, scale * ratio, origin.x * ratio, origin.y * ratio)
  context.stroke_style = white
  context.line_cap = :round
  context.line_join = :round
  context.text_align = :center
  context.text_baseline = :middle
  Pen { context, least_text: 8.5 / scale }
}

pub fn Pen.ink(self, strength: F64, width: F64 = 1.2) {
  @context.global_alpha = strength.clamp(0.0, 1.0)
  @context.line_width = width
}

// Draws with the origin moved to `place`. A `facing` of -1 mirrors the drawing.
pub fn Pen.at(
  self,
  place: Vector,
  draw: fn(),
  scale: F64 = 1.0,
  facing: F64 = 1.0,
  tilt: F64 = 0.0,
) {
  @context.save()
  @context.translate(place.x, place.y)
  @context.rotate(tilt)
  @context.scale(scale * facing, scale)
  draw()
  @context.restore()
}

pub fn Pen.dashed(self, pattern: [F64], draw: fn()) {
  @context.save()
  @context.set_line_dash(pattern)
  draw()
  @context.restore()
}

pub fn Pen.line(self, points: [Vector]) {
  @context.begin_path()
  for point in points { @context.line_to(point.x, point.y) }
  @context.stroke()
}

pub fn Pen.arc(self, center: Vector, radius: F64, from: F64 = 0.0, to: F64 = tau) {
  @context.begin_path()
  @context.arc(center.x, center.y, radius, from, to)
  @context.stroke()
}

// A circle of sixteen rays around the origin, which are long and short by turns.
pub fn Pen.rays(self, from: F64, long: F64, short: F64) {
  for ray in 0..16 {
    angle = F64(ray) * tau / 16.0
    @line([polar(from, angle), polar(if ray % 2 == 0 { long } else { short }, angle)])
  }
}

// Closed shapes hide what's behind them. Their `wash` runs from 0 for bare paper to 1 for white.
fn Pen.paint(self, outline: Path2D, wash: F64) {
  strength = @context.global_alpha
  @context.global_alpha = 1.0
  @context.fill_style = paper
  @context.fill(outline)
  if wash > 0.0 {
    @context.global_alpha = wash
    @context.fill_style = white
    @context.fill(outline)
  }

  @context.global_alpha = strength
  @context.stroke(outline)
}

pub fn Pen.polygon(self, corners: [Vector], wash: F64 = 0.0) {
  outline = Path2D()
  for corner in corners { outline.line_to(corner.x, corner.y) }
  outline.close_path()
  @paint(outline, wash)
}

// These two take SVG path data. A shape is closed, and a sketch is only its lines.
pub fn Pen.shape(self, path: Str, wash: F64 = 0.0) { @paint(Path2D(path), wash) }
pub fn Pen.sketch(self, path: Str) { @context.stroke(Path2D(path)) }

// Draws in blue, for the details on something white.
pub fn Pen.reversed(self, draw: fn()) {
  @context.stroke_style = paper
  draw()
  @context.stroke_style = white
}

pub fn Pen.reversed_if(self, is_reversed: Bool, draw: fn()) {
  if is_reversed { @reversed(draw) } else { draw() }
}

// An ellipse with a scalloped edge, for wool and for poodles.
pub fn Pen.fleece(self, center: Vector, size: Vector, curls: Int, wash: F64 = 0.0) {
  outline = Path2D()
  outline.move_to(center.x + size.x, center.y)
  for i in 1..=curls {
    bulge = polar(1.36, (F64(i) - 0.5) * tau / F64(curls))
    end = polar(1.0, F64(i) * tau / F64(curls))
    outline.quadratic_curve_to(
      center.x + bulge.x * size.x,
      center.y + bulge.y * size.y,
      center.x + end.x * size.x,
      center.y + end.y * size.y,
    )
  }

  @paint(outline, wash)
}

// Letters have a margin of bare paper, so that they can be read over lines.
pub fn Pen.letter(self, text: Str, center: Vector, size: F64 = 12.0, weight: Int = 400) {
  @context.save()
  @context.font = "{weight} {@letter_height(size)}px {typeface}"
  @context.stroke_style = paper
  @context.line_width = 5
  @context.stroke_text(text, center.x, center.y)
  @context.fill_style = white
  @context.fill_text(text, center.x, center.y)
  @context.restore()
}

// Every letter of the typeface is about 0.6 of its size across.
pub fn width_of(text: Str, size: F64) -> F64 { 0.6 * size * F64(text.char_count()) }

fn Pen.letter_height(self, size: F64) -> F64 { max(size, @least_text).round() }

// Half the size of a box around these words, with this much to spare at each side.
fn Pen.half_box(self, text: Str, size: F64, margin: Vector) -> Vector {
  height = @letter_height(size)
  xy(width_of(text, height), height) / 2.0 + margin
}

fn Pen.rub_out(self, center: Vector, half: Vector) {
  @context.clear_rect(center.x - half.x, center.y - half.y, 2.0 * half.x, 2.0 * half.y)
}

// Blue letters on a white plate, which has a margin of bare paper.
pub fn Pen.placard(self, text: Str, center: Vector, size: F64) {
  height = @letter_height(size)
  half = @half_box(text, size, xy(height, 3.0))
  @rub_out(center, half + xy(4.0, 4.0))
  @context.save()
  @context.global_alpha = 1.0
  @context.fill_style = white
  @context.fill_rect(center.x - half.x, center.y - half.y, 2.0 * half.x, 2.0 * half.y)
  @context.font = "700 {height}px {typeface}"
  @context.fill_style = paper
  @context.fill_text(text, center.x, center.y)
  @context.restore()
}

// A label over an arrowhead that points down. To make room, it rubs out what's drawn behind it.
pub fn Pen.pointer(self, label: Str, tip: Vector, makes_room: Bool = false) {
  (center, size) = (xy(0.0, -19.0), 14.0)
  @ink(1.0)
  @at(tip, () => {
    if makes_room { @rub_out(center, @half_box(label, size, xy(5.0, 3.0))) }
    @letter(label, center, size: size, weight: 700)
    @shape("M0 0l-4 -8h8Z", wash: 1.0)
  })
}

// A dimension line, with an arrow and a stop at each end, and its label along the top.
pub fn Pen.dimension(self, from: Vector, to: Vector, label: Str, size: F64 = 10.0) {
  half = (to - from).length() / 2.0
  @at(from.toward(to, 0.5), tilt: (to - from).angle(), () => {
    for end in [-half, half] {
      barb = end - end.sign() * 6.0
      @sketch("M0 0H{end}M{end} -5v11M{barb} -2L{end} 0L{barb} 2")
    }

    @letter(label, xy(0.0, -max(size, @least_text) * 0.9), size: size)
  })
}

// Eases from 0 to 1 as `value` goes from `from` to `to`.
pub fn ease(value: F64, from: F64, to: F64) -> F64 {
  0.5 - 0.5 * (((value - from) / (to - from)).clamp(0.0, 1.0) * pi).cos()
}

// A number from 0 up to 1 that looks random, and is always the same for the same `n`.
pub fn quirk(n: Int) -> F64 { (F64(n * n) * 0.37 + F64(n) * 0.618034).floor_mod(1.0) }
