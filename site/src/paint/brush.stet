// Paints on a canvas in the window's own units, whatever the canvas's size.
import browser
import math { tau }
import ../rules/geometry
import ../rules/vector { Vector }

pub const pane = Vector { x: F64(geometry.width), y: F64(geometry.height) }

// A picture has the window frame on each side of the pane, and the sill below that.
pub const border = 250.0
pub const sill = 100.0
pub const picture = Vector { x: pane.x + 2.0 * border, y: pane.y + 2.0 * border + sill }

// How many whole pixels high a picture is, if it's this many wide.
pub fn height_for(width: Int) -> Int {
  (F64(width) * picture.y / picture.x).floor().to_int_clamped()
}

expect 2601.all_below(width => height_for(width) == width * 12 / 13)

pub const guide_color = "#f0c274"

// Colors are written as "#rrggbb".
pub data Brush { pen: CanvasRenderingContext2D }

// Wipes the canvas.
pub fn Brush.on(canvas: HTMLCanvasElement) -> Brush? {
  pen = try canvas.get_context("2d")
  scale = F64(canvas.width) / picture.x
  pen.set_transform(scale, 0, 0, scale, border * scale, border * scale)
  pen.clear_rect(-border, -border, picture.x, picture.y)
  pen.line_cap = :round
  pen.line_join = :round
  Brush { pen }
}

// Paints a still picture, and again each time that the browser's graphics restart, which wipes it.
pub fn keep_painted(canvas: HTMLCanvasElement, paint: fn(Brush)) {
  loop {
    paint(Brush.on(canvas) else return)
    _ = await canvas.next_contextrestored()
  }
}

// These four add a shape to the path that `stroke` or `fill` will paint.
pub fn Brush.line(self, from: Vector, to: Vector) {
  @pen.move_to(from.x, from.y)
  @pen.line_to(to.x, to.y)
}

pub fn Brush.curve(self, from: Vector, pull: Vector, to: Vector) {
  @pen.move_to(from.x, from.y)
  @pen.quadratic_curve_to(pull.x, pull.y, to.x, to.y)
}

pub fn Brush.circle(self, center: Vector, radius: F64) {
  @pen.move_to(center.x + radius, center.y)
  @pen.arc(center.x, center.y, radius, 0, tau)
}

pub fn Brush.oval(self, center: Vector, long: F64, short: F64, angle: F64 = 0.0) {
  start = center + Vector.toward(angle) * long
  @pen.move_to(start.x, start.y)
  @pen.ellipse(center.x, center.y, long, short, angle, 0, tau)
}

pub fn Brush.stroke(self, color: Str, width: F64, opacity: F64 = 1.0) {
  @pen.stroke_style = faded(color, opacity)
  @pen.line_width = width
  @pen.stroke()
  @pen.begin_path()
}

pub fn Brush.dash(self, color: Str) {
  @pen.set_line_dash([50, 60])
  @stroke(color, 12.0, opacity: 0.6)
  @pen.set_line_dash(List<F64>())
}

pub fn Brush.fill(self, color: Str, opacity: F64 = 1.0) {
  @pen.fill_style = faded(color, opacity)
  @pen.fill()
  @pen.begin_path()
}

// A disc that's solid out to `core` of its radius, and fades away from there.
pub fn Brush.glow(self, center: Vector, radius: F64, color: Str, opacity: F64, core: F64 = 0.0) {
  fade = @pen.create_radial_gradient(center.x, center.y, radius * core, center.x, center.y, radius)
  fade.add_color_stop(0, faded(color, opacity))
  fade.add_color_stop(0.5, faded(color, opacity * 0.35))
  fade.add_color_stop(1, faded(color, 0.0))
  @pen.fill_style = fade
  @pen.fill_rect(center.x - radius, center.y - radius, 2.0 * radius, 2.0 * radius)
}

// It's kept clear of the picture's edges.
pub fn Brush.caption(self, text: Str, center: Vector, opacity: F64) {
  (x, y) = (center.x.clamp(500.0, pane.x - 500.0), max(center.y, 0.0))
  @pen.font = "italic 170px Georgia, serif"
  @pen.text_align = :center
  @pen.line_width = 50
  @pen.stroke_style = faded("#050a1a", 0.8 * opacity)
  @pen.stroke_text(text, x, y)
  @pen.fill_style = faded("#fff3da", opacity)
  @pen.fill_text(text, x, y)
}

// Paints something that's described as if it were at the origin, facing right.
pub fn Brush.place(self, at: Vector, angle: F64, size: F64, paint: fn()) {
  @pen.save()
  @pen.translate(at.x, at.y)
  @pen.rotate(angle)
  @pen.scale(size, size)
  paint()
  @pen.restore()
}

pub fn at(x: F64, y: F64) -> Vector { Vector { x, y } }

fn faded(color: Str, opacity: F64) -> Text {
  "{color}{(opacity * 255.0).to_int_clamped(0, 255).hex(2)}"
}
