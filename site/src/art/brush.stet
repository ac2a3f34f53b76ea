// A canvas's pen, with a call for each kind of mark that the pictures are made of.
import browser
import math { tau }
import ../rules/solid { Area }
import ../rules/vector { Vector }
import ./camera { Camera }

pub data Brush { pen: CanvasRenderingContext2D }

// Sizes the canvas in its own pixels. That wipes it, so it's only done when the size has changed.
pub fn Brush.resize(self, size: Vector) {
  (width, height) = (size.x.to_int_clamped(1, 8192), size.y.to_int_clamped(1, 8192))
  canvas = @pen.canvas
  if canvas.width != width or canvas.height != height {
    canvas.width = width
    canvas.height = height
  }
}

// From here on, draws in kitchen units. The density is in canvas pixels to a CSS pixel.
pub fn Brush.look_through(self, camera: Camera, density: F64) {
  (seen, scale) = (camera.seen(), camera.zoom * density)
  @pen.set_transform(scale, 0.0, 0.0, scale, -seen.left * scale, -seen.top * scale)
  @pen.line_cap = :round
  @pen.line_join = :round
}

// Runs some drawing with its origin moved to a point, and turned and scaled about it.
pub fn Brush.at(self, origin: Vector, paint: fn(), turn: F64 = 0.0, scale: F64 = 1.0) {
  @pen.save()
  @pen.translate(origin.x, origin.y)
  @pen.rotate(turn)
  @pen.scale(scale, scale)
  paint()
  @pen.restore()
}

pub fn Brush.faded(self, opacity: F64, paint: fn()) {
  if opacity <= 0.0 { return }
  @pen.save()
  @pen.global_alpha = @pen.global_alpha * min(opacity, 1.0)
  paint()
  @pen.restore()
}

pub fn Brush.box(self, x: F64, y: F64, width: F64, height: F64, color: Str, corner: F64 = 0.0) {
  @pen.fill_style = color
  @pen.begin_path()
  @pen.round_rect(x, y, width, height, corner)
  @pen.fill()
}

pub fn Brush.fill(self, area: Area, color: Str, corner: F64 = 0.0) {
  @box(area.left, area.top, area.width(), area.height(), color, corner: corner)
}

// Fills an area with a blend of colors, from top to bottom or else from left to right.
pub fn Brush.blend(self, area: Area, colors: [Str], corner: F64 = 0.0, is_across: Bool = false) {
  (x, y) = if is_across { (area.right, area.top) } else { (area.left, area.bottom) }
  gradient = @pen.create_linear_gradient(area.left, area.top, x, y)
  for i, color in colors {
    gradient.add_color_stop(F64(i) / F64(colors.size - 1), color)
  }

  @pen.fill_style = gradient
  @pen.begin_path()
  @pen.round_rect(area.left, area.top, area.width(), area.height(), corner)
  @pen.fill()
}

pub fn Brush.oval(self, x: F64, y: F64, radius_x: F64, radius_y: F64, color: Str) {
  @pen.fill_style = color
  @pen.begin_path()
  @pen.ellipse(x, y, radius_x, radius_y, 0.0, 0.0, tau)
  @pen.fill()
}

pub fn Brush.disc(self, x: F64, y: F64, radius: F64, color: Str) {
  @oval(x, y, radius, radius, color)
}

// A circle, or a share of one that runs clockwise from the top.
pub fn Brush.ring(self, at: Vector, radius: F64, color: Str, width: F64, share: F64 = 1.0) {
  @pen.stroke_style = color
  @pen.line_width = width
  @pen.begin_path()
  @pen.arc(at.x, at.y, radius, -tau / 4.0, tau * (share - 0.25))
  @pen.stroke()
}

pub fn Brush.line(self, points: [Vector], color: Str, width: F64) {
  @pen.stroke_style = color
  @pen.line_width = width
  @pen.begin_path()
  for point in points { @pen.line_to(point.x, point.y) }
  @pen.stroke()
}

// Fills a path that's written as in SVG.
pub fn Brush.shape(self, path: Str, color: Str) {
  @pen.fill_style = color
  @pen.fill(Path2D(path), :nonzero)
}

// Strokes a path that's written as in SVG.
pub fn Brush.stroke(self, path: Str, color: Str, width: F64) {
  @pen.stroke_style = color
  @pen.line_width = width
  @pen.stroke(Path2D(path))
}

// A soft round patch that fades out to its rim. The color is three numbers, as in "255 200 90".
pub fn Brush.glow(self, at: Vector, radius: F64, color: Str, strength: F64) {
  gradient = @pen.create_radial_gradient(at.x, at.y, 0.0, at.x, at.y, radius)
  for (place, share) in [(0.0, 1.0), (0.3, 0.8), (0.65, 0.25), (1.0, 0.0)] {
    gradient.add_color_stop(place, "rgb({color} / {(strength * share).to_fixed(3)})")
  }

  @pen.fill_style = gradient
  @pen.fill_rect(at.x - radius, at.y - radius, radius * 2.0, radius * 2.0)
}

pub fn Brush.write(self, text: Str, x: F64, y: F64, size: F64, color: Str) {
  @pen.font = "bold {size.to_fixed(1)}px Georgia, 'Liberation Serif', serif"
  @pen.text_align = :center
  @pen.text_baseline = :middle
  @pen.fill_style = color
  @pen.fill_text(text, x, y)
}

// A number from 0 to 1 that looks random, but is always the same for the same arguments.
pub fn scatter(index: Int, salt: Int) -> F64 {
  ((F64(index) * 12.9898 + F64(salt) * 78.233).sin() * 43758.5453).floor_mod(1.0)
}
