// Draws shapes that are given in the world's coordinates.
import browser
import math { tau }
import ../camera { Camera, Point, Spot, mix }

pub data Color { red: F64, green: F64, blue: F64, opacity: F64 = 1.0 }

pub fn rgb(code: Int) -> Color {
  Color { red: F64(code >> 16), green: F64((code >> 8) & 255), blue: F64(code & 255) }
}

pub const white = rgb(0xffffff)
pub const night = rgb(0x141b2b)

pub fn Color.toward(self, other: Color, part: F64) -> Color {
  Color {
    red: mix(@red, other.red, part),
    green: mix(@green, other.green, part),
    blue: mix(@blue, other.blue, part),
    opacity: @opacity,
  }
}

pub fn Color.faded(self, opacity: F64) -> Color { Color { ..self, opacity } }

pub fn Color.css(self) -> Text {
  "rgb({@red.to_fixed(0)} {@green.to_fixed(0)} {@blue.to_fixed(0)} / {@opacity.to_fixed(2)})"
}

// A number from 0 to 1 that looks random, and is the same in every frame.
pub fn scatter(seed: Int, index: Int) -> F64 {
  wild = (F64(seed) * 12.9898 + F64(index) * 78.233).sin() * 43758.5453
  wild - wild.floor()
}

// Widths and sizes are in squares, so that the picture scales as a whole. `time` is in seconds.
pub data Brush { pen: CanvasRenderingContext2D, camera: Camera, time: F64 }

pub fn Brush.trace(self, spots: [Spot]) {
  @pen.begin_path()
  for spot in spots {
    point = @camera.project(spot)
    @pen.line_to(point.x, point.y)
  }
}

pub fn Brush.fill(self, shape: [Spot], color: Color) {
  @trace(shape)
  style = color.css()
  @pen.fill_style = style
  @pen.fill()
  if color.opacity < 1.0 { return }

  // Without this, a hairline of background shows between shapes that share an edge.
  @pen.close_path()
  @pen.stroke_style = style
  @pen.line_width = 0.8
  @pen.stroke()
}

pub fn Brush.line(self, spots: [Spot], color: Color, width: F64) {
  @trace(spots)
  @pen.stroke_style = color.css()
  @pen.line_width = width * @camera.scale
  @pen.stroke()
}

// The dashes run along the line, at so many squares a second.
pub fn Brush.dashes(self, spots: [Spot], color: Color, width: F64, speed: F64) {
  @pen.set_line_dash([0.08 * @camera.scale, 0.17 * @camera.scale])
  @pen.line_dash_offset = -@time * speed * @camera.scale
  @line(spots, color, width)
  @pen.set_line_dash(List<F64>())
}

pub fn Brush.outline(self, shape: [Spot], color: Color, width: F64) {
  @line(shape + [shape[0]], color, width)
}

// Circles that lie flat, and are filled as one shape.
pub fn Brush.dots(self, spots: [Spot], radius: F64, color: Color) {
  across = radius * @camera.scale
  @pen.begin_path()
  for spot in spots {
    point = @camera.project(spot)
    @pen.move_to(point.x + across, point.y)
    @pen.ellipse(point.x, point.y, across, across * mix(1.0, 0.78, @camera.tilt), 0, 0, tau)
  }

  @pen.fill_style = color.css()
  @pen.fill()
}

// A wall is darker the more that it's turned away.
pub fn shaded(color: Color, exposure: F64) -> Color { color.toward(night, 0.5 - 0.28 * exposure) }

pub fn Brush.box(self, top: Spot, bottom: F64, size: F64, color: Color) {
  for side in @camera.visible_sides() {
    @fill(top.wall(side, bottom, size: size), shaded(color, @camera.exposure(side)))
  }

  @fill(top.tile(size: size), color)
}

pub fn Brush.set_font(self, pixels: F64) {
  @pen.font = "600 {pixels.to_fixed(0)}px system-ui, sans-serif"
  @pen.text_align = :center
  @pen.text_baseline = :middle
}

// Pale letters with a dark edge can be read on anything.
pub fn Brush.write_edged(self, text: Str, point: Point) {
  @pen.stroke_style = night.faded(0.75).css()
  @pen.line_width = 2.5
  @pen.stroke_text(text, point.x, point.y)
  @write(text, point, white)
}

pub fn Brush.write(self, text: Str, point: Point, color: Color) {
  @pen.fill_style = color.css()
  @pen.fill_text(text, point.x, point.y)
}
