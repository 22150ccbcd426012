// Small shapes that every drawing uses.
import browser
import math { tau }
import ./strata { Band, Edge, glass_left, glass_right }

pub type Pen = CanvasRenderingContext2D

pub fn dot(pen: Pen, x: F64, y: F64, radius: F64) {
  pen.move_to(x + radius, y)
  pen.arc(x, y, radius, 0, tau)
}

pub fn fill_box(pen: Pen, color: Str, x: F64, y: F64, width: F64, height: F64, radius: F64 = 0.0) {
  pen.fill_style = color
  pen.begin_path()
  pen.round_rect(x, y, width, height, radius)
  pen.fill()
}

pub fn stroke(pen: Pen, color: Str, width: F64) {
  pen.stroke_style = color
  pen.line_width = width
  pen.stroke()
}

// Adds an edge to the path, from one x to another in either direction.
pub fn follow_edge(pen: Pen, edge: Edge, from: F64, to: F64) {
  steps = ((to - from).abs() / 6.0).ceil().to_int_clamped(1, 200)
  for step in 0..=steps {
    x = from + (to - from) * F64(step) / F64(steps)
    pen.line_to(x, edge.y_at(x))
  }
}

pub fn outline_band(pen: Pen, band: Band, left: F64 = glass_left, right: F64 = glass_right) {
  pen.begin_path()
  follow_edge(pen, band.top, left, right)
  follow_edge(pen, band.bottom, right, left)
  pen.close_path()
}

// Fills a layer, blending from each pocket's color into the next.
pub fn fill_band(pen: Pen, band: Band, colors: [Text]) {
  blend = pen.create_linear_gradient(glass_left, 0, glass_right, 0)
  for column, color in colors {
    blend.add_color_stop((F64(column) + 0.5) / F64(colors.size), color)
  }

  pen.fill_style = blend
  outline_band(pen, band)
  pen.fill()
}
