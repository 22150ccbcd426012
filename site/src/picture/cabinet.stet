// Draws the bin itself: its wooden trays, its glass and the sump that it stands on.
import browser
import ../bin { Layer }
import ./colors { layer_hue }
import ./pen { Pen, dot, fill_box, stroke }
import ./strata { Strata, Tray, glass_left, glass_right, glass_width, ground, rail, width }

const post = 15.0
const left = glass_left - post
const outer_width = glass_width + 2.0 * post

// This goes behind the soil.
pub fn draw_back(pen: Pen, strata: Strata) {
  for tray in strata.trays {
    shadow = pen.create_linear_gradient(0, tray.top, 0, tray.bottom)
    shadow.add_color_stop(0, "rgb(150 200 190 / 0.16)")
    shadow.add_color_stop(1, "rgb(10 18 16 / 0.5)")
    pen.fill_style = shadow
    pen.fill_rect(glass_left, tray.top, glass_width, tray.bottom - tray.top)
  }
}

pub fn draw_front(pen: Pen, strata: Strata, layers: [Layer]) {
  draw_stand(pen)
  for tray in strata.trays {
    draw_glass(pen, tray)
    draw_tray(pen, tray)
  }

  for band in strata.bands {
    from = (band.top.y_at(glass_right) + band.bottom.y_at(glass_right)) / 2.0
    draw_string(pen, from, strata.tag_y(band.layer), "hsl({layer_hue(layers[band.layer])} 55% 68%)")
  }
}

fn draw_glass(pen: Pen, tray: Tray) {
  slant = (tray.bottom - tray.top) * 0.35
  pen.fill_style = "rgb(255 255 255 / 0.035)"
  for (start, thickness) in [(14.0, 46.0), (70.0, 12.0)] {
    x = glass_left + start
    pen.begin_path()
    pen.move_to(x, tray.bottom)
    pen.line_to(x + slant, tray.top)
    pen.line_to(x + slant + thickness, tray.top)
    pen.line_to(x + thickness, tray.bottom)
    pen.fill()
  }

  pen.begin_path()
  pen.move_to(glass_left, tray.top)
  pen.line_to(glass_right, tray.top)
  stroke(pen, "rgb(200 235 225 / 0.35)", 1.5)
}

// The holes in the rail are the mesh that the worms climb through.
fn draw_tray(pen: Pen, tray: Tray) {
  for x in [left, glass_right] {
    fill_box(pen, "#a9743f", x, tray.top - 1.0, post, tray.bottom - tray.top + 2.0, radius: 2.0)
    fill_box(pen, "#c8935a", x + 2.0, tray.top, 3.0, tray.bottom - tray.top)
    fill_box(pen, "#85562b", x + post - 3.0, tray.top, 3.0, tray.bottom - tray.top)
  }

  draw_plank(pen, left - 4.0, tray.bottom, outer_width + 8.0, rail)
  pen.fill_style = "#3b2413"
  pen.begin_path()
  for hole in 0..32 {
    dot(pen, glass_left + (F64(hole) + 0.5) * glass_width / 32.0, tray.bottom + 7.0, 2.3)
  }

  pen.fill()
}

fn draw_plank(pen: Pen, x: F64, y: F64, length: F64, thickness: F64) {
  fill_box(pen, "#7d5028", x, y, length, thickness, radius: 3.0)
  fill_box(pen, "#d5a266", x, y, length, thickness - 2.5, radius: 3.0)
  fill_box(pen, "#bb854b", x, y + 2.0, length, thickness - 4.5, radius: 2.0)
}

fn draw_stand(pen: Pen) {
  pen.fill_style = "rgb(0 0 0 / 0.3)"
  pen.begin_path()
  pen.ellipse(left + outer_width / 2.0, ground + 76.0, outer_width / 2.0 + 8.0, 8, 0, 0, 7)
  pen.fill()
  for x in [left + 22.0, glass_right - 33.0] {
    fill_box(pen, "#6f4623", x, ground + 30.0, 26.0, 46.0, radius: 4.0)
  }

  fill_box(pen, "#8e5e31", left, ground, outer_width, 42.0, radius: 5.0)
  fill_box(pen, "rgb(40 20 5 / 0.3)", left, ground, outer_width, 5.0)
  for (from, to, y) in [
    (20.0, 150.0, 14.0), (60.0, 190.0, 31.0), (320.0, 480.0, 17.0), (350.0, 440.0, 33.0),
  ] {
    fill_box(pen, "rgb(60 30 8 / 0.22)", left + from, ground + y, to - from, 1.4)
  }

  tap = left + outer_width / 2.0
  fill_box(pen, "#8c6b25", tap - 13.0, ground + 11.0, 26.0, 26.0, radius: 13.0)
  fill_box(pen, "#e0b653", tap - 5.0, ground + 20.0, 10.0, 32.0, radius: 3.0)
  fill_box(pen, "#f3d586", tap - 15.0, ground + 17.0, 30.0, 7.0, radius: 3.5)
}

// Ties a layer to its tag, which is a button laid over the picture.
fn draw_string(pen: Pen, from: F64, to: F64, color: Str) {
  (pin, tag) = (glass_right + post / 2.0, width * 0.825)
  pen.begin_path()
  pen.move_to(pin, from)
  pen.bezier_curve_to(pin + 20.0, from, tag - 20.0, to, tag, to)
  stroke(pen, color, 1.3)
  fill_box(pen, color, pin - 3.0, from - 3.0, 6.0, 6.0, radius: 3.0)
}
