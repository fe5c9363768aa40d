// The chalk ring, which shows a visitor where to strike.
import browser
import ./camera { Pixel }
import ./pen { circle, night }

// To the outside of the chalk ring, in pixels at any zoom.
pub const chalk_radius = 22.0

// The ring has dark edges, so that it shows on the brightest bronze.
pub fn draw_chalk(pen: CanvasRenderingContext2D, middle: Pixel) {
  circle(pen, middle, chalk_radius - 3.0)
  pen.stroke_style = night(0.8)
  pen.line_width = 6.0
  pen.stroke()
  pen.stroke_style = "white"
  pen.line_width = 3.0
  pen.stroke()
}
