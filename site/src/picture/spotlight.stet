// Lights up a picked fleck, its trail and the dents that move it.
import browser
import ../bronze/journey { Journey, LitBlow }
import ../bronze/point { Point, to_radii }
import ./camera { Camera }
import ./paper { corners, fleck_reach }
import ./pen { circle, night, trace_path, verdigris }

pub data Spotlight { journey: Journey, cut: Int }

// The ring round the picked fleck, and the dot at each stop of its trail, in pixels.
pub fn ring_radius(camera: Camera) -> F64 { fleck_reach * camera.radius + 6.0 }
pub fn stop_radius(camera: Camera) -> F64 { 0.0003 * camera.radius }

pub fn Spotlight.draw(self, pen: CanvasRenderingContext2D, camera: Camera) {
  claim every lit in @journey.blows { draw_dent(lit: lit, fleck: @journey.at) called }
  claim before draw_dent(_, _, lit, _) { @journey.blows.has(lit) }

  // The whole trail is drawn, and no other.
  claim draw_trail.calls.size == 1
  claim before draw_trail(_, _, trail) { identical(trail, @journey.trail) }

  pen.fill_style = night(0.18)
  pen.fill_rect(0, 0, camera.width, camera.height)
  for lit in @journey.blows { draw_dent(pen, camera, lit, @journey.at) }

  trace_path(pen, camera, corners(@cut).map(corner => corner.plus(@journey.at)))
  pen.fill_style = verdigris(1.0)
  pen.fill()

  pen.stroke_style = "white"
  circle(pen, camera.pixel_of(@journey.at), ring_radius(camera))
  pen.stroke()
  draw_trail(pen, camera, @journey.trail)
}

fn draw_trail(pen: CanvasRenderingContext2D, camera: Camera, trail: [Point]) {
  pen.stroke_style = night(1.0)
  trace_path(pen, camera, trail)
  pen.stroke()
  pen.fill_style = "white"
  for stop in trail {
    circle(pen, camera.pixel_of(stop), stop_radius(camera))
    pen.stroke()
    pen.fill()
  }
}

// Lights the dent, and a ray from its middle to the fleck.
fn draw_dent(pen: CanvasRenderingContext2D, camera: Camera, lit: LitBlow, fleck: Point) {
  middle = lit.blow.at.point()
  pen.stroke_style = verdigris(if lit.has_landed { 0.9 } else { 0.3 })
  pen.line_width = 1.5
  circle(pen, camera.pixel_of(middle), to_radii(lit.blow.reach()) * camera.radius)
  pen.stroke()
  trace_path(pen, camera, [middle, fleck])
  pen.stroke()
}
