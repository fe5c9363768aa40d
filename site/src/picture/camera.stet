// Where the gong is drawn in its frame.
import extra/gestures { Motion }
import extra/zoomable/zoom { Extent, Zoom, drawn_at }
import ../bronze/point { Point }

pub const closest_zoom = 32.0

// At a zoom of 1, the shorter side of the frame is this many radii long.
const span = 2.14

// The frame's size is in pixels.
pub data Camera { width: F64, height: F64, zoom: Zoom = Zoom() }

// How many pixels long the gong's radius is.
pub fn Camera.radius(self) -> F64 { min(@width, @height) * @zoom.scale / span }

pub fn Camera.pixel_of(self, point: Point) -> (F64, F64) {
  middle_x = drawn_at(0.5, @zoom.x, @zoom.scale, @across())
  middle_y = drawn_at(0.5, @zoom.y, @zoom.scale, @down())
  (middle_x + point.x * @radius(), middle_y - point.y * @radius())
}

pub fn Camera.point_at(self, x: F64, y: F64) -> Point {
  (middle_x, middle_y) = @pixel_of(Point { x: 0.0, y: 0.0 })
  Point { x: (x - middle_x) / @radius(), y: (middle_y - y) / @radius() }
}

pub fn Camera.follow(edit self, motion: Motion) {
  @zoom.follow(motion, @across(), @down(), closest_zoom)
}

// The zoom that has `point` in the middle of the frame.
pub fn zoom_on(point: Point, scale: F64) -> Zoom {
  Zoom(scale, 0.5 + point.x / span, 0.5 - point.y / span)
}

fn Camera.across(self) -> Extent { Extent(@width, min(@width, @height)) }
fn Camera.down(self) -> Extent { Extent(@height, min(@width, @height)) }

test "the top of the gong is up, and a zoom puts its point in the middle" {
  (x, y) = Camera { width: 400.0, height: 214.0 }.pixel_of(Point { x: 0.5, y: 1.0 })
  expect x.is_near(250.0, 0.01) and y.is_near(7.0, 0.01)

  close = Camera { width: 400.0, height: 214.0, zoom: zoom_on(Point { x: 0.3, y: -0.6 }, 20.0) }
  middle = close.point_at(200.0, 107.0)
  expect middle.x.is_near(0.3, 1e-6) and middle.y.is_near(-0.6, 1e-6)
}
