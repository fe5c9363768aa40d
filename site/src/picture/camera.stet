// Where the gong is drawn in its picture.
import ../bronze/point { Point }

pub type Pixels = Int where 0 <= it <= 16_384

// How far across and down the picture something is.
pub type Pixel = (F64, F64)

// The size of the picture, and the middle and the radius of the gong in it, all in pixels.
pub data Camera { width: Pixels, height: Pixels, middle_x: F64, middle_y: F64, radius: F64 }

pub fn Camera.pixel_of(self, point: Point) -> Pixel {
  (@middle_x + point.x * @radius, @middle_y - point.y * @radius)
}

pub fn Camera.point_at(self, x: F64, y: F64) -> Point {
  Point { x: (x - @middle_x) / @radius, y: (@middle_y - y) / @radius }
}

// The same view, with `density` pixels across each of this one's.
pub fn Camera.sharpened(self, density: F64) -> Camera {
  Camera {
    width: to_pixels(F64(@width) * density),
    height: to_pixels(F64(@height) * density),
    middle_x: @middle_x * density,
    middle_y: @middle_y * density,
    radius: @radius * density,
  }
}

pub fn to_pixels(length: F64) -> Pixels { length.round().to_int_clamped(1, 16_384) }

test "the top of the gong is up" {
  camera = Camera { width: 400, height: 220, middle_x: 200.0, middle_y: 110.0, radius: 100.0 }
  expect camera.pixel_of(Point { x: 0.5, y: 1.0 }) == (250.0, 10.0)
  expect camera.sharpened(2.0).point_at(500.0, 20.0) == Point { x: 0.5, y: 1.0 }
}
