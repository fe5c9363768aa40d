// Places on the gong. Its middle is (0, 0), and y points up.

// A place in radii of the gong, for the smooth things: waves, and the picture.
pub data Point { x: F64, y: F64 }

// The angle is in radians, clockwise from the top.
pub fn Point.polar(radius: F64, angle: F64) -> Point {
  Point { x: radius * angle.sin(), y: radius * angle.cos() }
}

pub fn Point.radius(self) -> F64 { (@x * @x + @y * @y).sqrt() }

// The angle from the top, from 0 to pi, which is the same on the left as on the right.
pub fn Point.angle_from_top(self) -> F64 { @x.abs().atan2(@y) }

pub fn Point.plus(self, other: Point) -> Point { Point { x: @x + other.x, y: @y + other.y } }

pub fn Point.distance_to(self, other: Point) -> F64 {
  Point { x: @x - other.x, y: @y - other.y }.radius()
}

// The gong is 60 cm across.
pub const radius_in_microns = 300_000

pub type Microns = Int where -1_000_000 <= it <= 1_000_000

// A place in whole microns, for the hammering, where a move has to be undone exactly.
pub data Spot { x: Microns, y: Microns }

pub fn Point.spot(self) -> Spot { Spot { x: to_microns(@x), y: to_microns(@y) } }

pub fn Spot.point(self) -> Point { Point { x: to_radii(@x), y: to_radii(@y) } }

pub fn Spot.mirrored(self) -> Spot { Spot { x: -@x, y: @y } }

pub fn to_radii(microns: Int) -> F64 { F64(microns) / F64(radius_in_microns) }

fn to_microns(radii: F64) -> Microns {
  (radii * F64(radius_in_microns)).to_int_clamped(-1_000_000, 1_000_000)
}
