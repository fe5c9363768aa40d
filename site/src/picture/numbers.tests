import ./expected { stage_span }

const middle = Point { x: 0.0, y: 0.0 }

// A number is drawn 30 pixels wide and 18 high.
fn overlap(a: Pixel, b: Pixel) -> Bool { (a.0 - b.0).abs() < 30.0 and (a.1 - b.1).abs() < 18.0 }

test "a number stays on the stage when the hammer moves its fleck off the middle" {
  close_up = Camera { width: 700, height: 700, middle_x: 350.0, middle_y: 350.0, radius: 10_000.0 }
  numbers = lay_out(close_up, Point { x: 0.0, y: 0.008 }, [], [Point { x: 0.0, y: 0.1 }])
  expect numbers[0].0 == 350.0 and 9.0 <= numbers[0].1 < 270.0
}

test "two blows that landed close together both have a number to read on a phone" {
  phone = Camera { width: 360, height: 330, middle_x: 180.0, middle_y: 165.0, radius: 400.0 }
  numbers = lay_out(phone, middle, [], [Point { x: 0.1, y: 0.0 }, Point { x: 0.11, y: 0.01 }])
  expect not overlap(numbers[0], numbers[1])
}

type Side = Int where 290 <= it <= 1_500
type Percent = Int where -100 <= it <= 100
type Scale = Int where 1 <= it <= 40
type Dents = List<(Percent, Percent)> where it.size <= 40

// The gong's middle is `across` and `down` from the stage's, where 50 is at the edge.
fn camera_for(width: Side, height: Side, scale: Scale, across: Int, down: Int) -> Camera {
  Camera {
    width,
    height,
    middle_x: F64(width * (50 + across)) / 100.0,
    middle_y: F64(height * (50 + down)) / 100.0,
    radius: F64(min(width, height) * scale) / stage_span,
  }
}

// A trail that ends in the middle. No blow moves a fleck further than these legs do.
fn trail_of(legs: [(Percent, Percent)]) -> List<Point> {
  var trail: List<Point> = [middle]
  for (x, y) in legs {
    trail.insert(0, trail[0].plus(Point { x: F64(x) / 25_000.0, y: F64(y) / 25_000.0 }))
  }

  trail
}

fn expect_readable(camera: Camera, trail: [Point], dents: [Point]) {
  numbers = lay_out(camera, middle, trail, dents)
  expect numbers.size == dents.size
  for index, number in numbers {
    (to_right, to_bottom) = (F64(camera.width) - number.0, F64(camera.height) - number.1)
    expect min(number.0, to_right) >= 15.0 and min(number.1, to_bottom) >= 9.0
    expect to_right >= 112.0 + 15.0 or to_bottom >= 40.0 + 9.0  // The zoom buttons are there.
    expect not overlap(number, camera.pixel_of(middle))
    expect not numbers[..index].any(other => overlap(number, other))
  }
}

test "every number can be read, on any stage and wherever the fleck is" (
  width: Side,
  height: Side,
  scale: Scale,
  across: Percent,
  down: Percent,
  legs: Dents,
  dents: Dents,
) {
  points = dents.map(((x, y)) => Point { x: F64(x) / 500.0, y: F64(y) / 500.0 })
  expect_readable(camera_for(width, height, scale, across, down), trail_of(legs), points)
}

test "forty numbers can be read on the smallest phone" {
  dents = List.filled_by(40, index => Point.polar(0.005 * F64(index), 2.4 * F64(index)))
  expect_readable(camera_for(320, 290, each(1, 3, 32), 0, 0), [middle], dents)
}

test "forty numbers can be read even if the trail leaves no room" {
  trail = List.filled_by(60, index => Point.polar(0.03, 2.4 * F64(index)))
  expect_readable(camera_for(290, 290, 40, 0, 0), trail, List.filled(40, middle))
}

// How far a pixel is from the lozenge's box.
fn distance_from(number: Pixel, pixel: Pixel) -> F64 {
  (x, y) =
    (pixel.0.clamp(number.0 - 15.0, number.0 + 15.0), pixel.1.clamp(number.1 - 9.0, number.1 + 9.0))
  (pixel.0 - x).hypot(pixel.1 - y)
}

type RoomySide = Int where 600 <= it <= 1_500

test "where there's room, the numbers of blows that land on a fleck keep off it and its trail" (
  width: RoomySide,
  height: RoomySide,
  scale: Scale,
  legs: Dents,
  dents: Dents,
) {
  (camera, trail) = (camera_for(width, height, scale, 0, 0), trail_of(legs))
  points = dents.map(((x, y)) => Point { x: F64(x) / 10_000.0, y: F64(y) / 10_000.0 })
  for number in lay_out(camera, middle, trail, points) {
    expect distance_from(number, camera.pixel_of(middle)) > 0.006 * camera.radius + 6.0
    for leg in 1..trail.size {
      (from, to) = (camera.pixel_of(trail[leg - 1]), camera.pixel_of(trail[leg]))
      for share in [0.0, 0.25, 0.5, 0.75, 1.0] {
        pixel = (from.0 + share * (to.0 - from.0), from.1 + share * (to.1 - from.1))
        expect distance_from(number, pixel) > 0.0003 * camera.radius
      }
    }
  }
}

test "a number that has room is on its own ray" (
  width: Side,
  height: Side,
  across: Percent,
  down: Percent,
  angle: u8,
) {
  camera = camera_for(width, height, 32, across / 8, down / 8)
  number = lay_out(camera, middle, [], [Point.polar(0.1, F64(angle))])[0]
  point = camera.point_at(number.0, number.1)
  expect point.distance_to(Point.polar(point.radius(), F64(angle))) < 1e-9
}
