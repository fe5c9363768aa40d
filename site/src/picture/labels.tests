const middle = Point { x: 0.0, y: 0.0 }

// A number is drawn 30 pixels wide and 18 high.
fn overlap(a: Pixel, b: Pixel) -> Bool { (a.0 - b.0).abs() < 30.0 and (a.1 - b.1).abs() < 18.0 }

test "a number stays on the stage when the hammer moves its fleck off the middle" {
  close_up = Camera { width: 700, height: 700, middle_x: 350.0, middle_y: 350.0, radius: 10_000.0 }
  places = place_labels(close_up, Point { x: 0.0, y: 0.008 }, [Point { x: 0.0, y: 0.1 }])
  expect places[0].0 == 350.0 and 9.0 <= places[0].1 < 270.0
}

test "two blows that landed close together both have a number to read on a phone" {
  phone = Camera { width: 360, height: 330, middle_x: 180.0, middle_y: 165.0, radius: 400.0 }
  places = place_labels(phone, middle, [Point { x: 0.1, y: 0.0 }, Point { x: 0.11, y: 0.01 }])
  expect not overlap(places[0], places[1])
}
