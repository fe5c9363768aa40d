import ../bronze/point { Spot }
import ./expected { night_red }

// Paints a close view of the gong's middle, with every fleck moved out of sight but one.
fn paint_alone(id: FleckId, fleck: Fleck, sieve: Sieve) -> List<u8> {
  var flecks = List.filled(fleck_count, Fleck { home: Spot { x: 290_000, y: 0 } })
  flecks[id] = fleck
  trembles = List.filled(fleck_count / 2, u8(100))
  camera = Camera { width: 100, height: 100, middle_x: 50.0, middle_y: 50.0, radius: 1_500.0 }
  paint(camera, flecks, Light { sieve, trembles, trembles_above: trembles, heat: 0.0 })
}

fn red_at(pixels: [u8], x: Int, y: Int) -> u8 { pixels[4 * (100 * y + x)] }

test "a fleck is painted where the hammer has moved it, and is only dimmed by the sieve" {
  id: FleckId = each(0, 1, 54_321, 99_999)

  // A pixel is 0.2 mm here, and the darkest plain paper, in the shadow of a dent, has a red of 77.
  fleck = Fleck { home: Spot { x: 0, y: 0 }, across: 6_000, up: 4_000 }
  expect red_at(paint_alone(id, fleck, 0), 80, 30) >= 77
  expect red_at(paint_alone(id, fleck, 0), 50, 50) == night_red
  expect night_red < red_at(paint_alone(id, fleck, 100), 80, 30) < 35
}

test "a fleck that hangs over one edge doesn't come back at the other" {
  pixels = paint_alone(7, Fleck { home: Spot { x: 10_000, y: 0 } }, 0)
  expect red_at(pixels, 99, 50) > 90
  for y in 0..100 { expect red_at(pixels, 0, y) == night_red }
}

// How much redder than the night each fleck makes its own square of 3 by 3 pixels, when they're all
// laid out in 250 rows of 400. A pixel is 1.5 mm here.
fn inks_laid_apart(sieve: Sieve, trembles: [Tremble]) -> List<Int> {
  flecks = List.filled_by(100_000, id => Fleck {
    home: Spot { x: 4_500 * (id % 400 - 200), y: 4_500 * (125 - id / 400) },
  })

  camera = Camera { width: 1_200, height: 750, middle_x: 601.0, middle_y: 376.0, radius: 200.0 }
  pixels = paint(camera, flecks, Light { sieve, trembles, trembles_above: trembles, heat: 0.0 })
  var inks = List.filled(100_000, 0)
  for y in 0..750 {
    for x in 0..1_200 {
      inks[y / 3 * 400 + x / 3] += Int(pixels[4 * (1_200 * y + x)]) - night_red
    }
  }

  inks
}

test "all 100,000 flecks can be counted in the pixels, and the bright ones are the calm ones" {
  trembles = List.filled_by(50_000, twin => u8(twin % 251))
  inks = inks_laid_apart(50, trembles)
  expect inks.count(ink => ink > 0) == 100_000
  for id, ink in inks { expect (ink > 100) == (trembles[id / 2] < 128) }
}
