import ../bronze/flecks { hammered }
import ../bronze/overtone { Overtone }
import ../bronze/smith { plan_blows }
import ../bronze/strip { Strip }
import ../bronze/tuning { phase }

const side = 300

fn scene_at(blows: [Blow], struck: Size, rung_ms: Size) -> Scene {
  Scene {
    camera: Camera { width: side, height: side, middle_x: 150.0, middle_y: 150.0, radius: 140.0 },
    struck,
    phases: Overtone.all.map(overtone => phase(blows, struck, overtone, rung_ms)),
    mix: :all,
    sieve: 67,
    heat: 0.0,
  }
}

test "a blow's picture is the same to the last pixel, whatever was painted before it" {
  blows = plan_blows(cast(4), 4)
  var easel = Easel(4, blows)
  first = easel.paint(scene_at(blows, 40, 0))
  for elsewhere in [364, 0, 41] {
    expect easel.paint(scene_at(blows, elsewhere, 777)) != first
    expect easel.paint(scene_at(blows, 40, 0)) == first
  }
}

test "the mask is mirrored, and covers as much of the disc as its count says" {
  blows = plan_blows(cast(4), 4)
  var easel = Easel(4, blows)
  picture = easel.paint(scene_at(blows, 11, 300))
  is_lit = List.filled_by(side * side, pixel => picture.pixels[4 * pixel] > 70)
  var lit = 0.0, lit_on_both_sides = 0.0
  for pixel in 0..side * side {
    if not is_lit[pixel] { continue }
    lit += 1.0
    if is_lit[pixel / side * side + side - 1 - pixel % side] { lit_on_both_sides += 1.0 }
  }

  // Twins are cut and tinted differently, so the very edges of the mask don't match.
  expect lit_on_both_sides / lit > 0.97
  expect (lit / (3.1416 * 140.0 * 140.0)).is_near(F64(picture.count.kept) / 100_000.0, 0.02)
}

test "on both sides of the gong, a fleck is lit or dark by the tremble of its own home" {
  (pairs, homes) = (cast(4), fleck_homes())
  blows = plan_blows(pairs, 4)
  sample = List.filled_by(3_030, index => homes[33 * index])
  vibration = Vibration(pairs, sample.map(home => home.point()))
  camera = Camera { width: 1_100, height: 1_100, middle_x: 550.0, middle_y: 550.0, radius: 520.0 }
  var easel = Easel(4, blows)
  for mix in [Mix.all, :only(:brows)] {
    scene = Scene { ..scene_at(blows, 200, 300), camera, mix }
    pixels = easel.paint(scene).pixels
    var (lit, dark) = (0, 0)
    for index, tremble in vibration.trembles(mix, scene.phases) {
      (x, y) = camera.pixel_of(hammered(sample[index], blows[..200]).point())
      red = pixels[4 * (1_100 * y.to_int_clamped() + x.to_int_clamped())]

      // This sieve keeps trembles of up to 84. A fleck that's only just sieved out may lie under a
      // neighbor that's kept.
      if tremble <= 84 {
        expect red > 40
        lit += 1
      } else if tremble > 120 {
        expect red < 40
        dark += 1
      }
    }

    expect lit > 100 and dark > 100
  }
}

test "an easel that's given other blows paints what a new one would, and can be given them back" {
  pairs = cast(4)
  strip = Strip(pairs, 4)
  at = Point { x: 0.3, y: 0.6 }.spot()
  struck = strip.with_blow(20, at, :nose, pairs, 4) else panic("it's the first")
  var easel = Easel(4, strip.blows), fresh = Easel(4, struck.blows)
  earlier = easel.paint(scene_at(strip.blows, 20, 0))
  later = easel.paint(scene_at(strip.blows, 40, 0))

  easel.set_blows(struck.blows)
  expect easel.paint(scene_at(struck.blows, 40, 0)) == fresh.paint(scene_at(struck.blows, 40, 0))
  expect easel.paint(scene_at(struck.blows, 20, 0)) == earlier
  easel.set_blows(strip.blows)
  expect easel.paint(scene_at(strip.blows, 40, 0)) == later
}
