// Checks what's picked against the painter's own pixels.
import ../bronze/casting { cast }
import ../bronze/flecks { Fleck, Sheet, fleck_homes }
import ../bronze/instant { Instant }
import ../bronze/smith { plan_blows }
import ../bronze/tremble { Mix }
import ./camera { Camera }
import ./expected { night_red }
import ./painter { Light, paint }

// The painter rounds each fleck's place to a pixel, so this looks at the nine round `point`.
fn peephole(point: Point) -> Camera {
  radius = 3_000.0
  Camera {
    width: 3,
    height: 3,
    middle_x: 1.5 - point.x * radius,
    middle_y: 1.5 + point.y * radius,
    radius,
  }
}

// A fleck shows if its tint matters. That depends on how far up it was pushed to get where it lies.
fn shows(id: FleckId, camera: Camera, flecks: [Fleck], light: Light) -> Bool {
  fleck = flecks[id]
  pictures = [-1_600, 1_600].map(up => {
    var tinted: List<Fleck> = flecks
    tinted[id] = Fleck { ..fleck, home: Spot { ..fleck.home, y: fleck.home.y + fleck.up - up }, up }
    paint(camera, tinted, light)
  })

  pictures[0] != pictures[1]
}

test "wherever there's paper, the fleck that's picked is the one that shows" {
  set_time_limit(180s)
  (sieve, mix, struck) = each((0, Mix.all, 0), (75, Mix.all, 364), (67, Mix.only(:lace), 150))
  (pairs, homes) = (cast(7), fleck_homes())
  blows = plan_blows(pairs, 7)
  var sheet = Sheet(homes, blows)
  sheet.go_to(struck)
  phases = Instant { struck }.phases(blows)
  places = homes.filter(home => home.x > 0).map(home => home.point())
  trembles = Vibration(pairs, places).trembles(mix, phases)
  light = Light { sieve, trembles, trembles_above: trembles, heat: 0.0 }
  var on_paper = 0
  for step in 0..250 {
    point = Point.polar(0.004 * F64(step), 2.4 * F64(step))
    camera = peephole(point)
    scene = Scene { camera, struck, phases, mix, sieve, heat: 0.0 }
    id = fleck_at(point, homes, pairs, blows, scene) else panic("that's on the gong")
    plain = paint(camera, sheet.flecks, Light { ..light, sieve: 0 })
    if plain.chunks(4).any(pixel => pixel[0] <= night_red) {
      expect sheet.flecks[id].point().distance_to(point) < 0.007
      continue
    }

    expect shows(id, camera, sheet.flecks, light)
    on_paper += 1
  }

  expect on_paper > 200
}
