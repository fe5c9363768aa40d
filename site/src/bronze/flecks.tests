import ./casting { cast }
import ./samples { blow_at }
import ./smith { plan_blows }
import ./strip { Strip }
import ./visitor { good_place }

test "the flecks are all different, and cover the disc evenly" {
  homes = fleck_homes()
  expect Set.of(homes).size == 100_000
  expect homes.all(home => home.point().radius() < 1.003)
  expect 24_800 < homes.count(home => home.point().radius() < 0.5) < 25_200
  expect 24_800 < homes.count(home => home.x > 0 and home.y > 0) < 25_200
}

test "a blow pushes a fleck straight away from it, if the fleck is in its dent" {
  home = Spot { x: 30_000, y: 0 }
  blows = [blow_at(0, 0), blow_at(-30_000, 0), blow_at(30_000, 0), blow_at(30_000, 30_000)]

  // Halfway to the edge of a 60 mm dent, the bronze stretches by three quarters of 4%.
  expect hammered(home, blows) == Fleck { home, across: 900, up: -900 }
  expect blows_that_move(home, blows) == [1, 4]
}

test "any wandering through the blows ends where going straight there does" (stops: List<u8>) {
  homes = [Spot { x: 30_000, y: 0 }, Spot { x: -7_001, y: 12_345 }, Spot { x: 250_000, y: 0 }]
  blows = [blow_at(0, 0), blow_at(9_000, -333), blow_at(30_000, 30_000)]
  var sheet = Sheet(homes, blows)
  for stop in stops {
    sheet.go_to(stop % 4)
    expect sheet.flecks == homes.map(home => hammered(home, blows[..stop % 4]))
  }
}

fn nearest_fleck(point: Point, homes: [Spot], blows: [Blow]) -> FleckId? {
  flecks_near(point, homes, blows).min_by(near => near.1.distance_to(point)).map(near => near.0)
}

test "a fleck is found where the hammer has left it" {
  (homes, id) = (fleck_homes(), each(0, 31_337, 99_999))
  blows = List.filled(10, blow_at(homes[id].x - 30_000, homes[id].y))
  expect nearest_fleck(homes[id].point().plus(Point { x: 0.03, y: 0.0 }), homes, blows) == id
  expect nearest_fleck(Point { x: 0.9, y: 0.9 }, homes, blows) is none
}

// In a sample of every gong's flecks, this gong's were hammered furthest.
test "the quick search finds the fleck that following all of them does" {
  (homes, blows) = (fleck_homes(), plan_blows(cast(2_851), 2_851))
  var sheet = Sheet(homes, blows)
  sheet.go_to(364)
  furthest =
    sheet.flecks.max_by(fleck => fleck.across.pow(2) + fleck.up.pow(2)) else panic("no flecks")
  rim = Point { x: 0.0, y: -1.005 }
  for point in [furthest.point(), furthest.home.point(), Point { x: -0.123, y: 0.456 }, rim] {
    nearest = sheet.flecks.min_by(fleck => fleck.point().distance_to(point))
    expect nearest_fleck(point, homes, blows).map(id => sheet.flecks[id]) == nearest
  }
}

// Of 700 gongs that were struck like this, this one's flecks went furthest.
test "the quick search misses no fleck after a visitor strikes one place 60 times" {
  set_time_limit(120s)
  (homes, pairs) = (fleck_homes(), cast(287))
  at = good_place(pairs[0])
  var strip = Strip(pairs, 287)
  for _ in 0..60 {
    strip = strip.with_blow(strip.blows.size, at, :cheeks, pairs, 287) else panic("60 are allowed")
  }

  dented = homes
    .filter(home => home.point().distance_to(at.point()) < 0.3)
    .map(home => hammered(home, strip.blows))

  furthest = dented.max_by(fleck => fleck.across.pow(2) + fleck.up.pow(2)) else panic("no flecks")
  expect flecks_near(furthest.point(), homes, strip.blows).size
    == dented.count(fleck => fleck.point().distance_to(furthest.point()) < 0.02)
}
