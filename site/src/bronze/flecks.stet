// The hundred thousand flecks, and where the hammer has moved each of them.
import math { pi }
import random
import ./blow { Blow }
import ./point { Point, Spot, to_radii }

pub const fleck_count = 100_000

// Flecks 0 and 1 are twins, which are poured at mirrored places, and so are 2 and 3, and so on.
pub const twin_count = 50_000

pub type FleckId = Int where 0 <= it < fleck_count

// Where each fleck is poured. They're spread like a sunflower's seeds, and then jostled.
pub fn fleck_homes() -> List<Spot> {
  claim result.size == 100_000
  claim every twin in 0..twin_count { result[2 * twin + 1] == result[2 * twin].mirrored() }

  var rng = random.new(0)
  var homes = List<Spot>()
  for twin in 0..twin_count {
    radius = ((F64(twin) + 0.5) / F64(twin_count)).sqrt()
    angle = pi * (F64(twin) * 0.618_033_988_749_895).floor_mod(1.0)
    jostle = Point { x: 0.003 * (rng.float() - 0.5), y: 0.003 * (rng.float() - 0.5) }
    place = Point.polar(radius, angle).plus(jostle)

    // A fleck that lay right on the middle line would hide its twin.
    home = Point { x: max(place.x, 0.001), y: place.y }.spot()
    homes.push(home)
    homes.push(home.mirrored())
  }

  homes
}

// A fleck has been moved `across` and `up` from its home, in microns.
pub data Fleck { home: Spot, across: Int = 0, up: Int = 0 }

pub fn Fleck.point(self) -> Point {
  Point { x: to_radii(@home.x + @across), y: to_radii(@home.y + @up) }
}

// All that these blows have moved the fleck that was poured at `home`, across and up.
spec fn drift(home: Spot, blows: [Blow]) -> (Int, Int) {
  (blows.sum(blow => blow.push(home).0), blows.sum(blow => blow.push(home).1))
}

// The fleck that was poured at `home`, once these blows have landed.
pub fn hammered(home: Spot, blows: [Blow]) -> Fleck {
  claim result.home == home and (result.across, result.up) == drift(home, blows)

  across = blows.sum(blow => blow.push(home).0)
  Fleck { home, across, up: blows.sum(blow => blow.push(home).1) }
}

// Whether the fleck is somewhere else after this blow than it was before.
pub spec fn moves(home: Spot, blows: [Blow], number: Int) -> Bool {
  1 <= number <= blows.size and drift(home, blows[..number]) != drift(home, blows[..number - 1])
}

// The numbers of the blows that move a fleck, counting from 1.
pub fn blows_that_move(home: Spot, blows: [Blow]) -> List<Int> {
  claim every number in result { 1 <= number <= blows.size }
  claim every number in 1..=blows.size { result.has(number) == moves(home, blows, number) }

  var numbers = List<Int>()
  for index, blow in blows {
    invariant every number in numbers { 1 <= number <= index }

    // The list is right so far. Without this, the proof has sometimes needed a long search.
    invariant every number in 1..=index { numbers.has(number) == moves(home, blows, number) }

    // A blow changes the drift by just its own push.
    prove moves(home, blows, index + 1) == (blow.push(home) != (0, 0))
    if blow.push(home) != (0, 0) { numbers.push(index + 1) }
  }

  numbers
}

// The flecks that these blows have left within 6 mm of `point`, and where each lies.
pub fn flecks_near(point: Point, homes: [Spot], blows: [Blow]) -> List<(FleckId, Point)> {
  // No fleck is hammered nearly this far, so most needn't be followed. A visitor can strike one
  // place over and over, and each of those blows moves a fleck by up to 0.0013.
  too_far = 0.12 + 0.002 * F64(blows.count(blow => blow.is_visitors()))
  var near = List<(FleckId, Point)>()
  for id in 0..fleck_count {
    if homes[id].point().distance_to(point) > too_far { continue }
    place = hammered(homes[id], blows).point()
    if place.distance_to(point) < 0.02 { near.push((id, place)) }
  }

  near
}

// All the flecks, partway through the hammering. It moves a blow at a time in either direction,
// which is far quicker than hammering each fleck from the start.
pub type Sheet {
  pub readonly homes: List<Spot>,
  pub readonly blows: List<Blow>,
  pub readonly struck: Size,
  pub readonly flecks: List<Fleck>,
}
  claim @struck <= @blows.size
  // No fleck is gained or lost.
  claim @flecks.size == @homes.size
  claim every id in 0..@homes.size { @flecks[id].home == @homes[id] }
  // Where a fleck is depends on which blow this is, and not on how we got there.
  claim every fleck in @flecks {
    (fleck.across, fleck.up) == drift(fleck.home, @blows[..@struck])
  }

pub fn Sheet.new(homes: [Spot], blows: [Blow]) -> Sheet {
  claim result.homes == homes and result.blows == blows

  Sheet { homes, blows, struck: 0, flecks: homes.map(home => Fleck { home }) }
}

pub fn Sheet.go_to(edit self, struck: Size) {
  require struck <= @blows.size
  claim @struck == struck and @homes == old @homes and @blows == old @blows

  while @struck < struck { @step_forward() }
  while @struck > struck { @step_back() }
}

// Undoes the blows that have landed, as far as the first that `blows` doesn't share.
pub fn Sheet.set_blows(edit self, blows: [Blow]) {
  claim @homes == old @homes and @blows == blows

  var shared = 0
  while shared < min(@struck, blows.size) and @blows[shared] == blows[shared] { shared += 1 }
  @go_to(shared)
  @blows = blows
}

fn Sheet.step_forward(edit self) {
  require @struck < @blows.size

  shove(edit @flecks, @blows[@struck], 1)
  @struck += 1
}

fn Sheet.step_back(edit self) {
  require @struck > 0

  @struck -= 1
  shove(edit @flecks, @blows[@struck], -1)
}

// A blow lands when this is 1, and is undone when it's -1.
type Direction = Int where -1 <= it <= 1

fn shove(edit flecks: [Fleck], blow: Blow, direction: Direction) {
  for edit fleck in flecks {
    (across, up) = blow.push(fleck.home)
    fleck.across += direction * across
    fleck.up += direction * up
  }
}
