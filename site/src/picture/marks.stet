// What's drawn with the canvas's pen, over the flecks. None of it is part of the mask.
import browser
import math { tau }
import ../bronze/blow { Blow }
import ../bronze/flecks { blows_that_move, hammered, moves }
import ../bronze/instant { Instant }
import ../bronze/point { Point, Spot, to_radii }
import ../bronze/tuning { ms_per_blow }
import ./camera { Camera, Pixel }
import ./labels { place_labels, ring_radius, stop_radius }
import ./paper { corners }

const flash_ms = 400

// A small stage has no room for more, so only a fleck's first blows are numbered.
const most_numbers = 40

// To the outside of the chalk ring, in pixels at any zoom.
pub const chalk_radius = 22.0

// A blow that has just landed. Its brightness fades from 1 to 0.
pub data Flash { blow: Blow, brightness: F64 }

// A blow that moves the chosen fleck, whether or not it has landed yet.
pub data LitBlow { number: Int, blow: Blow, has_landed: Bool }

// The chosen fleck is `at` the end of a trail that starts where it was poured.
pub data Spotlight { at: Point, cut: Int, trail: List<Point>, blows: List<LitBlow> }

// Follows the fleck that was poured at `home`, when `struck` of the blows have landed.
pub fn Spotlight.new(home: Spot, cut: Int, blows: [Blow], struck: Size) -> Spotlight {
  require struck <= blows.size

  // Just the blows that move it are lit, each under its own number.
  claim every number in 1..=blows.size {
    result.blows.any(lit => lit.number == number) == moves(home, blows, number)
  }

  claim every lit in result.blows {
    blows.get(lit.number - 1) == lit.blow and lit.has_landed == (lit.number <= struck)
  }

  // The trail starts at the pour, and stops wherever a blow has left the fleck since.
  claim result.trail.size > 0 and identical(result.trail[0], hammered(home, blows[..0]).point())
  claim every number in 1..=struck {
    if moves(home, blows, number) {
      result.trail.any(stop => identical(stop, hammered(home, blows[..number]).point()))
    }
  }

  movers = blows_that_move(home, blows)
  stops = [0] + movers.filter(number => number <= struck)
  Spotlight {
    at: hammered(home, blows[..struck]).point(),
    cut,
    trail: stops.map(number => hammered(home, blows[..number]).point()),
    blows: movers.map(number => LitBlow {
      number,
      blow: blows[number - 1],
      has_landed: number <= struck,
    }),
  }
}

pub data Marks { heat: F64, flashes: List<Flash>, spotlight: Spotlight?, chalk: Spot? }

pub fn flashes(blows: [Blow], now: Instant) -> List<Flash> {
  require now.struck <= blows.size

  // These are the latest blows, newest first, for 400 ms each.
  claim result.size == min(now.struck, max(400 - now.rung_ms, 0).ceil_div(100))
  claim every back in 0..result.size { result[back].blow == blows[now.struck - 1 - back] }

  var found = List<Flash>()
  for index in reverse 0..now.struck {
    age_ms = now.rung_ms + (now.struck - 1 - index) * ms_per_blow
    if age_ms >= flash_ms { break }
    found.push(Flash { blow: blows[index], brightness: 1.0 - F64(age_ms) / F64(flash_ms) })
  }

  found
}

// `camera` is in CSS pixels, and the canvas has `density` of its own across each of those.
pub fn Marks.draw(self, pen: CanvasRenderingContext2D, camera: Camera, density: F64) {
  // Each blow flashes where it lands, and nothing else glows on a cold gong.
  claim every flash in @flashes { glow(at: flash.blow.at.point()) called }
  claim before glow(_, _, at, _, _, _) {
    @heat > 0.0 or @flashes.any(flash => identical(at, flash.blow.at.point()))
  }

  claim if @spotlight is not none { Spotlight.draw called and Spotlight.draw_numbers called }

  // Nothing is drawn over a number. Every other shape is one of these two.
  claim before circle(_, _, _) { draw_number never called }
  claim before trace_path(_, _, _) { draw_number never called }

  pen.save()
  pen.scale(density, density)
  if @heat > 0.0 {
    glow(pen, camera, Point { x: 0.0, y: 0.0 }, 0.93, 1.07, 0.4 * @heat * @heat)
  }

  for flash in @flashes {
    // A ripple runs out to the edge of the dent as it fades.
    ripple = to_radii(flash.blow.reach()) * (1.0 - 0.8 * flash.brightness * flash.brightness)
    glow(pen, camera, flash.blow.at.point(), ripple - 0.02, ripple, 0.9 * flash.brightness)
  }

  if @spotlight is some(spotlight) { spotlight.draw(pen, camera) }
  if @chalk is some(place) { draw_chalk(pen, camera.pixel_of(place.point())) }
  if @spotlight is some(spotlight) { spotlight.draw_numbers(pen, camera) }
  pen.restore()
}

// The ring has dark edges, so that it shows on the brightest bronze.
fn draw_chalk(pen: CanvasRenderingContext2D, middle: Pixel) {
  circle(pen, middle, chalk_radius - 3.0)
  pen.stroke_style = night(0.8)
  pen.line_width = 6.0
  pen.stroke()
  pen.stroke_style = "white"
  pen.line_width = 3.0
  pen.stroke()
}

// Adds a soft ring of orange light, between two distances from `at`.
fn glow(
  pen: CanvasRenderingContext2D,
  camera: Camera,
  at: Point,
  inner: F64,
  outer: F64,
  strength: F64,
) {
  (x, y) = camera.pixel_of(at)
  light = pen.create_radial_gradient(x, y, inner * camera.radius, x, y, outer * camera.radius)
  light.add_color_stop(0, "rgb(255 60 0 / 0)")
  light.add_color_stop(0.5, "rgb(255 120 30 / {strength.to_fixed(3)})")
  light.add_color_stop(1, "rgb(255 60 0 / 0)")
  pen.fill_style = light
  pen.global_composite_operation = :lighter
  circle(pen, (x, y), outer * camera.radius)
  pen.fill()
  pen.global_composite_operation = :source_over
}

fn Spotlight.draw(self, pen: CanvasRenderingContext2D, camera: Camera) {
  claim every lit in @blows { draw_dent(lit: lit, fleck: @at) called }
  claim before draw_dent(_, _, lit, _) { @blows.has(lit) }

  // The whole trail is drawn, and no other.
  claim draw_trail.calls.size == 1
  claim before draw_trail(_, _, trail) { identical(trail, @trail) }

  pen.fill_style = night(0.18)
  pen.fill_rect(0, 0, camera.width, camera.height)
  for lit in @blows { draw_dent(pen, camera, lit, @at) }

  trace_path(pen, camera, corners(@cut).map(corner => corner.plus(@at)))
  pen.fill_style = verdigris(1.0)
  pen.fill()

  pen.stroke_style = "white"
  circle(pen, camera.pixel_of(@at), ring_radius(camera))
  pen.stroke()
  draw_trail(pen, camera, @trail)
}

fn Spotlight.draw_numbers(self, pen: CanvasRenderingContext2D, camera: Camera) {
  spec first_forty = @blows[..min(@blows.size, 40)]
  claim every lit in first_forty { draw_number(lit: lit) called }

  // Each number goes in the place that was found for its own dent.
  claim before place_labels(_, fleck, trail, dents) {
    identical(fleck, @at)
      and identical(trail, @trail)
      and identical(dents, first_forty.map(lit => lit.blow.at.point()))
  }

  claim before draw_number(_, place, lit) {
    any place_labels returned places {
      any index in 0..first_forty.size {
        lit == first_forty[index] and identical(place, places[index])
      }
    }
  }

  numbered = @blows[..min(@blows.size, most_numbers)]
  places = place_labels(camera, @at, @trail, numbered.map(lit => lit.blow.at.point()))
  for index, lit in numbered { draw_number(pen, places[index], lit) }
}

fn draw_trail(pen: CanvasRenderingContext2D, camera: Camera, trail: [Point]) {
  pen.stroke_style = night(1.0)
  trace_path(pen, camera, trail)
  pen.stroke()
  pen.fill_style = "white"
  for stop in trail {
    circle(pen, camera.pixel_of(stop), stop_radius(camera))
    pen.stroke()
    pen.fill()
  }
}

// Lights the dent, and a ray from its middle to the fleck.
fn draw_dent(pen: CanvasRenderingContext2D, camera: Camera, lit: LitBlow, fleck: Point) {
  middle = lit.blow.at.point()
  pen.stroke_style = verdigris(if lit.has_landed { 0.9 } else { 0.3 })
  pen.line_width = 1.5
  circle(pen, camera.pixel_of(middle), to_radii(lit.blow.reach()) * camera.radius)
  pen.stroke()
  trace_path(pen, camera, [middle, fleck])
  pen.stroke()
}

fn draw_number(pen: CanvasRenderingContext2D, place: Pixel, lit: LitBlow) {
  pen.begin_path()
  pen.round_rect(place.0 - 15.0, place.1 - 9.0, 30, 18, 9)
  pen.fill_style = if lit.has_landed { verdigris(1.0) } else { night(0.85) }
  pen.fill()
  pen.fill_style = if lit.has_landed { night(1.0) } else { verdigris(1.0) }
  pen.font = "600 11px system-ui, sans-serif"
  pen.text_align = :center
  pen.fill_text("{lit.number}", place.0, place.1 + 4.0, max_width: 26)
}

fn verdigris(opacity: F64) -> Text { "rgb(111 227 200 / {opacity})" }
fn night(opacity: F64) -> Text { "rgb(13 11 10 / {opacity})" }

fn trace_path(pen: CanvasRenderingContext2D, camera: Camera, points: [Point]) {
  pen.begin_path()
  for point in points {
    (x, y) = camera.pixel_of(point)
    pen.line_to(x, y)
  }
}

fn circle(pen: CanvasRenderingContext2D, middle: Pixel, radius: F64) {
  pen.begin_path()
  pen.arc(middle.0, middle.1, radius, 0, tau)
}
