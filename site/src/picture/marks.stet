// What's drawn with the canvas's pen, over the flecks, and in what order. None of it is part of the
// mask.
import browser
import ../bronze/point { Point, Spot, to_radii }
import ./camera { Camera }
import ./chalk { draw_chalk }
import ./glowing { Flash, glow }
import ./numbers { draw_numbers }
import ./pen { circle, trace_path }
import ./spotlight { Spotlight }

pub data Marks { heat: F64, flashes: List<Flash>, spotlight: Spotlight?, chalk: Spot? }

// `camera` is in CSS pixels, and the canvas has `density` of its own across each of those.
pub fn Marks.draw(self, pen: CanvasRenderingContext2D, camera: Camera, density: F64) {
  // Each blow flashes where it lands, and nothing else glows on a cold gong.
  claim every flash in @flashes { glow(at: flash.blow.at.point()) called }
  claim before glow(_, _, at, _, _, _) {
    @heat > 0.0 or @flashes.any(flash => identical(at, flash.blow.at.point()))
  }

  claim if @spotlight is not none { Spotlight.draw called and draw_numbers called }

  // Nothing is drawn over a number. Every other shape is one of these two.
  claim before circle(_, _, _) { numbers.draw_number never called }
  claim before trace_path(_, _, _) { numbers.draw_number never called }

  pen.save()
  pen.scale(density, density)
  if @heat > 0.0 {
    glow(pen, camera, Point { x: 0.0, y: 0.0 }, 0.93, 1.07, 0.4 * @heat * @heat)
  }

  for flash in @flashes {
    // A ripple runs out to the edge of the dent as it fades.
    ripple = to_radii(flash.blow.reach()) * (1.0 - 0.8 * flash.brightness * flash.brightness)
    glow(pen, camera, flash.blow.at.point(), ripple - 0.02, ripple, 0.9 * flash.brightness)
  }

  if @spotlight is some(spotlight) { spotlight.draw(pen, camera) }
  if @chalk is some(place) { draw_chalk(pen, camera.pixel_of(place.point())) }
  if @spotlight is some(spotlight) { draw_numbers(pen, camera, spotlight.journey) }
  pen.restore()
}
