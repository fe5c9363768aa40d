// Makes the picture of one gong. This is the heavy part of each frame, so it runs as Wasm.
import ../bronze/blow { Blow }
import ../bronze/casting { cast }
import ../bronze/flecks { Sheet, fleck_homes, twin_count }
import ../bronze/point { Point }
import ../bronze/sieve { Sieve, Tally, tally }
import ../bronze/tremble { Mix, Vibration }
import ../bronze/tuning { Phase }
import ./camera { Camera }
import ./painter { Light, paint }

// All that a gong's picture depends on, apart from its blows.
pub data Scene {
  camera: Camera,
  struck: Size,
  phases: List<Phase>,
  mix: Mix,
  sieve: Sieve,
  heat: F64,
}

pub data Picture { pixels: List<u8>, count: Tally }

pub unique type Easel {
  sheet: Sheet,
  vibration: Vibration,        // At each pair of twins.
  vibration_above: Vibration,  // Just above each pair, which gives the picture its relief.
}
  claim @sheet.flecks.size == 100_000 and @vibration.place_count == twin_count

export fn Easel.new(seed: Int, blows: [Blow]) -> Easel {
  claim result.sheet.homes == fleck_homes() and result.sheet.blows == blows

  (pairs, homes) = (cast(seed), fleck_homes())
  places = List.filled_by(twin_count, twin => homes[2 * twin].point())
  Easel {
    sheet: Sheet(homes, blows),
    vibration: Vibration(pairs, places),
    vibration_above: Vibration(pairs, places.map(place => place.plus(Point { x: 0.0, y: 0.01 }))),
  }
}

export fn Easel.set_blows(edit self, blows: [Blow]) {
  claim @sheet.homes == old @sheet.homes and @sheet.blows == blows
  claim identical(@vibration, old @vibration)

  @sheet.set_blows(blows)
}

export fn Easel.paint(edit self, scene: Scene) -> Picture {
  claim result.count.kept + result.count.sieved == 100_000
  claim @sheet.struck == scene.struck
  claim @sheet.homes == old @sheet.homes and @sheet.blows == old @sheet.blows

  // The pixels are the painter's, of all those flecks.
  claim any painter.paint(_, flecks, _) returned pixels {
    flecks == @sheet.flecks and pixels == result.pixels
  }

  // The mask and its count both come from the vibration at the scene's phases, and nothing else.
  spec shaken = (old @vibration).trembles(scene.mix, scene.phases)
  claim before painter.paint(_, _, lit_by) {
    lit_by.trembles == shaken and lit_by.sieve == scene.sieve
  }

  claim result.count == tally(scene.sieve, shaken)

  @sheet.go_to(scene.struck)
  trembles = @vibration.trembles(scene.mix, scene.phases)
  trembles_above = @vibration_above.trembles(scene.mix, scene.phases)
  light = Light { sieve: scene.sieve, trembles, trembles_above, heat: scene.heat }
  Picture { pixels: paint(scene.camera, @sheet.flecks, light), count: tally(scene.sieve, trembles) }
}

// Nothing calls this. It proves that a scene's picture is the same to the last pixel, whatever has
// been painted since.
pub fn paints_a_scene_the_same_again(edit easel: Easel, scene: Scene, between: [Scene]) -> Bool {
  claim result

  first = easel.paint(scene)
  for other in between { _ = easel.paint(other) }

  again = easel.paint(scene)
  again == first
}
