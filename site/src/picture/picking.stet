// Which fleck shows at a point of the picture.
import ../bronze/blow { Blow }
import ../bronze/casting { Pair }
import ../bronze/flecks { FleckId, flecks_near }
import ../bronze/point { Point, Spot }
import ../bronze/sieve { keeps }
import ../bronze/tremble { Vibration }
import ./easel { Scene }
import ./painter { cut_of }
import ./paper { covers }

// In a gap between flecks it's the nearest one, and off the gong it's none.
pub fn fleck_at(
  point: Point,
  homes: [Spot],
  pairs: [Pair],
  blows: [Blow],
  scene: Scene,
) -> FleckId? {
  near = flecks_near(point, homes, blows[..scene.struck])
  pile = near.filter(((id, middle)) => covers(cut_of(id), middle, point))

  // The painter pastes them in order, and the mask over the rest.
  top = pile.max_by(((id, _)) => (is_kept(homes[id], pairs, scene), id))
  (top else try near.min_by(((_, middle)) => middle.distance_to(point))).0
}

fn is_kept(home: Spot, pairs: [Pair], scene: Scene) -> Bool {
  keeps(scene.sieve, Vibration(pairs, [home.point()]).trembles(scene.mix, scene.phases)[0])
}
