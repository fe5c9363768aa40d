// Everything about one seed's gong that never changes.
import ./blow { Blow }
import ./casting { cast }
import ./flecks { fleck_count, pour, twin_count }
import ./point { Point, Spot }
import ./smith { blow_count, plan_blows }
import ./tremble { Vibration }

pub type Gong {
  pub readonly homes: List<Spot>,
  pub readonly blows: List<Blow>,
  pub readonly vibration: Vibration,        // At each pair of twins.
  pub readonly vibration_above: Vibration,  // Just above each, which gives the picture its relief.
}
  claim @homes.size == fleck_count and @blows.size == blow_count

pub fn Gong.new(seed: Int) -> Gong {
  (pairs, homes) = (cast(seed), pour())
  places = List.filled_by(twin_count, twin => homes[2 * twin].point())
  Gong {
    homes,
    blows: plan_blows(pairs, seed),
    vibration: Vibration(pairs, places),
    vibration_above: Vibration(pairs, places.map(place => place.plus(Point { x: 0.0, y: 0.01 }))),
  }
}
