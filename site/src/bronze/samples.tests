// Blows for the tests to hammer flecks with.
import ./blow { Blow }
import ./point { Spot }

// A full swing, which leaves a dent with a radius of 60 mm.
pub fn blow_at(x: Int, y: Int) -> Blow {
  Blow { at: Spot { x, y }, force: 100, overtone: :mouth, easing: 1 }
}
