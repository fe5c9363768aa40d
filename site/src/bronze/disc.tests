import ./shape { Probe }

const thin_spot = Point { x: 0.4, y: -0.3 }
const knot = Point { x: 0.3, y: 0.2 }

fn sample_tone(spread: F64) -> Shape {
  Disc().tone(Band { middle: 20.0, spread }, [Flaw { at: thin_spot, weight: 1.0 }], knot, 0.5)
}

test "a tone swings widest at its flaw and at the flaw's twin, and not at all at the knot" {
  tone = sample_tone(6.0)
  expect tone.at(Probe(thin_spot)).is_near(0.5, 0.01)
  expect tone.at(Probe(Point { x: -0.4, y: -0.3 })) == tone.at(Probe(thin_spot))
  expect tone.at(Probe(knot)).is_near(0.0, 0.001)
}

test "a narrow band's tone obeys the wave equation" {
  tone = sample_tone(0.5)
  step = 0.05
  neighbors = [(step, 0.0), (-step, 0.0), (0.0, step), (0.0, -step)]
  for point in [thin_spot, Point { x: 0.7, y: 0.1 }, Point { x: 0.1, y: 0.8 }] {
    mean = neighbors.sum(((x, y)) => tone.at(Probe(point.plus(Point { x, y })))) / 4.0

    // Round any circle, a standing wave averages J0(wavenumber * radius) of its value at the
    // middle.
    expect mean.is_near(0.7652 * tone.at(Probe(point)), 0.01)
  }
}
