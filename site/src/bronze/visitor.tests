import ./casting { cast }

test "every overtone has a good place, where the sharp tone's share is at least 0.95" {
  for pair in cast(each(1, 7, 44, 311, 9_999)) {
    place = good_place(pair).point()
    (t, s) = pair.swings(Probe(place))
    expect s * s / (s * s + t * t) >= 0.95 and 0.39 < place.radius() < 0.75
  }
}
