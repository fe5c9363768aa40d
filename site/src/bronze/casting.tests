test "no overtone moves the knot while its tones swing together" {
  seed = each(1, 2, 9_999)
  knot = Probe(Mould(seed).knot_at(:together))
  for pair in cast(seed) {
    (true_swing, sharp_swing) = pair.swings(knot)
    expect (true_swing + sharp_swing).abs() < 0.01
  }
}
