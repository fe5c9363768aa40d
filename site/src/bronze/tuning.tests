import ./point { Spot }

const middle = Spot { x: 0, y: 0 }

const three_blows: List<Blow> = [
  Blow { at: middle, force: 50, overtone: :mouth, easing: 300 },
  Blow { at: middle, force: 50, overtone: :eyes, easing: 70 },
  Blow { at: middle, force: 50, overtone: :mouth, easing: 200 },
]

expect [0, 1, 2, 3].map(struck => beat(three_blows, struck, :mouth)) == [500, 200, 200, 0]
expect tones(three_blows, 0, :mouth) == (440_000, 440_500)
expect beat(three_blows, 0, :lace) == 0
expect phase([], 0, :lace, 12_345) == 0

test "tones half a hertz apart beat once in two seconds" {
  // The mouth has (500 + 200 + 200) mHz for 100 ms still to go, which is 0.09 of a beat.
  expect phase(three_blows, 0, :mouth, 0) == 910_000
  expect phase(three_blows, 0, :mouth, 1_000) == 410_000
  expect phase(three_blows, 0, :mouth, 2_000) == 910_000
}

test "the beat hasn't drifted after a year of ringing" {
  expect phase(three_blows, 0, :mouth, 365 * 86_400_000) == 910_000
}

expect [0, 3].map(struck => sourest(three_blows, struck)) == [:mouth, :cheeks]

test "the blows before a visitor's count back from the phases that it kept" {
  hand = blow.Hand.visitor([0, 250_000, 0, 0, 0, 0, 0])
  waking = Blow { at: middle, force: 50, overtone: :mouth, easing: -150, hand }
  blows = [three_blows[0], waking, three_blows[2]]
  expect [0, 1, 2, 3].map(struck => beat(blows, struck, :mouth)) == [350, 50, 200, 0]
  expect [0, 1, 2, 3].map(struck => phase(blows, struck, :mouth, 0))
    == [215_000, 250_000, 980_000, 0]
}
