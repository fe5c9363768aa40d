import ./casting { cast }

test "every overtone starts sour enough to see, and too slow to flicker" {
  seed = each(1, 2, 77, 9_999)
  blows = plan_blows(cast(seed), seed)
  expect blows.size == 364
  expect blows.all(blow => blow.at.point().radius() < 1.0)
  for overtone in Overtone.all { expect 650 < beat(blows, 0, overtone) < 1_750 }
}

test "a seed always gets the same blows, and another seed gets others" {
  expect plan_blows(cast(5), 5) == plan_blows(cast(5), 5)
  expect plan_blows(cast(5), 5) != plan_blows(cast(6), 6)
}

test "a fresh plan calms every overtone at an even rate, from its start to its end" {
  pairs = cast(7)
  starts: List<[Size; 7]> = [
    [1_002, 886, 1_156, 1_196, 857, 1_224, 1_036],
    [3_000, 0, 1, 25, 26, 500, 3_000],
    [0, 0, 0, 0, 0, 0, 313],
    [3_000; 7],
  ]

  for index, beats in starts {
    plan = plan_afresh(pairs, 7, 1, beats)
    expect plan.size == [298, 264, 13, 840][index]
    expect plan.all(blow => blow.at.point().radius() < 1.0)
    for struck in 0..=plan.size {
      for overtone in Overtone.all {
        even = beats[Int(overtone)] * (plan.size - struck) / plan.size
        expect (beat(plan, struck, overtone) - even).abs() <= 50
      }
    }
  }

  expect plan_afresh(pairs, 7, 1, [0; 7]) == []
}

test "a fresh plan is the same each time, and a later one on the strip has other places" {
  pairs = cast(7)
  plan = plan_afresh(pairs, 7, 365, [100; 7])
  expect plan == plan_afresh(pairs, 7, 365, [100; 7])
  later = plan_afresh(pairs, 7, 394, [100; 7])
  expect later.all(blow => plan.all(earlier => earlier.at != blow.at))
}
