import ./casting { cast }
import ./tuning { beat }

test "every overtone starts sour enough to see, and too slow to flicker" {
  seed = each(1, 2, 77, 9_999)
  blows = plan_blows(cast(seed), seed)
  expect blows.size == 364
  expect blows.all(blow => blow.at.point().radius() < 1.0)
  for overtone in Overtone.all { expect 650 < beat(blows, 0, overtone) < 1_750 }
}

test "a seed always gets the same blows, and another seed gets others" {
  expect plan_blows(cast(5), 5) == plan_blows(cast(5), 5)
  expect plan_blows(cast(5), 5) != plan_blows(cast(6), 6)
}
