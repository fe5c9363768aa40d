import test_tabs { wait }
import ./bronze/point { Point }
import ./looking { color_of, counts, open_gong, wait_for_a_frame }

with test_tabs

const mouth = Point { x: 0.05, y: -0.56 }

test "the gong starts as a plain disc, which cools from orange to brown" {
  tab = open_gong()
  hot = color_of(tab, mouth)
  expect hot.r > 190 and 60 < hot.g < 150 and hot.b < 60
  wait(6s)
  cold = color_of(tab, mouth)
  expect 80 < cold.r < 160 and cold.r > cold.g > cold.b
  expect counts(tab) == [100_000, 0, 100_000]
  expect color_of(tab, Point { x: 0.8, y: 0.8 }).r == 13
}

test "the sieve takes flecks out and gives them all back" {
  tab = open_gong()
  tab.type("Sieve", "100")
  wait_for_a_frame()
  expect counts(tab) == [0, 100_000, 100_000] and color_of(tab, mouth).r < 75
  tab.type("Sieve", "0")
  wait_for_a_frame()
  expect counts(tab) == [100_000, 0, 100_000] and color_of(tab, mouth).r > 150
}
