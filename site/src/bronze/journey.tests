import ./samples { blow_at }

test "a trail runs from the pour through each move so far, and ends at the fleck" {
  home = Spot { x: 30_000, y: 0 }
  blows = [blow_at(0, 0), blow_at(200_000, 0), blow_at(30_000, 30_000)]
  stops = [home, Spot { x: 30_900, y: 0 }, Spot { x: 30_900, y: -900 }].map(stop => stop.point())
  for struck, reached in [1, 2, 2, 3] {
    journey = Journey(home, blows, struck)
    expect journey.trail == stops[..reached] and journey.at == stops[reached - 1]
  }
}
