// One fleck's history: the blows that move it, and the places where they've left it.
import ./blow { Blow }
import ./flecks { blows_that_move, hammered, moves }
import ./point { Point, Spot }

// A blow that moves the fleck, whether or not it has landed yet.
pub data LitBlow { number: Int, blow: Blow, has_landed: Bool }

// The fleck is `at` the end of a trail that starts where it was poured.
pub data Journey { at: Point, trail: List<Point>, blows: List<LitBlow> }

// Follows the fleck that was poured at `home`, when `struck` of the blows have landed.
pub fn Journey.new(home: Spot, blows: [Blow], struck: Size) -> Journey {
  require struck <= blows.size

  // Just the blows that move it are lit, each under its own number.
  claim every number in 1..=blows.size {
    result.blows.any(lit => lit.number == number) == moves(home, blows, number)
  }

  claim every lit in result.blows {
    blows.get(lit.number - 1) == lit.blow and lit.has_landed == (lit.number <= struck)
  }

  // The trail starts at the pour, and stops wherever a blow has left the fleck since.
  claim result.trail.size > 0 and identical(result.trail[0], hammered(home, blows[..0]).point())
  claim every number in 1..=struck {
    if moves(home, blows, number) {
      result.trail.any(stop => identical(stop, hammered(home, blows[..number]).point()))
    }
  }

  movers = blows_that_move(home, blows)
  stops = [0] + movers.filter(number => number <= struck)
  Journey {
    at: hammered(home, blows[..struck]).point(),
    trail: stops.map(number => hammered(home, blows[..number]).point()),
    blows: movers.map(number => LitBlow {
      number,
      blow: blows[number - 1],
      has_landed: number <= struck,
    }),
  }
}
