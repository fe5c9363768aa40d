// Which flecks stay in the mask. All that the sieve knows of a fleck is how hard it trembles.
import ./tremble { Tremble }

// At 0 every fleck stays, and at 100 none does.
pub type Sieve = Int where 0 <= it <= 100

pub fn keeps(sieve: Sieve, tremble: Tremble) -> Bool { Int(tremble) * 100 < 256 * (100 - sieve) }

pub proof fn takes_those_that_tremble_most(
  sieve: Sieve,
  finer: Sieve,
  calm: Tremble,
  wild: Tremble,
) {
  require calm <= wild, sieve <= finer
  claim if keeps(finer, wild) { keeps(sieve, calm) }
  claim keeps(0, wild) and not keeps(100, calm)
}

pub data Tally { kept: Int, sieved: Int }

// Each tremble is shared by a fleck and its twin.
pub fn tally(sieve: Sieve, trembles: [Tremble]) -> Tally {
  claim result.kept + result.sieved == 2 * trembles.size
  claim result.kept == 2 * trembles.count(tremble => keeps(sieve, tremble))

  var kept = 0, sieved = 0
  for tremble in trembles {
    if keeps(sieve, tremble) { kept += 2 } else { sieved += 2 }
  }

  Tally { kept, sieved }
}

expect tally(50, [0, 127, 128]) == Tally { kept: 4, sieved: 2 }
expect tally(50, []) == Tally { kept: 0, sieved: 0 }
