// All the blows from the pour to the stare, and how a visitor's blow joins them.
import ./blow { Blow }
import ./casting { Pair }
import ./overtone { Overtone }
import ./point { Spot }
import ./smith { plan_afresh, plan_blows }
import ./tuning { Phase, beat, counts_back, exact_phase, phase }
import ./visitor { beat_after, half_swing, worth_of }

const most_visitors_blows = 60

pub type Strip { pub readonly blows: List<Blow> }
  claim @blows.size > 0
  claim @blows.count(blow => blow.is_visitors()) <= 60
  // A sharp tone never goes below its true one.
  claim every struck in 0..=@blows.size {
    every overtone: Overtone { beat(@blows, struck, overtone) >= 0 }
  }

// The smith's own plan.
pub fn Strip.new(pairs: [Pair], seed: Int) -> Strip { Strip { blows: plan_blows(pairs, seed) } }

// The strip once a visitor has struck after `struck` of its blows, or none if their arm is tired.
pub fn Strip.with_blow(
  self,
  struck: Size,
  at: Spot,
  overtone: Overtone,
  pairs: [Pair],
  seed: Int,
) -> Strip? {
  require struck <= @blows.size
  claim (result is none) == (@blows[..struck].count(blow => blow.is_visitors()) >= 60)

  // Nothing before it changes.
  claim if result is some(after) {
    after.blows.size > struck and after.blows[..struck] == @blows[..struck]
  }

  claim if result is some(after) {
    every number in 0..=struck {
      every other: Overtone { rings_alike(@blows, after.blows, number, other) }
    }
  }

  // It lands where it was aimed, at half a swing, and the rest are the smith's.
  claim if result is some(after) {
    after.blows[struck] is Blow { force: 50, hand: :visitor(_), .. }
      and after.blows[struck].at == at
      and after.blows[struck].overtone == overtone
      and after.blows[struck + 1..].all(blow => not blow.is_visitors())
  }

  // It changes its own overtone's beat, and no other.
  claim if result is some(after) {
    every other: Overtone {
      beat(after.blows, struck + 1, other)
        == if other == overtone {
          beat_after(beat(@blows, struck, other), worth_of(pairs[Int(other)], at))
        } else {
          beat(@blows, struck, other)
        }
    }
  }

  earlier = @blows[..struck]
  if earlier.count(blow => blow.is_visitors()) >= most_visitors_blows { return none }

  var beats: [Size; 7] = [0; 7]
  var phases: [Phase; 7] = [0; 7]
  for other in Overtone.all {
    beats[Int(other)] = beat(@blows, struck, other)
    phases[Int(other)] = phase(@blows, struck, other, 0)
  }

  was = beats[Int(overtone)]
  beats[Int(overtone)] = beat_after(was, worth_of(pairs[Int(overtone)], at))
  easing = was - beats[Int(overtone)]
  blow = Blow { at, force: half_swing, overtone, easing, hand: :visitor(phases) }
  plan = plan_afresh(pairs, seed, struck + 1, beats)
  spec planned = plan
  blows = earlier + [blow] + plan

  // The new blows count back to just the beats and phases that were showing, and so to all before.
  prove blows[struck + 1..] == planned and blows[..struck] == earlier and blows[struck] == blow
  prove every other: Overtone { rings_alike(@blows, blows, struck, other) } by {
    counts_back(blows, struck, other)
  }

  prove every number in 0..=struck {
    every other: Overtone { rings_alike(@blows, blows, number, other) }
  } by {
    rang_alike(@blows, blows, struck, number, other)
  }

  Strip { blows }
}

// That blow, unless a visitor's has landed by then. If so, the one just before the first of theirs.
pub fn Strip.last_untouched(self, struck: Size) -> Size {
  require struck <= @blows.size
  claim result <= struck and is_untouched(@blows, result)
  claim result == struck or @blows[result].is_visitors()

  @blows[..struck].find_where(blow => blow.is_visitors()) else struck
}

// Nothing calls this. It proves that every strip that's made from the smith's `own` plan, by any
// number of blows, still starts like it.
pub fn keeps_the_smiths_start(
  own: Strip,
  strip: Strip,
  struck: Size,
  at: Spot,
  overtone: Overtone,
  pairs: [Pair],
  seed: Int,
) -> ProofOnly<Bool> {
  require struck <= strip.blows.size
  proved require strip == own or starts_like(own.blows, strip.blows)
  claim result

  after = strip.with_blow(struck, at, overtone, pairs, seed) else strip
  proof_only(starts_like(own.blows, after.blows))
}

// Whether `blows` has the same blows, beats and phases as `own`, up to the first of a visitor's.
spec fn starts_like(own: [Blow], blows: [Blow]) -> Bool {
  every number in 0..=blows.size {
    if is_untouched(blows, number) {
      number <= own.size
        and blows[..number] == own[..number]
        and every overtone: Overtone { rings_alike(own, blows, number, overtone) }
    }
  }
}

spec fn is_untouched(blows: [Blow], struck: Int) -> Bool {
  0 <= struck <= blows.size and every index in 0..struck { not blows[index].is_visitors() }
}

// Whether an overtone has the same beat and phase after that many of either list's blows.
spec fn rings_alike(these: [Blow], those: [Blow], struck: Int, overtone: Overtone) -> Bool {
  0 <= struck <= min(these.size, those.size)
    and beat(these, struck, overtone) == beat(those, struck, overtone)
    and exact_phase(these, struck, overtone, 0) == exact_phase(those, struck, overtone, 0)
}

proof fn rang_alike(these: [Blow], those: [Blow], struck: Size, earlier: Size, overtone: Overtone) {
  require rings_alike(these, those, struck, overtone)
  require earlier <= struck, these[..struck] == those[..struck]
  claim rings_alike(these, those, earlier, overtone)

  if earlier < struck {
    rang_alike(these, those, struck, earlier + 1, overtone)

    // Both lists count back over the same blow.
    counts_back(these, earlier, overtone)
    counts_back(those, earlier, overtone)
  }
}
