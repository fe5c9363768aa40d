// All the blows from the pour to the stare, and how a visitor's blow joins them.
import ./blow { Blow }
import ./casting { Pair }
import ./overtone { Overtone }
import ./point { Spot }
import ./smith { plan_afresh, plan_blows }
import ./tuning { Phase, beat, phase }
import ./visitor { beat_after, half_swing, worth_of }

const most_visitors_blows = 60

pub type Strip { pub readonly blows: List<Blow> }
  claim @blows.size > 0
  claim @blows.count(blow => blow.is_visitors()) <= 60

// The smith's own plan.
pub fn Strip.new(pairs: [Pair], seed: Int) -> Strip { Strip { blows: plan_blows(pairs, seed) } }

// The strip once a visitor has struck after `struck` of its blows, or none if their arm is tired.
pub fn Strip.with_blow(
  self,
  struck: Size,
  at: Spot,
  overtone: Overtone,
  pairs: [Pair],
  seed: Int,
) -> Strip? {
  require struck <= @blows.size

  earlier = @blows[..struck]
  if earlier.count(blow => blow.is_visitors()) >= most_visitors_blows { return none }

  var beats: [Size; 7] = [0; 7]
  var phases: [Phase; 7] = [0; 7]
  for other in Overtone.all {
    beats[Int(other)] = beat(@blows, struck, other)
    phases[Int(other)] = phase(@blows, struck, other, 0)
  }

  was = beats[Int(overtone)]
  beats[Int(overtone)] = beat_after(was, worth_of(pairs[Int(overtone)], at))
  easing = was - beats[Int(overtone)]
  blow = Blow { at, force: half_swing, overtone, easing, hand: :visitor(phases) }
  Strip { blows: earlier + [blow] + plan_afresh(pairs, seed, struck + 1, beats) }
}
