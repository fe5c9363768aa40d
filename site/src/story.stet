// A few words on what's happening, and the one thing to do next.
import ./bronze/smith
import ./clock
import ./foundry
import ./gong
import ./hammering
import ./listening { Listen }
import ./sifting
import ./stopping { Press, StopButton }

type Chapter =
  | hot
  | plain
  | coarse
  | bare
  | layer
  | peeled
  | sour
  | slowing
  | almost_still
  | still
  | struck
  | lull
  | mending
  | tuned_yourself

// In millihertz. The smith's own plan is down to about this when his taps turn light.
const faint_beat = 200

live reached = current_chapter()

fn current_chapter() -> Chapter {
  if sifting.setting == 0 {
    return if clock.heat > 0.0 { :hot } else { :plain }
  }

  if sifting.setting < 40 { return :coarse }
  if gong.mix is :only(_) { return :layer }
  if sifting.setting > 80 { return :bare }
  if gong.mix is :without(_) { return :peeled }
  blow = clock.showing else return :sour
  if clock.struck == hammering.strip_length {
    return if blow.is_visitors() { :tuned_yourself } else { :still }
  }

  if clock.beats.all(beat => beat == 0) { return :lull }
  if blow.is_visitors() { return :struck }
  if is_almost_still() { return :almost_still }
  if hammering.has_visitors_blow { :mending } else { :slowing }
}

// Once a visitor's blow has landed, a blow's number says nothing of how lively the face is.
fn is_almost_still() -> Bool {
  if hammering.blows[..clock.struck].any(blow => blow.is_visitors()) {
    clock.beats.all(beat => beat <= faint_beat)
  } else {
    clock.struck >= smith.own_plan_length * 3 / 4
  }
}

table words(chapter: Chapter) -> Str {
  :hot            => "A hundred thousand flecks of bronze, still glowing from the pour. The note is sour, and something in it is moving."
  :plain          => "It looks like a plain brown disc. But as it rings, some of its flecks tremble far more than the rest."
  :bare           => "So fine a sieve wears the face away. Slide it back, and the flecks will all return."
  :coarse         => "The wildest flecks are the first to go. A finer sieve will show what the rest are hiding."
  :layer          => "One overtone rings alone, and shakes just its own layer of the face loose."
  :peeled         => "One overtone is damped. This is the face with that layer peeled away."
  :sour           => "The flecks that hold on make a face. It crawls and chews exactly as fast as the clashing tones beat."
  :slowing        => "Each blow brings two clashing tones a little closer. The beating slows, and so does the struggle."
  :almost_still   => "Only light taps now. It can hardly move."
  :still          => "The last blow has landed, and nothing is left to beat. It's looking straight at you."
  :struck         => "Your blow has landed. Some tones clash, and the face moves as fast as they beat."
  :lull           => "It's in tune, and holds still for now. The next blow on the strip is yours."
  :mending        => "Each of the smith's blows brings two clashing tones a little closer, and slows the struggle."
  :tuned_yourself => "You tuned it yourself. It's looking straight at you."
}

live next_step = if @reached == :bare {
  Step.loosen
} else if @reached is :hot | :plain | :coarse {
  Step.sieve
} else if clock.pace == :hammering {
  Step.rest
} else if clock.struck < hammering.strip_length {
  Step.tune
} else {
  Step.pour
}

table Step | label: Str {
  sieve    | "Sieve out the trembling"
  loosen   | "Loosen the sieve"
  tune     | "Let the smith tune it"
  rest     | "Stay the smith's hand"
  pour     | "Pour another gong"
}

fn take_next_step(press: Press) {
  // A double click takes just one step.
  if press.click_count >= 2 or sifting.sift.running { return }
  match @next_step {
    :sieve | :loosen => sifting.sift()
    :tune | :pour if press.is_to_stop => {}
    :tune => clock.hammer()
    :rest => clock.rest()
    :pour => {
      sifting.open()
      foundry.pour_another()
    }
  }
}

pub view Story() {
  <section class="story">
    <p role="status">{words(@reached)}</p>
    <StopButton
      class="primary"
      aria-disabled={sifting.sift.running}
      on.press={take_next_step(value)}
    >
      {@next_step.label}
    </StopButton>
    <Listen/>
  </section>
}
