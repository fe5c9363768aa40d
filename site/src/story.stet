// A few words on what's happening, and the one thing to do next.
import ./bronze/smith { blow_count }
import ./forge
import ./listening { Listen }
import ./sifting

type Chapter = hot | plain | bare | sour | slowing | almost_still | still

live reached: Chapter = if sifting.setting == 0 {
  if forge.heat > 0.0 { :hot } else { :plain }
} else if sifting.setting > 85 {
  :bare
} else {
  after_blow(forge.struck)
}

fn after_blow(struck: Int) -> Chapter {
  if struck == 0 { return :sour }
  if struck == blow_count { return :still }
  if struck < blow_count * 3 / 4 { :slowing } else { :almost_still }
}

table words(chapter: Chapter) -> Str {
  :hot          => "A hundred thousand flecks of bronze, still glowing from the pour. The note is sour, and something in it is moving."
  :plain        => "It looks like a plain brown disc. But as it rings, some of its flecks tremble far more than the rest."
  :bare         => "Hardly a fleck is still enough for so fine a sieve. Slide it back, and they'll all return."
  :sour         => "The flecks that hold on make a face. It crawls and chews exactly as fast as the gong's tones beat against each other."
  :slowing      => "Each blow brings two clashing tones a little closer. The beating slows, and so does the struggle."
  :almost_still => "Only light taps now. It can hardly move."
  :still        => "The last blow has landed, and nothing is left to beat. It's looking straight at you."
}

live next_step = if sifting.setting == 0 {
  Step.sieve
} else if forge.pace == :hammering {
  Step.rest
} else if forge.struck < blow_count {
  Step.tune
} else {
  Step.pour
}

table Step | label: Str {
  sieve    | "Sieve out the trembling"
  tune     | "Let the smith tune it"
  rest     | "Stay the smith's hand"
  pour     | "Pour another gong"
}

fn take_next_step() {
  match @next_step {
    :sieve => sifting.sift()
    :tune => forge.hammer()
    :rest => forge.rest()
    :pour => forge.pour_another()
  }
}

pub view Story() {
  <section class="story">
    <p role="status">{words(@reached)}</p>
    // The button ignores presses while the sieve slides, so that a double click takes just one
    // step.
    <button
      class="primary"
      aria-disabled={sifting.sift.running}
      on.click={if not sifting.sift.running { take_next_step() }}
    >
      {@next_step.label}
    </button>
    <Listen/>
  </section>
}
