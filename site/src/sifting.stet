// The sieve's slider, and its count of the flecks.
import ./address
import ./bronze/flecks { fleck_count }
import ./bronze/sieve { Sieve, Tally }
import ./slider { Slider }

// The mask is at its best about here.
const revealing: Sieve = 67

pub var setting: Sieve = address.opened_at.sieve
var counted = Tally { kept: fleck_count, sieved: 0 }

pub fn report(count: Tally) { @counted = count }
pub fn open() { @setting = 0 }

// Slides the sieve to where the mask shows, quickly at first and then slowly.
pub action sift() {
  skip if running

  gap = F64(@setting - revealing)
  start = await Window.next_frame()
  while @setting != revealing {
    left = max(0.0, 1.0 - (await Window.next_frame() - start) / 3_000.0)
    @setting = revealing + (gap * left * left).to_int_clamped()
  }
}

fn slide_by_hand(to: Sieve) {
  sift.stop()
  @setting = to
}

pub view SieveControl() {
  <section class="sieve">
    <h2><label for="sieve">"Sieve"</label></h2>
    <Slider
      id="sieve"
      class="mesh"
      min="0"
      max="100"
      position={@setting}
      on.slide={slide_by_hand(value)}
    />
    <dl class="tally">
      <div><dt>"hold on"</dt><dd>{@counted.kept.with_commas()}</dd></div>
      <div><dt>"sieved out"</dt><dd>{@counted.sieved.with_commas()}</dd></div>
      <div><dt>"flecks"</dt><dd>{(@counted.kept + @counted.sieved).with_commas()}</dd></div>
    </dl>
  </section>
}
