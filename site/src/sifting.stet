// The sieve's slider, and its count of the flecks.
import ./bronze/flecks { fleck_count }
import ./bronze/sieve { Sieve, Tally }

pub var setting: Sieve = 0
var counted = Tally { kept: fleck_count, sieved: 0 }

pub fn report(count: Tally) { @counted = count }

pub view SieveControl() {
  <section class="sieve">
    <h2><label for="sieve">"Sieve"</label></h2>
    <input id="sieve" type="range" min="0" max="100" value={edit @setting}/>
    <dl class="tally">
      <div><dt>"hold on"</dt><dd>{@counted.kept.with_commas()}</dd></div>
      <div><dt>"sieved out"</dt><dd>{@counted.sieved.with_commas()}</dd></div>
      <div><dt>"flecks"</dt><dd>{(@counted.kept + @counted.sieved).with_commas()}</dd></div>
    </dl>
  </section>
}
