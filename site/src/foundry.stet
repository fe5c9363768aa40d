// Pouring a gong, and choosing which.
import icons { Icon }
import ./bookmark { Seed, last_seed }
import ./bookmarking
import ./clock
import ./gong
import ./hammering
import ./striking

fn pour(seed: Seed) {
  gong.start_over(seed)
  hammering.start_over()
  clock.start_over()
  striking.turn_off()

  // The address follows only a change to its parts, and pouring the same gong again may make none.
  // But a pour always leaves its gong's own link there, so "/" becomes "/?gong=7".
  bookmarking.write_now()
}

pub fn pour_another() {
  pour((gong.seed + Random.below(last_seed - 1)) % last_seed + 1)
}

pub view Foundry() {
  var wanted: Seed? = gong.seed

  task follow_the_gong {
    restart on gong.seed

    @wanted = gong.seed
  }

  <section class="foundry">
    <h2><label for="seed">"Gong number"</label></h2>
    <form on.submit={if @wanted is some(seed) { pour(seed) }}>
      <input id="seed" inputmode="numeric" autocomplete="off" value={edit @wanted}/>
      <button disabled={@wanted is none}>"Pour"</button>
      <button type="button" class="ghost" on.click={pour_another()}>
        <Icon name={icons.dices}/>"Any"
      </button>
    </form>
    <p class="hint">
      if @wanted is none {
        "Gongs are numbered from 1 to {last_seed}."
      } else if hammering.has_visitors_blow {
        "Your own blows aren't kept. The address stops just before them."
      } else {
        "Every number hides a different face. The address keeps your place."
      }
    </p>
  </section>
}
