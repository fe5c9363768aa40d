// Choosing which gong to pour.
import icons { Icon }
import ./forge
import ./place { Seed, last_seed }

pub view Foundry() {
  var wanted: Seed? = forge.seed

  task follow_the_gong {
    restart on forge.seed

    @wanted = forge.seed
  }

  <section class="foundry">
    <h2><label for="seed">"Gong number"</label></h2>
    <form on.submit={if @wanted is some(seed) { forge.pour(seed) }}>
      <input id="seed" inputmode="numeric" autocomplete="off" value={edit @wanted}/>
      <button disabled={@wanted is none}>"Pour"</button>
      <button type="button" class="ghost" on.click={forge.pour_another()}>
        <Icon name={icons.dices}/>"Any"
      </button>
    </form>
    <p class="hint">
      if @wanted is none {
        "Gongs are numbered from 1 to {last_seed}."
      } else if forge.strike_count > 0 {
        "Your own blows aren't kept. The address stops just before them."
      } else {
        "Every number hides a different face. The address keeps your place."
      }
    </p>
  </section>
}
