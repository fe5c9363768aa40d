// Which gong is on the page, and which of its overtones are left to ring.
import ./address
import ./bookmark { Seed }
import ./bronze/casting { cast }
import ./bronze/tremble { Mix }

pub var seed: Seed = address.opened_at.seed
pub var mix = Mix.all

pub live pairs = cast(@seed)

pub fn start_over(new_seed: Seed) {
  @seed = new_seed
  @mix = :all
}

pub fn set_mix(new_mix: Mix) { @mix = new_mix }
