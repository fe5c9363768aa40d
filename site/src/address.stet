// The page's address, which keeps the visitor's place.
import router
import ./forge
import ./place { Place }
import ./sifting

// A browser ignores or refuses changes of address that come too fast, as a drag's would.
const time_between_writes = 500ms

// The visitor's own blows aren't in it, so it stops just before them.
live wanted = Place { seed: forge.seed, blow: forge.last_untouched, sieve: sifting.setting }
var kept = read()

pub fn read() -> Place {
  Place.read(router.query("gong"), router.query("blow"), router.query("sieve"))
}

pub fn write() {
  @kept = @wanted
  router.replace(@kept.link())
}

task follow_the_place {
  loop {
    await until @wanted != @kept
    write()
    await sleep(time_between_writes)
  }
}
