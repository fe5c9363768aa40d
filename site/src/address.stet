// The page's address, which keeps the visitor's place.
//
// No file may import Stet's router. It starts by writing the address back without its user name,
// which a browser refuses, and the page stays blank. A link that's only a query keeps the name.
import browser
import ./clock
import ./gong
import ./hammering
import ./place { Place }
import ./sifting

// A browser ignores or refuses changes of address that come too fast, as a drag's would.
const time_between_writes = 500ms

// The visitor's own blows aren't in it, so it stops just before them.
live wanted = Place {
  seed: gong.seed,
  blow: hammering.strip.last_untouched(clock.struck),
  sieve: sifting.setting,
}

var kept = read()

pub fn read() -> Place {
  query = URLSearchParams(window.location.search)
  Place.read(query.get("gong"), query.get("blow"), query.get("sieve"))
}

pub fn write() {
  @kept = @wanted
  window.history.replace_state(none, "", @kept.link())
}

task follow_the_place {
  loop {
    await until @wanted != @kept
    write()
    await sleep(time_between_writes)
  }
}
