// Keeps the address at the gong, the blow and the sieve that are showing.
import ./address
import ./bookmark { Bookmark }
import ./clock
import ./gong
import ./hammering
import ./sifting

// A browser ignores or refuses changes of address that come too fast, as a drag's would.
const time_between_writes = 500ms

// The visitor's own blows aren't in it, so it stops just before them.
live wanted = Bookmark {
  seed: gong.seed,
  blow: hammering.strip.last_untouched(clock.struck),
  sieve: sifting.setting,
}

var kept = address.opened_at

pub fn write_now() {
  @kept = @wanted
  address.write(@kept)
}

task follow_the_page {
  loop {
    await until @wanted != @kept
    write_now()
    await sleep(time_between_writes)
  }
}
