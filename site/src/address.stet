// The page's address, which keeps the visitor's place.
import router
import ./place { Place }

pub fn read() -> Place {
  Place.read(router.query("gong"), router.query("blow"), router.query("sieve"))
}
