// The browser's address. It's read once, as the page starts. bookmarking.stet keeps it up to date.
//
// No file may import Stet's router. It starts by writing the address back without its user name,
// which a browser refuses, and the page stays blank. A link that's only a query keeps the name.
import browser
import ./bookmark { Bookmark }

pub var opened_at = read()

fn read() -> Bookmark {
  parts = URLSearchParams(query())
  Bookmark.read(parts.get("gong"), parts.get("blow"), parts.get("sieve"))
}

// The compiler can't tell this from a change to the history, so app.stet's claims let it off. Keep
// it to this one line.
fn query() -> Text { window.location.search }

pub fn write(bookmark: Bookmark) { Nav.replace(bookmark.link()) }
