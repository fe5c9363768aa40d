// What an address keeps of a visit, and how it spells that.
import ./bronze/sieve { Sieve }
import ./bronze/smith { own_plan_length }

pub const last_seed = 9_999
pub type Seed = Int where 1 <= it <= last_seed

// An address opens the smith's own plan, so it can't name a blow past the end of that.
type BlowNumber = Int where 0 <= it <= own_plan_length

pub data Bookmark { seed: Seed, blow: BlowNumber, sieve: Sieve }

// Each part is judged alone, and is none if the address lacks it.
pub fn Bookmark.read(gong: Str?, blow: Str?, sieve: Str?) -> Bookmark {
  claim result.seed == (if gong?.to_int() is some(n) and 1 <= n <= 9_999 { n } else { 7 })
  claim result.blow == (if blow?.to_int() is some(n) and 0 <= n <= 364 { n } else { 0 })
  claim result.sieve == (if sieve?.to_int() is some(n) and 0 <= n <= 100 { n } else { 0 })

  // No address stops the page.
  claim never panics

  Bookmark {
    seed: number_in(gong, 1, last_seed) else 7,
    blow: number_in(blow, 0, own_plan_length) else 0,
    sieve: number_in(sieve, 0, 100) else 0,
  }
}

pub fn Bookmark.link(self) -> Href {
  match (@blow, @sieve) {
    (0, 0) => "?gong={@seed}"
    (_, 0) => "?gong={@seed}&blow={@blow}"
    (0, _) => "?gong={@seed}&sieve={@sieve}"
    else => "?gong={@seed}&blow={@blow}&sieve={@sieve}"
  }
}

fn number_in(part: Str?, least: Int, most: Int) -> Int? {
  number = try part?.to_int()
  if least <= number <= most { number } else { none }
}

// `link` spells each part in this way, or leaves it out.
pub proof fn reads_back(bookmark: Bookmark) {
  claim Bookmark.read("{bookmark.seed}", "{bookmark.blow}", "{bookmark.sieve}") == bookmark
  claim Bookmark.read("{bookmark.seed}", none, none)
    == Bookmark { seed: bookmark.seed, blow: 0, sieve: 0 }
}

expect Bookmark.read("44", "0200", "055") == Bookmark { seed: 44, blow: 200, sieve: 55 }
expect Bookmark.read("9999", "364", "100") == Bookmark { seed: 9_999, blow: 364, sieve: 100 }
expect Bookmark.read("10000", "365", "101") == Bookmark { seed: 7, blow: 0, sieve: 0 }
expect Bookmark.read("1", "{"0".repeat(40)}1", "1") == Bookmark { seed: 1, blow: 1, sieve: 1 }
expect Bookmark.read(none, "5", "67.0") == Bookmark { seed: 7, blow: 5, sieve: 0 }
