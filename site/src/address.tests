import test_tabs { BrowserTab, css, open_blank_tab, role, wait }
import ./bronze/point { Point }
import ./looking { color_of, counts, glimpse, open_gong, wait_for_a_frame }

with test_tabs

fn expect_at(tab: BrowserTab, seed: Int, blow: Int, sieve: Int) {
  expect tab.value("Gong number") == "{seed}" and tab.value("Sieve") == "{sieve}"
  expect tab.texts(css(".count")) == ["Blow {blow} of 364"] and tab.value("Blow") == "{blow}"
}

// Only the pour's glow lights this place, which is just off the rim.
fn is_glowing(tab: BrowserTab) -> Bool { color_of(tab, Point { x: 0.0, y: 1.04 }).r != 13 }

// No time has passed in this tab, so it shows its first picture.
fn open_first_picture(link: Str) -> BrowserTab {
  tab = open_blank_tab()
  tab.resize(1_000, 760)
  tab.set_frame_rate(4)
  tab.visit(link)
  tab
}

test "the first picture at the last blow is the still face" {
  tab = open_first_picture("/?gong=311&blow=364&sieve=67")
  expect_at(tab, 311, 364, 67)
  expect not is_glowing(tab) and counts(tab)[0] == 67_790
  expect tab.texts(role(:status))
    == ["The last blow has landed, and nothing is left to beat. It's looking straight at you."]
}

test "an address opens just what dragging there shows, and rings on in the same way" {
  set_time_limit(120s)
  blow = each(0, 1, 200)
  [opened, dragged] = ["&blow={blow}&sieve=67", ""].map(rest => {
    tab = open_first_picture("/?gong=44{rest}")
    if rest.is_empty() {
      tab.type("Sieve", "67")
      tab.type("Blow", "{blow}")
    }

    wait(1_100ms)
    seen = (tab.texts(css("main")), glimpse(tab), is_glowing(tab))
    tab.close()
    seen
  }) else panic("there are two")

  expect opened == dragged and opened.2 == (blow == 0)
}

test "the parts come in any order, with leading zeros and among unknown ones" {
  tab = open_gong("/?sieve=055&from=mail&blow=0200&gong=44")
  expect_at(tab, 44, 200, 55)
  expect tab.has_text(css(".layer", showing: "Mouth"), "440.000 and 440.316 Hz")
}

test "a bad part doesn't spoil the others" {
  set_time_limit(120s)
  tab = open_gong("/?gong=0&blow=100&sieve=101")
  expect_at(tab, 7, 100, 0)
  expect counts(tab)[0] == 100_000
  for blow in ["365", "-1", "7.5", "1e2", "99999999999999999999999", ""] {
    tab.visit("/?gong=44&blow={blow}&sieve=67")
    expect_at(tab, 44, 0, 67)
  }
}

test "an old link opens a glowing disc with the sieve open, and stays as it is" {
  (link, seed) = each(("/?gong=311", 311), ("/", 7))
  tab = open_gong(link)
  wait(1s)
  expect_at(tab, seed, 0, 0)
  expect is_glowing(tab) and counts(tab)[0] == 100_000 and tab.address() == link
}

test "a mangled address opens a page that works" {
  set_time_limit(180s)
  tab = open_gong()
  for (query, seed, blow, sieve) in [
    ("gong=%&blow=%E0%A4%A&sieve=67", 7, 0, 67),
    ("%=%ff&&=&gong=44&blow&sieve==5#%", 44, 0, 0),
    ("gong=3&gong=4&blow=9&blow=10&sieve=x&sieve=67", 3, 9, 0),
    ("gong=3&amp;blow=9&sieve=%00#blow=9", 3, 0, 0),
    ("gong=٤&blow=%31%32&sieve=<b>", 7, 12, 0),
    ("gong=-9223372036854775808&blow=9223372036854775807&sieve=-1", 7, 0, 0),
    ("blow={"0".repeat(4_000)}5&sieve={"9".repeat(4_000)}", 7, 5, 0),
  ] {
    tab.visit("/?{query}")
    expect_at(tab, seed, blow, sieve)
    tab.click("Next blow")
    wait_for_a_frame()
    expect_at(tab, seed, blow + 1, sieve)
    expect (counts(tab)[0] == 100_000) == (sieve == 0)
  }
}
