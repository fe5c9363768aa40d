import random
import test_tabs { BrowserTab, css, role, wait }
import ./looking {
  Picture, counts, halo, is_dark, load_page, open_gong, open_to_strike, picture_at, picture_of,
  strike_middle, the_face, wait_for_a_frame, which_blow,
}

with test_tabs

fn expect_at(tab: BrowserTab, seed: Int, blow: Int, sieve: Int) {
  expect tab.value("Gong number") == "{seed}" and tab.value("Sieve") == "{sieve}"
  expect which_blow(tab) == "Blow {blow} of 364" and tab.value("Blow") == "{blow}"
}

fn expect_address_soon(tab: BrowserTab, query: Str) {
  wait(1s)
  expect tab.address() == "/?{query}"
}

test "the first picture at the last blow is the still face, and the next gong has only its number" {
  set_time_limit(120s)
  tab = load_page("/?gong=311&blow=364&sieve=67")
  expect_at(tab, 311, 364, 67)
  expect is_dark(tab, halo) and counts(tab)[0] == 67_790
  expect tab.texts(role(:status))
    == ["The last blow has landed, and nothing is left to beat. It's looking straight at you."]

  tab.click("Pour another gong")
  expect tab.value("Gong number") != "311"
  expect_address_soon(tab, "gong={tab.value("Gong number")}")
}

test "an address opens just what dragging there shows, and rings on in the same way" {
  set_time_limit(120s)
  blow = each(0, 1, 200)
  [opened, dragged] = ["&blow={blow}&sieve=67", ""].map(rest => {
    tab = load_page("/?gong=44{rest}")
    if rest.is_empty() {
      tab.type("Sieve", "67")
      tab.type("Blow", "{blow}")
    }

    wait(1_100ms)
    seen = (tab.texts(css("main")), picture_of(tab), is_dark(tab, halo))
    tab.close()
    seen
  }) else panic("there are two")

  expect opened == dragged and opened.2 == (blow > 0)
}

test "the parts come in any order, with leading zeros and among unknown ones" {
  tab = open_gong("/?sieve=055&from=mail&blow=0200&gong=44")
  expect_at(tab, 44, 200, 55)
  expect tab.has_text(css(".layer", showing: "Mouth"), "440.000 and 440.316 Hz")
  tab.click("Next blow")
  expect_address_soon(tab, "gong=44&blow=201&sieve=55")
}

test "a bad part doesn't spoil the others" {
  set_time_limit(120s)
  tab = open_gong("/?gong=0&blow=100&sieve=101")
  expect_at(tab, 7, 100, 0)
  expect counts(tab)[0] == 100_000
  for blow in ["365", "-1", "7.5", "1e2", "99999999999999999999999", ""] {
    tab.visit("/?gong=44&blow={blow}&sieve=67")
    expect_at(tab, 44, 0, 67)
  }
}

test "an old link opens a glowing disc with the sieve open, and stays as it is" {
  (link, seed) = each(("/?gong=311", 311), ("/", 7))
  tab = open_gong(link)
  wait(1s)
  expect_at(tab, seed, 0, 0)
  expect not is_dark(tab, halo) and counts(tab)[0] == 100_000 and tab.address() == link
  tab.click("Pour")
  expect tab.address() == "/?gong={seed}"
}

test "a mangled address opens a page that works" {
  set_time_limit(180s)
  tab = open_gong()
  for (query, seed, blow, sieve) in [
    ("gong=%&blow=%E0%A4%A&sieve=67", 7, 0, 67),
    ("%=%ff&&=&gong=44&blow&sieve==5#%", 44, 0, 0),
    ("gong=3&gong=4&blow=9&blow=10&sieve=x&sieve=67", 3, 9, 0),
    ("gong=3&amp;blow=9&sieve=%00#blow=9", 3, 0, 0),
    ("gong=٤&blow=%31%32&sieve=<b>", 7, 12, 0),
    ("gong=-9223372036854775808&blow=9223372036854775807&sieve=-1", 7, 0, 0),
    ("blow={"0".repeat(4_000)}5&sieve={"9".repeat(4_000)}", 7, 5, 0),
  ] {
    tab.visit("/?{query}")
    expect_at(tab, seed, blow, sieve)
    tab.click("Next blow")
    expect_address_soon(
      tab,
      "gong={seed}&blow={blow + 1}{if sieve > 0 { "&sieve={sieve}" } else { "" }}",
    )
    expect (counts(tab)[0] == 100_000) == (sieve == 0)
  }
}

test "a reload comes back to the blow and the sieve, with the smith resting and nothing else kept" {
  set_time_limit(120s)
  tab = open_gong("/?gong=7")
  tab.type("Sieve", "67")
  tab.type("Blow", "100")
  for control in [css(".layer", showing: "Eyes"), "Pick one for me", "Hear it ring", "Freeze"] {
    tab.click(control)
  }

  expect_address_soon(tab, "gong=7&blow=100&sieve=67")
  tab.reload()
  expect_at(tab, 7, 100, 67)
  expect tab.has_text(css(".layer", showing: "Nose"), "1100.000 and 1100.900 Hz")
  expect tab.is_visible("The smith's blow slowed Cheeks by 0.031 Hz.") and is_dark(tab, halo)
  expect tab.is_visible("Hear it ring") and tab.is_visible("One fleck")
  expect tab.is_disabled("Zoom out") and tab.has_text(role(:status), "The beating slows")
  first = counts(tab)
  wait(2s)
  expect_at(tab, 7, 100, 67)
  expect counts(tab) != first
}

test "the address follows the smith, a pour and the sieve, and one press of Back leaves the page" {
  set_time_limit(120s)
  tab = open_gong("/?gong=3")
  tab.visit("/?gong=7&blow=350&sieve=67")
  tab.set_frame_rate(20)
  wait(250ms)
  tab.click("Hammer")
  wait(1_250ms)
  expect_at(tab, 7, 363, 67)
  wait(50ms)
  expect_at(tab, 7, 364, 67)
  expect counts(tab)[0] == 71_534
  tab.set_frame_rate(1)
  expect_address_soon(tab, "gong=7&blow=364&sieve=67")
  tab.type("Gong number", "42")
  tab.click("Pour")
  expect_address_soon(tab, "gong=42&sieve=67")
  tab.type("Sieve", "0")
  expect_address_soon(tab, "gong=42")
  tab.back()
  expect tab.address() == "/?gong=3"
}

test "the address follows the sieve as it slides by itself, and blow 0 comes back glowing" {
  set_time_limit(120s)
  tab = open_gong("/?gong=7")
  tab.click("Sieve out the trembling")
  wait(5s)
  expect tab.address() == "/?gong=7&sieve=67"
  tab.reload()
  expect_at(tab, 7, 0, 67)
  expect not is_dark(tab, halo)
}

test "the address keeps up with an arrow key, and leaves the focus and the scroll alone" {
  set_time_limit(120s)
  tab = open_gong("/?gong=7")
  tab.resize(390, 400)
  tab.focus("Blow")
  scrolled = tab.bounding_box("Blow")
  for blow in 1..=8 {
    tab.press("right")
    wait(250ms)
    expect any recent in max(blow - 3, 1)..=blow { tab.address() == "/?gong=7&blow={recent}" }
  }

  expect_address_soon(tab, "gong=7&blow=8")
  expect tab.is_focused("Blow") and tab.bounding_box("Blow") == scrolled
}

test "a change that's undone at once, or made just before the tab is hidden, is followed too" {
  tab = open_gong("/?gong=7")
  tab.click("Next blow")
  tab.click("Previous blow")
  tab.hide()
  expect_address_soon(tab, "gong=7")
}

const usual_hint = "Every number hides a different face. The address keeps your place."
const struck_hint = "Your own blows aren't kept. The address stops just before them."

fn blow_and_hint(tab: BrowserTab) -> List<Text> { tab.texts(css(".count, .foundry .hint")) }

test "the address stops just before a visitor's blow, and a reload comes back there" {
  set_time_limit(120s)
  tab = open_to_strike("/?gong=7&blow=200&sieve=67")
  strike_middle(tab)
  expect blow_and_hint(tab) == ["Blow 201 of 281", struck_hint]
  expect_address_soon(tab, "gong=7&blow=200&sieve=67")
  for (shown, named) in [(281, 200), (100, 100), (281, 200)] {
    tab.type("Blow", "{shown}")
    expect_address_soon(tab, "gong=7&blow={named}&sieve=67")
    expect blow_and_hint(tab) == ["Blow {shown} of 281", struck_hint]
  }

  tab.reload()
  expect blow_and_hint(tab) == ["Blow 200 of 364", usual_hint] and tab.is_disabled("Take it back")
  expect tab.has_text(css(".layer", showing: "Nose"), "1100.000 and 1100.444 Hz")
  expect tab.is_visible("The smith's blow slowed Mouth by 0.006 Hz.")
}

test "the address stops before whichever of the visitor's blows is first, as they're taken back" {
  set_time_limit(120s)
  tab = open_to_strike("/?gong=7&blow=200&sieve=67")
  strike_middle(tab)
  tab.type("Blow", "100")
  strike_middle(tab)
  expect blow_and_hint(tab) == ["Blow 101 of 270", struck_hint]
  expect_address_soon(tab, "gong=7&blow=100&sieve=67")
  tab.click("Take it back")
  tab.type("Blow", "250")
  expect blow_and_hint(tab) == ["Blow 250 of 281", struck_hint]
  expect_address_soon(tab, "gong=7&blow=200&sieve=67")
  tab.click("Take it back")
  expect blow_and_hint(tab) == ["Blow 200 of 364", usual_hint]
  tab.type("Blow", "250")
  expect_address_soon(tab, "gong=7&blow=250&sieve=67")
}

test "a blow that's struck on the finished face leaves the address at that face" {
  tab = open_to_strike(the_face)
  strike_middle(tab)
  expect blow_and_hint(tab) == ["Blow 365 of 385", struck_hint]
  expect_address_soon(tab, "gong=7&blow=364&sieve=67")
  tab.reload()
  expect_at(tab, 7, 364, 67)
  expect counts(tab)[0] == 71_534 and tab.is_visible("Every overtone is in tune")
}

test "a blow that's struck on the pour leaves no blow in the address, which follows the sieve" {
  tab = open_to_strike("/?gong=7&sieve=67")
  strike_middle(tab)
  expect blow_and_hint(tab) == ["Blow 1 of 299", struck_hint]
  expect_address_soon(tab, "gong=7&sieve=67")
  tab.type("Sieve", "50")
  expect_address_soon(tab, "gong=7&sieve=50")
  tab.type("Gong number", "0")
  expect blow_and_hint(tab)[1] == "Gongs are numbered from 1 to 9999."
  tab.click("Any")
  expect blow_and_hint(tab) == ["Blow 0 of 364", usual_hint]
}

type Move = strike | strike_earlier | drag | take_back

test "whatever has been struck, the address opens the picture that its blow has on that strip" {
  set_time_limit(240s)
  seed = each(7, 311)
  var rng = random.new(seed)
  var moves = List.filled_by(8, index => Move.all[index % Move.all.size])
  rng.shuffle(edit moves)
  tab = open_to_strike("/?gong={seed}&blow={rng.between(200, 364)}&sieve=67")
  strike_middle(tab)
  tab.click("Freeze")
  var pictures = Map<Text, Picture>()
  for move in moves {
    last = tab.attribute("Blow", "max")?.to_int() else panic("the strip has an end")
    match move {
      :strike => strike_middle(tab)
      :strike_earlier => {
        tab.type("Blow", "{rng.below(last / 2)}")
        strike_middle(tab)
      }
      :drag => tab.type("Blow", "{rng.between(0, last)}")
      :take_back => if tab.is_enabled("Take it back") { tab.click("Take it back") }
    }

    wait(1s)
    (link, shown) = (tab.address(), tab.value("Blow"))
    named = link.cut_text("blow=").1?.cut('&').0 else "0"
    picture = picture_at(tab, named.to_int() else panic("a blow is a number"))
    expect pictures.get_or_insert(link, picture) == picture
    tab.type("Blow", shown)
  }

  expect pictures.size >= 3
  for link, picture in pictures {
    tab.visit(link)
    tab.click("Freeze")
    wait_for_a_frame()
    expect picture_of(tab) == picture
  }
}

test "following the smith leaves a half-typed number and the open explanation alone" {
  set_time_limit(120s)
  tab = open_gong("/?gong=7&blow=355")
  tab.type("Gong number", "12")
  tab.click("Hammer")
  tab.click("Where does the face come from?")
  wait(1s)
  expect_address_soon(tab, "gong=7&blow=364")
  tab.click("Back to the gong")
  expect tab.value("Gong number") == "12"
}
