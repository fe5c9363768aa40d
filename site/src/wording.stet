// How the page writes its measurements.
import ./bronze/blow { Blow }

pub fn hertz(millihertz: Int) -> Text { "{millihertz / 1_000}.{(millihertz % 1_000).zero_pad(3)}" }

pub fn beat_in_words(millihertz: Int) -> Text {
  if millihertz == 0 { return "in tune" }
  seconds = 1_000.0 / F64(millihertz)
  "beats every {seconds.to_fixed(if seconds < 10.0 { 2 } else { 0 })} s"
}

pub fn blow_in_words(blow: Blow) -> Text {
  (whose, overtone) = (if blow.is_visitors() { "Your" } else { "The smith's" }, blow.overtone.label)
  if blow.easing == 0 { return "{whose} blow left {overtone} as it was." }
  change = if blow.easing > 0 { "slowed" } else { "quickened" }
  "{whose} blow {change} {overtone} by {hertz(blow.easing.abs())} Hz."
}

pub fn distance_in_words(millimeters: F64) -> Text {
  if millimeters < 0.05 { "less than 0.1 mm" } else { "{millimeters.to_fixed(1)} mm" }
}

expect hertz(440_050) == "440.050"

expect [0, 8, 400, 2_000].map(beat_in_words)
  == ["in tune", "beats every 125 s", "beats every 2.50 s", "beats every 0.50 s"]

test "every move up to 2 cm is given to the nearest tenth of a millimeter, but never as nothing" {
  for microns in 1..=20_000 {
    words = distance_in_words(F64(microns) / 1_000.0)
    if microns < 50 {
      expect words == "less than 0.1 mm"
    } else {
      // These differ only at a tie.
      nearest = [(microns + 49) / 100, (microns + 50) / 100]
      expect nearest.any(tenths => tenths > 0 and words == "{tenths / 10}.{tenths % 10} mm")
    }
  }
}
