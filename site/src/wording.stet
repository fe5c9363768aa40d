// How the page writes its measurements.

pub fn hertz(millihertz: Int) -> Text { "{millihertz / 1_000}.{(millihertz % 1_000).zero_pad(3)}" }

pub fn beat_in_words(millihertz: Int) -> Text {
  if millihertz == 0 { return "in tune" }
  seconds = 1_000.0 / F64(millihertz)
  "beats every {seconds.to_fixed(if seconds < 10.0 { 2 } else { 0 })} s"
}

expect hertz(440_050) == "440.050"

expect [0, 8, 400, 2_000].map(beat_in_words)
  == ["in tune", "beats every 125 s", "beats every 2.50 s", "beats every 0.50 s"]
