// The half second after the smith's last blow, which a visitor takes to see that he has finished.
// It goes by the wall clock, so neither Freeze nor a move along the strip changes it.

pub live is_pending = begin.running

pub action begin() {
  restart if running

  await sleep(500ms)
}
