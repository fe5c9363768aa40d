#!/usr/bin/env -S python3 test/chromium/run.py
// Checks that the smith goes by the clock, so that a slow frame counts in full. A page test can't
// hold up a frame. A busy machine can only make this stall longer.
async function check() {
  await pageToOpen();
  await settle();
  await click("Hammer");
  await nextFrame();
  stall(3000);
  await settle();
  const struck = Number(find(".count b").textContent);
  return struck >= 30 ? "ok" : `Only ${struck} blows landed in a stall of three seconds.`;
}

giveVerdict(check);
