#!/usr/bin/env -S python3 test/chromium/run.py
// Checks that the smith goes by the clock, so that a slow frame counts in full. A page test can't
// hold up a frame. A busy machine can only make this stall longer.
async function stall() {
  const nextFrame = () => new Promise(requestAnimationFrame);
  while (!document.querySelector(".play")) await nextFrame();
  document.querySelector(".play").click();
  await nextFrame();
  for (const end = performance.now() + 3000; performance.now() < end; );
  for (let frame = 0; frame < 3; frame++) await nextFrame();
  const struck = Number(document.querySelector(".count b").textContent);
  if (struck < 30) throw new Error(`only ${struck} blows landed in a stall of three seconds`);
}

stall().then(() => "ok", String).then(body => fetch("verdict", { method: "POST", body }));
