// Looks at the focus ring on the strip's handle. A page test can read only a canvas's pixels.
const margin = 14;

async function devtools(method, params) {
  const reply = await fetch("devtools", { method: "POST", body: JSON.stringify({ method, params }) });
  return reply.json();
}

// Whatever is off the window comes out blank.
async function pixelsOf({ left, top, width, height }) {
  const { data } = await devtools("Page.captureScreenshot", { optimizeForSpeed: true });
  const png = new Blob([Uint8Array.from(atob(data), char => char.charCodeAt(0))]);
  const pen = new OffscreenCanvas(width, height).getContext("2d");
  pen.drawImage(await createImageBitmap(png), -left, -top);
  return new Uint32Array(pen.getImageData(0, 0, width, height).data.buffer);
}

// The ring is what the focus changes. It's whole if no way leads in past it to the handle's edge.
async function isRingWhole(strip) {
  const box = strip.getBoundingClientRect();
  const bars = document.querySelector(".strip svg").getBoundingClientRect();
  const middle = Math.round(bars.left + (bars.width * strip.value) / strip.max);
  const [width, height] = [2 * margin, Math.round(box.height) + 2 * margin];
  const patch = { left: middle - margin, top: Math.round(box.top) - margin, width, height };
  strip.blur();
  const plain = await pixelsOf(patch);
  strip.focus();
  const focused = await pixelsOf(patch);

  const outside = new Set([0]);
  for (const at of outside) {
    const [x, y] = [at % width, Math.floor(at / width)];
    if (Math.abs(x + 0.5 - margin) < 5 && Math.abs(y - height / 2) < 10) return false;
    for (const next of [at - 1, at + 1, at - width, at + width]) {
      if (next in plain && plain[next] === focused[next]) outside.add(next);
    }
  }

  // If the whole patch had changed, there would be no way round the ring either.
  return outside.has(plain.length - 1);
}

async function look() {
  while (!document.querySelector(".strip")) await new Promise(requestAnimationFrame);
  const strip = document.querySelector(".strip input");
  document.querySelector(".buttons [aria-pressed]").click();  // Freeze
  const [width, height, blow] = [1280, 800, 364];
  await devtools("Emulation.setDeviceMetricsOverride", { width, height, deviceScaleFactor: 1, mobile: false });
  strip.value = blow;
  strip.dispatchEvent(new Event("input", { bubbles: true }));
  if (!(await isRingWhole(strip))) throw new Error(`the ring is broken at blow ${blow}`);
}

look().then(() => "ok", String).then(body => fetch("verdict", { method: "POST", body }));
