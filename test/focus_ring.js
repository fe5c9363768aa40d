#!/usr/bin/env -S python3 test/chromium/run.py
// Looks at the focus ring on each slider's handle. A page test can read only a canvas's pixels.
const windows = [[1280, 800, false], [390, 800, true], [800, 390, true], [640, 340, true], [960, 450, false]];
const sliders = [
  { selector: ".strip input", handleWidth: 12, values: [0, 1, 10, 182, 354, 363, 364] },
  { selector: "#sieve", handleWidth: 16, values: [0, 67, 100] },
];
const margin = 16;

// Whatever is off the window comes out blank.
async function pixelsOf({ left, top, width, height }) {
  const { data } = await devtools("Page.captureScreenshot", { optimizeForSpeed: true });
  const png = new Blob([Uint8Array.from(atob(data), char => char.charCodeAt(0))]);
  const pen = new OffscreenCanvas(width, height).getContext("2d");
  pen.drawImage(await createImageBitmap(png), -left, -top);
  return new Uint32Array(pen.getImageData(0, 0, width, height).data.buffer);
}

// The ring is what the focus changes. It's whole if no way leads in past it to the handle.
async function isRingWhole(slider, handleWidth) {
  // The sieve's ring is just the gold of its track, and wouldn't change the pixels where they cross.
  slider.style.setProperty("--primary-text", "blue");
  slider.focus();
  const box = slider.getBoundingClientRect();
  const inset = parseFloat(getComputedStyle(slider).paddingLeft) + handleWidth / 2;
  const middle = Math.round(box.left + inset + ((box.width - 2 * inset) * slider.value) / slider.max);
  const [width, height] = [2 * margin, Math.round(box.height) + 2 * margin];
  const patch = { left: middle - margin, top: Math.round(box.top) - margin, width, height };
  const focused = await pixelsOf(patch);
  slider.blur();
  const plain = await pixelsOf(patch);

  const outside = new Set([0]);
  for (const at of outside) {
    const [x, y] = [at % width, Math.floor(at / width)];
    if (Math.hypot(x - margin, y - height / 2) < 5) return false;
    for (const next of [at - 1, at + 1, at - width, at + width]) {
      if (next in plain && plain[next] === focused[next]) outside.add(next);
    }
  }

  // If the whole patch had changed, there would be no way round the ring either.
  return outside.has(plain.length - 1);
}

async function look() {
  await click("Freeze");
  const faults = [];
  for (const [width, height, mobile] of windows) {
    await resize(width, height, mobile);
    await devtools("Emulation.setTouchEmulationEnabled", { enabled: mobile });
    for (const { selector, handleWidth, values } of sliders) {
      const broken = [];
      for (const value of values) {
        // The counts beside a slider have to settle before the two pictures are taken.
        await type(selector, value);
        if (!(await isRingWhole(find(selector), handleWidth))) broken.push(value);
      }
      if (broken.length) faults.push(`At ${width} by ${height}, ${selector} has a broken ring at ${broken}.`);
    }
  }
  return faults.join("\n") || "ok";
}

giveVerdict(look);
