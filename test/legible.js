#!/usr/bin/env -S python3 test/chromium/run.py
// Checks that each blow's number still has, at the end of every frame, the pixels it was written with.
let poured, written = [];
const faults = new Set();

const pen = CanvasRenderingContext2D.prototype;
const { fillText, putImageData } = pen;
pen.putImageData = function (...rest) {
  if (this.canvas.id === "gong") written = [];
  putImageData.call(this, ...rest);
};
pen.fillText = function (text, x, y, ...rest) {
  fillText.call(this, text, x, y, ...rest);
  const density = this.getTransform().a;
  const digits = [x - 13, y - 10, 26, 12].map(length => Math.round(length * density));
  const pixels = () => `${this.getImageData(...digits).data}`;
  const fresh = pixels();
  written.push(text);
  queueMicrotask(() => pixels() === fresh || faults.add(`Something covers ${text} on gong ${poured}.`));
};

const find = selector => document.querySelector(selector);
const sleep = ms => new Promise(wake => setTimeout(wake, ms));

async function settle() {
  for (let frame = 0; frame < 3; frame++) await new Promise(requestAnimationFrame);
}

async function type(selector, value) {
  find(selector).value = value;
  find(selector).dispatchEvent(new Event("input", { bubbles: true }));
  await settle();
}

async function press(key, times = 1) {
  for (let time = 0; time < times; time++) {
    find("#gong").dispatchEvent(new KeyboardEvent("keydown", { key, bubbles: true }));
    await settle();
  }
}

// Zooms to the gong's middle fleck at the last blow, and turns on "Strike it yourself".
async function pickMiddle(width, height, gong) {
  const params = { width, height, mobile: false, deviceScaleFactor: 1 };
  const body = JSON.stringify({ method: "Emulation.setDeviceMetricsOverride", params });
  await fetch("devtools", { method: "POST", body });
  await type("#seed", gong);
  find(".foundry form").requestSubmit();
  poured = gong;
  await type("#sieve", 67);
  find(".buttons [aria-pressed]").click();  // Freeze
  await type(".strip input", 364);
  await sleep(1600);  // The old gong's zoom flies back out.
  await press("Enter");
  await sleep(1600);
  await settle();
  find(".arm [aria-pressed]").click();
}

function expectWritten(wanted) {
  if (`${written}` !== `${wanted}`) faults.add(`The canvas has ${written}, and not ${wanted}.`);
}

async function look() {
  while (!find("#gong")) await settle();
  await pickMiddle(1280, 800, 7);
  await press("Enter", 3);
  expectWritten([63, 64, 147, 148, 159, 160, 365, 366, 367]);

  await pickMiddle(1920, 1080, 44);
  await press("Enter");
  if (written.length !== 12 || !written.includes("365")) faults.add(`Gong 44 has ${written}.`);

  // Blows beside the fleck give it a long trail, and more numbers than are drawn.
  await pickMiddle(390, 740, 311);
  await press("-", 5);
  await press("ArrowLeft", 2);
  await press("Enter", 45);
  await press("ArrowRight", 2);
  if (written.length !== 40) faults.add(`Gong 311 has ${written}.`);
  for (const blow of [409, 380, 0]) {
    await type(".strip input", blow);
    await press("+", 10);
    await press("-", 10);
  }

  return [...faults].join("\n") || "ok";
}

look().catch(String).then(body => fetch("verdict", { method: "POST", body }));
