#!/usr/bin/env -S python3 test/chromium/run.py
// Checks that each blow's number still has, at the end of every frame, the pixels it was written with.
let poured;
const faults = new Set();

const written = watchNumbers((pen, text, x, y) => {
  const density = pen.getTransform().a;
  const digits = [x - 13, y - 10, 26, 12].map(length => Math.round(length * density));
  const pixels = () => `${pen.getImageData(...digits).data}`;
  const fresh = pixels();
  queueMicrotask(() => pixels() === fresh || faults.add(`Something covers ${text} on gong ${poured}.`));
  return text;
});

// Zooms to the gong's middle fleck at the last blow, and turns on "Strike it yourself".
async function pickMiddle(width, height, gong) {
  await resize(width, height);
  await pour(gong);
  poured = gong;
  await type("#sieve", 67);
  await click("Freeze");
  await type(".strip input", 364);
  await sleep(1600);  // The old gong's zoom flies back out.
  await pressOnGong("Enter");
  await sleep(1600);
  await settle();
  await click("Strike it yourself");
}

function expectWritten(wanted) {
  if (`${written}` !== `${wanted}`) faults.add(`The canvas has ${written}, and not ${wanted}.`);
}

async function look() {
  await pageToOpen();
  await pickMiddle(1280, 800, 7);
  await pressOnGong("Enter", 3);
  expectWritten([63, 64, 147, 148, 159, 160, 365, 366, 367]);

  await pickMiddle(1920, 1080, 44);
  await pressOnGong("Enter");
  if (written.length !== 12 || !written.includes("365")) faults.add(`Gong 44 has ${written}.`);

  // Blows beside the fleck give it a long trail, and more numbers than are drawn.
  await pickMiddle(390, 740, 311);
  await pressOnGong("-", 5);
  await pressOnGong("ArrowLeft", 2);
  await pressOnGong("Enter", 45);
  await pressOnGong("ArrowRight", 2);
  if (written.length !== 40) faults.add(`Gong 311 has ${written}.`);
  for (const blow of [409, 380, 0]) {
    await type(".strip input", blow);
    await pressOnGong("+", 10);
    await pressOnGong("-", 10);
  }

  return [...faults].join("\n") || "ok";
}

giveVerdict(look);
