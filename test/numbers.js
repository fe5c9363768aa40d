#!/usr/bin/env -S python3 test/chromium/run.py
// Reads the blow numbers as they're written on the canvas. A page test sees only their pixels.
const movers = [6, 19, 20, 67, 68, 151, 152, 308, 313, 314, 331, 332];

// A blow that has landed is in dark ink, on a bright lozenge.
const written = watchNumbers((pen, text) => (pen.fillStyle === "#0d0b0a" ? `${text} landed` : text));

async function read() {
  await pageToOpen();
  await pour(44);
  await click("Freeze");
  await pressOnGong("Enter");
  for (const blow of [364, 151, 0]) {
    await type(".strip input", blow);
    const wanted = movers.map(number => (number <= blow ? `${number} landed` : number));
    const listed = findAll(".blows button").map(button => button.textContent);
    if (`${listed}` !== `${movers}`) return `At blow ${blow}, the panel lists ${listed}.`;
    if (`${written}` !== `${wanted}`) return `At blow ${blow}, the canvas has ${written}.`;
  }
  return "ok";
}

giveVerdict(read);
