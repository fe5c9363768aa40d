#!/usr/bin/env -S python3 test/chromium/run.py
// Reads the blow numbers as they're written on the canvas. A page test sees only their pixels.
const movers = [6, 19, 20, 67, 68, 151, 152, 308, 313, 314, 331, 332];

// Each frame starts by covering the canvas with the flecks.
let written = [];
const pen = CanvasRenderingContext2D.prototype;
const { fillText, putImageData } = pen;
pen.putImageData = function (...rest) {
  if (this.canvas.id === "gong") written = [];
  putImageData.call(this, ...rest);
};
pen.fillText = function (text, ...rest) {
  // A blow that has landed is in dark ink, on a bright lozenge.
  written.push(this.fillStyle === "#0d0b0a" ? `${text} landed` : text);
  fillText.call(this, text, ...rest);
};

const find = selector => document.querySelector(selector);

async function settle() {
  for (let frame = 0; frame < 3; frame++) await new Promise(requestAnimationFrame);
}

async function type(selector, value) {
  find(selector).value = value;
  find(selector).dispatchEvent(new Event("input", { bubbles: true }));
  await settle();
}

async function read() {
  while (!find("#gong")) await settle();
  await type("#seed", 44);
  find(".foundry form").requestSubmit();
  await settle();
  find(".buttons [aria-pressed]").click();  // Freeze
  find("#gong").dispatchEvent(new KeyboardEvent("keydown", { key: "Enter", bubbles: true }));
  for (const blow of [364, 151, 0]) {
    await type(".strip input", blow);
    const wanted = movers.map(number => (number <= blow ? `${number} landed` : number));
    const listed = [...document.querySelectorAll(".blows button")].map(button => button.textContent);
    if (`${listed}` !== `${movers}`) return `At blow ${blow}, the panel lists ${listed}.`;
    if (`${written}` !== `${wanted}`) return `At blow ${blow}, the canvas has ${written}.`;
  }
  return "ok";
}

read().catch(String).then(body => fetch("verdict", { method: "POST", body }));
