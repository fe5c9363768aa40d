#!/usr/bin/env -S python3 test/chromium/run.py
// Checks which pitches the page really plays, as its buttons are pressed. A page test can't hear the
// browser's audio thread.
const pitches = { Cheeks: 165, Mouth: 440, Eyes: 660, Lids: 880, Nose: 1100, Brows: 1320, Lace: 2640 };
const chord = Object.keys(pitches);
const tap = tapSound(8192);

// The overtones that can be heard now.
function sounding() {
  const decibels = tap.decibelsAt(Object.values(pitches));
  return chord.filter((_, index) => decibels[index] > -90);
}

async function listen() {
  for (const [label, wanted] of [
    ["Hear it ring", chord],
    ["Freeze", []],
    ["Freeze", chord],
    ["Eyes", ["Eyes"]],
    ["The rest", chord.filter(name => name !== "Eyes")],
    ["Silence it", []],
  ]) {
    await click(label);
    await until(`[${wanted}] after ${label}`, () => tap.analyser && `${sounding()}` === `${wanted}`);
  }
  return "ok";
}

giveVerdict(listen);
