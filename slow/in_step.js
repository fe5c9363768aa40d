#!/usr/bin/env -S python3 test/chromium/run.py
// Measures how far the built page's real sound lags its picture. It times things, so it needs a
// quiet machine.
const mostLagMs = 100;
const mouthHertz = 440;
const tap = tapSound(1024);

const sum = numbers => numbers.reduce((total, number) => total + number, 0);
const mouth = part => findAll(`.layer ${part}`)[1];

const soundOfMouth = () => 10 ** (tap.decibelsAt([mouthHertz])[0] / 10);

function pictureOfMouth() {
  const canvas = mouth("canvas");
  return sum(canvas.getContext("2d").getImageData(0, 0, canvas.width, canvas.height).data);
}

// Both rise and fall once in each beat. The thumbnail may be brightest or darkest when the sound is
// loudest, so this can tell a lag only within half a beat.
async function lagMs() {
  const [low, high] = mouth("small").textContent.match(/[\d.]+/g);
  const beatMs = 1000 / (high - low);
  const samples = [];
  for (const end = performance.now() + 5 * beatMs; performance.now() < end; ) {
    await nextFrame();
    await sleep(0);
    const angle = (2 * Math.PI * performance.now()) / beatMs;
    samples.push({ angle, sound: soundOfMouth(), picture: pictureOfMouth() });
  }

  const [sound, picture] = ["sound", "picture"].map(name => {
    const mean = sum(samples.map(sample => sample[name])) / samples.length;
    const along = wave => sum(samples.map(sample => (sample[name] - mean) * wave(sample.angle)));
    return Math.atan2(along(Math.sin), along(Math.cos));
  });
  return (Math.atan(Math.tan(sound - picture)) * beatMs) / (2 * Math.PI);
}

const upsets = {
  "the start": async () => {
    await click("Sieve out");
    await click("Hear it ring");
  },
  "a pour": () => click("Any"),
  "a dropout": async () => {
    await tap.analyser.context.suspend();
    await sleep(150);
    await tap.analyser.context.resume();
  },
  "a stall": () => stall(1200),
};

async function measure() {
  await sleep(2000);
  const faults = [];
  for (const [name, upset] of Object.entries(upsets)) {
    await upset();
    await sleep(3500);
    const lag = Math.round(await lagMs());
    if (!(Math.abs(lag) <= mostLagMs)) faults.push(`After ${name}, the sound lags by ${lag} ms.`);
  }
  return faults.join("\n") || "ok";
}

giveVerdict(measure);
