#!/usr/bin/env -S python3 test/chromium/run.py
// Checks which pitches the page really plays, as its buttons are pressed. A page test can't hear the
// browser's audio thread.
const pitches = { Cheeks: 165, Mouth: 440, Eyes: 660, Lids: 880, Nose: 1100, Brows: 1320, Lace: 2640 };
const chord = Object.keys(pitches);

let analyser;
const connect = AudioNode.prototype.connect;
AudioNode.prototype.connect = function (to, ...rest) {
  if (to instanceof AudioDestinationNode) {
    analyser = new AnalyserNode(this.context, { fftSize: 8192, smoothingTimeConstant: 0 });
    connect.call(this, analyser);
  }
  return connect.call(this, to, ...rest);
};

// The overtones that can be heard now.
function sounding() {
  const decibels = new Float32Array(analyser.frequencyBinCount);
  analyser.getFloatFrequencyData(decibels);
  const hertzPerBin = analyser.context.sampleRate / analyser.fftSize;
  return chord.filter(name => decibels[Math.round(pitches[name] / hertzPerBin)] > -90);
}

// A busy machine only makes this slower, since it waits for each thing and times nothing.
async function until(what, find) {
  for (let tries = 0; tries < 600; tries++) {
    const found = find();
    if (found) return found;
    await new Promise(resolve => setTimeout(resolve, 50));
  }
  throw new Error(`gave up waiting for ${what}`);
}

async function listen() {
  for (const [label, wanted] of [
    ["Hear it ring", chord],
    ["Freeze", []],
    ["Freeze", chord],
    ["Eyes", ["Eyes"]],
    ["The rest", chord.filter(name => name !== "Eyes")],
    ["Silence it", []],
  ]) {
    const isWanted = button => button.textContent.trim().startsWith(label);
    (await until(label, () => [...document.querySelectorAll("button")].find(isWanted))).click();
    await until(`[${wanted}] after ${label}`, () => analyser && `${sounding()}` === `${wanted}`);
  }
}

listen().then(() => "ok", String).then(body => fetch("verdict", { method: "POST", body }));
