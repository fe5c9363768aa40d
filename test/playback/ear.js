// Taps what the page sends to the loudspeaker, presses its buttons, and posts a verdict.
const pitches = { Cheeks: 165, Mouth: 440, Eyes: 660, Lids: 880, Nose: 1100, Brows: 1320, Lace: 2640 };
const chord = Object.keys(pitches);

let analyser;
const connect = AudioNode.prototype.connect;
AudioNode.prototype.connect = function (to, ...rest) {
  if (to instanceof AudioDestinationNode) {
    analyser = new AnalyserNode(this.context, { fftSize: 8192, smoothingTimeConstant: 0 });
    connect.call(this, analyser);
  }
  return connect.call(this, to, ...rest);
};

// The overtones that can be heard now.
function sounding() {
  const decibels = new Float32Array(analyser.frequencyBinCount);
  analyser.getFloatFrequencyData(decibels);
  const hertzPerBin = analyser.context.sampleRate / analyser.fftSize;
  return chord.filter(name => decibels[Math.round(pitches[name] / hertzPerBin)] > -90);
}

// A busy machine only makes this slower, since it waits for each thing and times nothing.
async function until(what, find) {
  for (let tries = 0; tries < 600; tries++) {
    const found = find();
    if (found) return found;
    await new Promise(resolve => setTimeout(resolve, 50));
  }
  throw new Error(`gave up waiting for ${what}`);
}

async function listen() {
  for (const [label, wanted] of [
    ["Hear it ring", chord],
    ["Freeze", []],
    ["Freeze", chord],
    ["Eyes", ["Eyes"]],
    ["The rest", chord.filter(name => name !== "Eyes")],
    ["Silence it", []],
  ]) {
    const isWanted = button => button.textContent.trim().startsWith(label);
    (await until(label, () => [...document.querySelectorAll("button")].find(isWanted))).click();
    await until(`[${wanted}] after ${label}`, () => analyser && `${sounding()}` === `${wanted}`);
  }
}

// A page test can't hold up a frame. A busy machine can only make this stall longer.
async function stall() {
  const nextFrame = () => new Promise(requestAnimationFrame);
  document.querySelector(".play").click();
  await nextFrame();
  for (const end = performance.now() + 3000; performance.now() < end; );
  for (let frame = 0; frame < 3; frame++) await nextFrame();
  const struck = Number(document.querySelector(".count b").textContent);
  if (struck < 30) throw new Error(`only ${struck} blows landed in a stall of three seconds`);
}

listen().then(stall).then(() => "ok", String).then(body => fetch("verdict", { method: "POST", body }));
