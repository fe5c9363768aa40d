// What the browser scripts share. run.py adds this to the page, just before the script.
const find = selector => document.querySelector(selector);
const findAll = selector => [...document.querySelectorAll(selector)];
const sleep = ms => new Promise(wake => setTimeout(wake, ms));
const nextFrame = () => new Promise(requestAnimationFrame);

// Waits for the page to paint a change, and to show the counts that come from that.
async function settle() {
  for (let frame = 0; frame < 3; frame++) await nextFrame();
}

// Returns what `look` finds. A busy machine only makes this slower, since it times nothing.
async function until(what, look) {
  for (let tries = 0; tries < 600; tries++) {
    const found = look();
    if (found) return found;
    await sleep(50);
  }
  throw new Error(`gave up waiting for ${what}`);
}

const pageToOpen = () => until("the page", () => find("#gong"));

// Keeps the page from drawing a frame for this long.
function stall(ms) {
  for (const end = performance.now() + ms; performance.now() < end; );
}

// Using the controls

async function click(label) {
  const isWanted = button => button.textContent.trim().startsWith(label);
  (await until(label, () => findAll("button").find(isWanted))).click();
}

function setValue(selector, value) {
  find(selector).value = value;
  find(selector).dispatchEvent(new Event("input", { bubbles: true }));
}

async function type(selector, value) {
  setValue(selector, value);
  await settle();
}

async function pressOnGong(key, times = 1) {
  for (let time = 0; time < times; time++) {
    find("#gong").dispatchEvent(new KeyboardEvent("keydown", { key, bubbles: true }));
    await settle();
  }
}

async function pour(gong) {
  await type("#seed", gong);
  find(".foundry form").requestSubmit();
  await settle();
}

// Talking to run.py

// A fetch is refused if its address has a user name, as a relative one might.
const post = (path, body) => fetch(location.origin + path, { method: "POST", body });

async function devtools(method, params) {
  return (await post("/devtools", JSON.stringify({ method, params }))).json();
}

function resize(width, height, mobile = false) {
  return devtools("Emulation.setDeviceMetricsOverride", { width, height, mobile, deviceScaleFactor: 1 });
}

const report = verdict => post("/verdict", verdict);

// `check` returns "ok" or its faults, or else throws.
const giveVerdict = check => check().catch(String).then(report);

// Watching and listening

// Returns a list that follows the numbers on the gong's canvas. As each is written, it gets whatever
// `describe(pen, text, x, y)` returns.
function watchNumbers(describe) {
  const written = [];
  const pen = CanvasRenderingContext2D.prototype;
  const { fillText, putImageData } = pen;

  // Each frame starts by covering the canvas with the flecks.
  pen.putImageData = function (...rest) {
    if (this.canvas.id === "gong") written.length = 0;
    putImageData.call(this, ...rest);
  };
  pen.fillText = function (text, x, y, ...rest) {
    fillText.call(this, text, x, y, ...rest);
    written.push(describe(this, text, x, y));
  };
  return written;
}

// Taps what the page sends to the loudspeaker. The tap has an analyser once the sound has started.
function tapSound(fftSize) {
  const tap = {
    decibelsAt(pitches) {
      const decibels = new Float32Array(tap.analyser.frequencyBinCount);
      tap.analyser.getFloatFrequencyData(decibels);
      return pitches.map(hertz => decibels[Math.round((hertz * fftSize) / tap.analyser.context.sampleRate)]);
    },
  };
  const { connect } = AudioNode.prototype;
  AudioNode.prototype.connect = function (to, ...rest) {
    if (to instanceof AudioDestinationNode) {
      tap.analyser = new AnalyserNode(this.context, { fftSize, smoothingTimeConstant: 0 });
      connect.call(this, tap.analyser);
    }
    return connect.call(this, to, ...rest);
  };
  return tap;
}
