#!/usr/bin/env -S python3 test/chromium/run.py
// Opens a link and drags the strip in real time. A page test can't count the browser's history,
// see every frame of a load, or meet the browser's limit on changes of address.
const link = "?gong=311&blow=364&sieve=67";

async function check() {
  const entries = history.length;
  do await nextFrame(); while (!find(".tally"));
  const first = `${find(".count").textContent}, ${find(".tally dd").textContent}`;
  if (first !== "Blow 364 of 364, 67,790") return `The first frame says ${first}.`;

  // Chromium ignores all but 200 changes of address in ten seconds.
  for (let blow = 1; blow <= 300; blow++) {
    setValue(".strip input", blow);
    await sleep(0);
  }
  await sleep(1000);
  if (location.search !== "?gong=311&blow=300&sieve=67") return `A drag left ${location.search}.`;

  find(".foundry form").requestSubmit();
  await sleep(1000);
  if (location.search !== "?gong=311&sieve=67") return `A pour left ${location.search}.`;
  return history.length === entries ? "ok" : `The history grew by ${history.length - entries}.`;
}

if (location.search === "") location.replace(link);
else giveVerdict(check);
