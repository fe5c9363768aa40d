#!/usr/bin/env -S python3 test/chromium/run.py
// Checks that the page works in a browser that can't play sound. A page test always has an AudioContext.
const link = "?gong=7&blow=360&sieve=67";

delete window.AudioContext;

async function check() {
  await click("Hear it ring");
  await until("the apology", () => find(".story .hint")?.textContent === "This browser won't play the gong.");
  const buttons = findAll(".story button").map(button => button.textContent);
  if (`${buttons}` !== "Let the smith tune it") return `The story's buttons are ${buttons}.`;

  await click("Hammer");
  await until("the last blow", () => find(".count").textContent === "Blow 364 of 364");
  await settle();
  const kept = find(".tally dd").textContent;
  return kept === "71,534" ? "ok" : `${kept} flecks hold on.`;
}

if (location.search === "") location.replace(link);
else giveVerdict(check);
