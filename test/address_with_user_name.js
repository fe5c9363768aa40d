#!/usr/bin/env -S python3 test/chromium/run.py
// Varies the parts of an address that a page test can't: its user name and password, with its path
// and fragment. Each address has to open, follow a change, and come back there after a reload.
const users = ["", "guest@", "guest:gong@", ":gong@", "g%40h%3A:%2F%3F%23%zz@", "gäst:ゴング@"];
const paths = ["/", "/index.html", "//"];
const fragments = ["", "#", "#%", "#?blow=9"];
const visits = [
  { user: "guest:gong@", rest: "/?gong=3&blow=5&sieve=67", place: [3, 5, 67], tones: "165.000 and 166.082 Hz" },
  { user: "guest@", rest: "/", place: [7, 0, 0] },
  ...users.map((user, index) => ({
    user,
    rest: `${paths[index % paths.length]}?gong=44&blow=${10 * index}${fragments[index % fragments.length]}`,
    place: [44, 10 * index, 0],
  })),
];

async function expectPlace(place) {
  await pageToOpen();
  const shown = [find("#seed").value, find(".count b").textContent, find("#sieve").value];
  if (`${shown}` !== `${place}`) throw `The page is at ${shown}, and not ${place}.`;
}

async function useThePage({ place: [gong, blow, sieve], tones = "" }) {
  await expectPlace([gong, blow, sieve]);
  if (!find(".layer").textContent.includes(tones)) throw `The page has ${find(".layer").textContent}.`;
  find("[aria-label='Next blow']").click();
  await sleep(1000);
  const query = `?gong=${gong}&blow=${blow + 1}${sieve ? `&sieve=${sieve}` : ""}`;
  if (!location.href.endsWith(query)) throw `The address is ${location.href}.`;
}

function open(index) {
  if (index === visits.length) return report("ok");
  sessionStorage.progress = JSON.stringify({ index, entries: history.length });
  location.replace(`http://${visits[index].user}${location.host}${visits[index].rest}`);
}

async function goOn({ index, entries, isReloaded }) {
  const [gong, blow, sieve] = visits[index].place;
  await (isReloaded ? expectPlace([gong, blow + 1, sieve]) : useThePage(visits[index]));
  if (history.length !== entries) throw `The history grew by ${history.length - entries}.`;
  if (isReloaded) return open(index + 1);
  sessionStorage.progress = JSON.stringify({ index, entries, isReloaded: true });
  location.reload();
}

if (!sessionStorage.progress) open(0);
else goOn(JSON.parse(sessionStorage.progress)).catch(fault => report(`${document.URL}: ${fault}`));
