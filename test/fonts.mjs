#!/usr/bin/env node
// With fonts from 16 to 24 pixels, every button is within reach and no panel is in the way.
// `SITE=site/tmp/site test/fonts.mjs 100` tries a hundred more windows for each screen and font.
import assert from "node:assert/strict";
import { withBrowser } from "./browser.mjs";
import { layoutFaults } from "./layout.mjs";

const drawnWindows = Number(process.argv[2] ?? 2);

let seed = 1;
function draw(low, high) {
  seed = seed * 48271 % 2147483647;
  return low + seed % (high - low + 1);
}

// These are the smallest window, a phone, a tablet and a laptop, the smallest for each of style.css's layouts,
// and some at random.
function windowsFor(font) {
  const tightest = [[22.5, 0], [40, 0], [56.25, 35]].map(([width, height]) =>
    [Math.ceil(width * font), Math.max(height * font, 570)]);
  const drawn = Array.from({ length: drawnWindows }, (_, number) =>
    [draw(360, number % 2 === 0 ? 800 : 1600), draw(570, 1000)]);
  return [[360, 570], [390, 800], [1024, 700], [1366, 650], ...tightest, ...drawn];
}

async function dismissNotices(tab) {
  const dismiss = () => [...document.querySelectorAll(".toast button")].map(button => button.click());
  while ((await tab.run(dismiss)).length > 0) await tab.frames(1);
}

// Its plaque is the longest that there is: it has the widest name, a warning and the link itself.
async function sealWithoutStorageOrClipboard(tab) {
  await tab.run(() => {
    Storage.prototype.setItem = () => { throw new DOMException("", "QuotaExceededError"); };
    const field = document.querySelector(".name input");
    field.value = "W".repeat(40);
    field.dispatchEvent(new Event("change", { bubbles: true }));
  });

  await tab.seal();
  await tab.refuseClipboard();
  await tab.click("Copy link");
}

// Each goes on from the one before.
const screens = {
  "the gate": async () => {},
  "the guide": async tab => { await tab.click("Show me the way"); await tab.frames(5); },
  "a prize taken": tab => tab.frames(170),
  "the sketchbook": tab => tab.hold("KeyB", "b", 1),
  "the help": tab => tab.click("Close", "How it works"),
  "starting over": tab => tab.click("Start over…"),
  "an empty plot": tab => tab.click("Cancel", "Close", "Build a courtyard"),
  "a chosen wall": tab => tab.click("Start from The Thin Court", "Add wall"),
  "the longest plaque": async tab => { await tab.click("Undo"); await sealWithoutStorageOrClipboard(tab); },
  "a sealed workshop": tab => tab.click("Edit"),
  "hundreds of sketches": tab => tab.run(() => { document.querySelector(".badge").firstChild.data = "888"; }),
  "a notice": async tab => { await tab.run(() => { location.hash = "courtyard=x"; }); await tab.frames(10); },
};

const faults = [];

await withBrowser(async openTab => {
  for (const [font, hasTouch] of [[16, false], [16, true], [17, true], [20, false], [24, false], [24, true]]) {
    const tab = await openTab({ font, hasTouch });
    for (const [screen, show] of Object.entries(screens)) {
      await tab.resize(360, 570);
      await show(tab);
      if (screen !== "a notice") await dismissNotices(tab);
      for (const [width, height] of windowsFor(font)) {
        await tab.resize(width, height);
        const found = await tab.run(layoutFaults, font);
        const setting = `${font} pixels${hasTouch ? " and touch" : ""}, ${width} by ${height}`;
        if (found.length > 0) faults.push(`${setting}, ${screen}: ${found.join("; ")}`);
      }
    }

    await tab.close();
  }
});

faults.forEach(fault => console.error(fault));
assert.equal(faults.length, 0);
