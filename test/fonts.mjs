#!/usr/bin/env node
// With the browser's font enlarged, every button is within reach and no panel is in the way.
import assert from "node:assert/strict";
import { withBrowser } from "./browser.mjs";
import { layoutFaults } from "./layout.mjs";

const faults = [];

async function check(tab, setting, windows) {
  for (const [width, height] of windows) {
    await tab.resize(width, height);
    const found = await tab.run(layoutFaults);
    if (found.length > 0) faults.push(`${setting}, at ${width} by ${height}: ${found.join("; ")}`);
  }
}

await withBrowser(async openTab => {
  const tab = await openTab({ font: 24 });
  await check(tab, "24 pixels, the gate", [[1366, 650], [1024, 700], [390, 800]]);
});

faults.forEach(fault => console.error(fault));
assert.equal(faults.length, 0);
