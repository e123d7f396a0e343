#!/usr/bin/env node
// The letter keys go by their places, with the events that other layouts give.
import assert from "node:assert/strict";
import { withBrowser } from "./browser.mjs";

const atTheGate = "0.0 m east, 0.0 m north, 0.0 m ana";
const outInAna = "0.0 m east, 0.0 m north, 4.0 m ana";

const place = () => ["position li", "angle"].map(name =>
  [...document.querySelectorAll(`.${name}`)].map(item => item.textContent).join(", "));
const picture = () => document.querySelector("#park").toDataURL();

await withBrowser(async openTab => {
  for (const [layout, code, key, end] of [
    ["Dvorak", "KeyH", "d", [atTheGate, "0°"]],
    ["Russian", "KeyH", "р", [atTheGate, "0°"]],
    ["Dvorak", "KeyJ", "h", [outInAna, "90°"]],
    ["Colemak", "KeyR", "p", [outInAna, "0°"]],
    ["Russian", "KeyR", "к", [outInAna, "0°"]],
  ]) {
    const tab = await openTab();
    await tab.hold("KeyT", "t", 15);
    await tab.hold("ArrowRight", "ArrowRight", 10);
    assert.deepEqual(await tab.run(place), [outInAna, "90°"]);
    const before = await tab.run(picture);
    await tab.hold(code, key, 3);
    await tab.frames(30);
    assert.deepEqual(await tab.run(place), end, `${layout}'s "${key}", in the place of ${code}`);
    assert.ok(await tab.run(picture) !== before, `${layout}'s "${key}" changes the view`);
    await tab.close();
  }
});
