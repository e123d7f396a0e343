#!/usr/bin/env node
// A browser that refuses the clipboard shows the link instead, and that link works.
import assert from "node:assert/strict";
import { withBrowser } from "./browser.mjs";

const words = () => document.body.innerText;
const plaque = () => document.querySelector(".plaque").innerText;

await withBrowser(async openTab => {
  const builder = await openTab();
  await builder.click("Build a courtyard", "Start from The Thin Court");
  await builder.seal();
  await builder.refuseClipboard();
  await builder.click("Copy link");
  assert.doesNotMatch(await builder.run(words), /The link is copied/);
  assert.match(await builder.run(plaque), /This browser wouldn't copy it, so here it is:/);

  const url = await builder.run(() => document.querySelector(".plaque input").value);
  const friend = await openTab({ url });
  assert.match(await friend.run(plaque), /It's sealed.*Back to my courtyard/s);
});
