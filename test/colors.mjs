#!/usr/bin/env node
// The colors of the distances, which a page test can't read.
import assert from "node:assert/strict";
import { after, test } from "node:test";
import { openTab } from "./support/chromium.mjs";

const tab = await openTab();
after(() => tab.close());

const colors = (selector) => [...document.querySelectorAll(selector)].map((it) => getComputedStyle(it).color);

test("each distance has its own star's color", async () => {
  await tab.visit("/?sky=158");
  await tab.press("Nacre");
  const distances = await tab.run(colors, ".distance");
  assert.deepEqual(distances, await tab.run(colors, ".star:has(.distance) .name"));
  assert.equal(new Set(distances).size, 6);
});

test("in a plan, a distance has a plain note's color, and its own star's when the plan stops", async () => {
  await tab.visit("/?chapter=3");
  await tab.press("Lantern is heard by Nacre");

  // This is Lantern's "sends 0".
  const [plain] = await tab.run(colors, ".note");
  await tab.press("Tern");
  assert.deepEqual(await tab.run(colors, ".tag > *"), [plain, plain, plain]);

  await tab.press("Lantern is heard by Nacre");
  const own = await tab.run(colors, ".star[aria-pressed=false] .name");
  assert.deepEqual(await tab.run(colors, ".tag > *"), own);
  assert.equal(new Set([plain, ...own]).size, 4);
});
