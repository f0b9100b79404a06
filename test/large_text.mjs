#!/usr/bin/env node
// The page with the browser's font size at Large, which is 20 pixels, and Very large, which is 24.
import assert from "node:assert/strict";
import { after, test } from "node:test";
import { openTab } from "./support/chromium.mjs";
import { figureSizes, hiddenFigures, tooWide } from "./support/looks.mjs";

const tab = await openTab();
after(() => tab.close());

const years = () => [...document.querySelectorAll(".years")].map((it) => it.textContent);

for (const size of [24, 20]) {
  for (const [width, height] of [[1366, 768], [390, 844]]) {
    test(`at size ${size} and ${width} wide, no name covers a star's years`, async () => {
      await tab.setWindow(width, height, size);
      await tab.visit("/?chapter=3");
      assert.deepEqual(await tab.run(years), ["0–2200", "300–1900", "300–2700", "900–1500"]);
      assert.deepEqual(await tab.run(hiddenFigures), []);
    });
  }
}

test("on a laptop, each kind of figure grows with the font size", async () => {
  await tab.visit("/?chapter=3");
  await tab.press("Lantern", "Halcyon", "Tern");
  let smaller = [0, 0, 0, 0];
  for (const size of [16, 20, 24]) {
    await tab.setWindow(1366, 768, size);
    const sizes = await tab.run(figureSizes);
    assert.ok(smaller.every((before, at) => sizes[at] > before), `${sizes} after ${smaller}`);
    smaller = sizes;
  }
});

for (const [size, width] of [[24, 1024], [24, 390], [20, 920], [20, 320]]) {
  test(`at size ${size} and ${width} wide, the page fits once the ages have ended`, async () => {
    await tab.setWindow(width, 700, size);
    await tab.visit("/?chapter=3");
    await tab.press("Lantern", "Halcyon", "Skip to the end");
    assert.deepEqual(await tab.run(tooWide), []);
  });
}
