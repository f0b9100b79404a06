#!/usr/bin/env node
// At any font size from 16 to 24, and in any window from 320 pixels wide, every figure on the map
// can be read, and every control fits.
import assert from "node:assert/strict";
import { after, test } from "node:test";
import { openTab } from "./support/chromium.mjs";
import { crowdedTimeline, figureSizes, hiddenFigures, tooWide } from "./support/looks.mjs";
import { fontSizes, windows } from "./support/windows.mjs";

const tab = await openTab();
after(() => tab.close());

async function expectReadable() {
  const faults = [];
  for (const [width, height] of windows) {
    let usual;
    for (const size of fontSizes) {
      await tab.setWindow(width, height, size);
      const sizes = await tab.run(figureSizes);
      usual ??= sizes;
      const found = (await Promise.all([hiddenFigures, crowdedTimeline, tooWide].map((it) => tab.run(it)))).flat();
      if (sizes.some((it, at) => it < usual[at])) found.push("the lettering is smaller than usual");
      if (found.length > 0) faults.push(`${width} by ${height} at size ${size}: ${found.join(", ")}`);
    }
  }

  assert.deepEqual(faults, []);
}

// The last chapter has the most stars, links and goals.
async function drawLastChapter() {
  await tab.visit("/?chapter=10");
  await tab.press("Ember", "Halcyon", "Vesper", "Marrow", "Quill", "Lantern", "Quill", "Nacre");
  await tab.press("Marrow", "Tern", "Lantern", "Tern", "Vesper", "Halcyon");
}

test("with a star chosen", async () => {
  await drawLastChapter();
  await tab.press("Marrow");
  await expectReadable();
});

test("after a phone is turned upright", async () => {
  await tab.setWindow(844, 390, 16);
  await drawLastChapter();
  await expectReadable();
});

test("with a goal planned, and a notice showing", async () => {
  await drawLastChapter();
  await tab.press("Ember gets an answer from Halcyon", "Ember", "Halcyon", "Ember");
  await expectReadable();
});

test("when the ages have ended", async () => {
  await drawLastChapter();
  await tab.press("Skip to the end");
  await tab.run(() => document.querySelector(".entry button").click());
  await expectReadable();
});

test("with the help open", async () => {
  await tab.visit("/?sky=9223372036854775807");
  await tab.press("How to play");
  await expectReadable();
});

// These have stars close together, and long years at the map's edge.
for (const [sky, star] of [[57, "Halcyon"], [158, "Nacre"]]) {
  test(`in sky ${sky}`, async () => {
    await tab.visit(`/?sky=${sky}`);
    await tab.press(star);
    await expectReadable();
  });
}
