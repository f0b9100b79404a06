#!/usr/bin/env node
// At any font size from 16 to 24, and in any window from 320 pixels wide, every figure on the map
// can be read, and every control fits.
import assert from "node:assert/strict";
import { after, test } from "node:test";
import { openTab } from "./support/chromium.mjs";
import { crowdedTimeline, figureSizes, hiddenFigures, tooWide } from "./support/looks.mjs";

const tab = await openTab();
after(() => tab.close());

// Phones each way up, both sides of each change of layout, and the windows that leave the map least room.
const windows = [
  [320, 640], [390, 844], [480, 800], [640, 800], [641, 360], [900, 900], [901, 620], [1000, 700],
  [1200, 620], [1366, 768], [1920, 1080],
];

async function expectReadable() {
  const faults = [];
  for (const [width, height] of windows) {
    let usual;
    for (const size of [16, 19, 24]) {
      await tab.setWindow(width, height, size);
      const sizes = await tab.run(figureSizes);
      usual ??= sizes;
      const found = (await Promise.all([hiddenFigures, crowdedTimeline, tooWide].map((it) => tab.run(it)))).flat();
      if (sizes.some((it, at) => it < usual[at])) found.push("the lettering is smaller than usual");
      if (found.length > 0) faults.push(`${width} by ${height} at size ${size}: ${found.join(", ")}`);
    }
  }

  assert.deepEqual(faults, []);
}

// The last chapter has the most stars, links and goals.
async function drawLastChapter() {
  await tab.visit("/?chapter=10");
  await tab.press("Ember", "Halcyon", "Vesper", "Marrow", "Quill", "Lantern", "Quill", "Nacre");
  await tab.press("Marrow", "Tern", "Lantern", "Tern", "Vesper", "Halcyon");
}

test("with a star chosen", async () => {
  await drawLastChapter();
  await tab.press("Marrow");
  await expectReadable();
});

test("after a phone is turned upright", async () => {
  await tab.setWindow(844, 390, 16);
  await drawLastChapter();
  await expectReadable();
});

test("with a goal planned, and a notice showing", async () => {
  await drawLastChapter();
  await tab.press("Ember gets an answer from Halcyon", "Ember", "Halcyon", "Ember");
  await expectReadable();
});

test("when the ages have ended", async () => {
  await drawLastChapter();
  await tab.press("Skip to the end");
  await tab.run(() => document.querySelector(".entry button").click());
  await expectReadable();
});

test("with the help open", async () => {
  await tab.visit("/?sky=9223372036854775807");
  await tab.press("How to play");
  await expectReadable();
});

// These have stars close together, and long years at the map's edge.
for (const [sky, star] of [[57, "Halcyon"], [158, "Nacre"]]) {
  test(`in sky ${sky}`, async () => {
    await tab.visit(`/?sky=${sky}`);
    await tab.press(star);
    await expectReadable();
  });
}

test("a long hint fits its caption, and choosing a star then moves no number", async () => {
  const caption = () => {
    const it = document.querySelector(".caption");
    return { text: it.textContent, scrolls: it.scrollHeight > it.clientHeight };
  };

  const numbers = () => [...document.querySelectorAll(".length")].map((it) => it.getBoundingClientRect().toJSON());
  const text = "One solution links Lantern and Halcyon. First remove the link between Lantern and Marrow.";
  await tab.visit("/?chapter=9");
  await tab.press("Marrow", "Ember", "Marrow", "Halcyon", "Halcyon", "Tern", "Halcyon", "Ember");
  await tab.press("Nacre", "Ember", "Lantern", "Marrow");
  for (const [width, height] of [...windows, [901, 1000], [1200, 900]]) {
    for (const size of [16, 19, 24]) {
      const where = `${width} by ${height} at size ${size}`;
      await tab.setWindow(width, height, size);
      await tab.press("Hint");
      assert.deepEqual(await tab.run(caption), { text, scrolls: false }, where);
      const before = await tab.run(numbers);
      await tab.press("Tern");
      assert.deepEqual(await tab.run(numbers), before, where);
    }
  }
});

test("each distance has its own star's color", async () => {
  const colors = (part) =>
    [...document.querySelectorAll(`.star:has(.distance) ${part}`)].map((it) => getComputedStyle(it).color);

  await tab.visit("/?sky=158");
  await tab.press("Nacre");
  const distances = await tab.run(colors, ".distance");
  assert.deepEqual(distances, await tab.run(colors, ".name"));
  assert.equal(new Set(distances).size, 6);
});
