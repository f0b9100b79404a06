#!/usr/bin/env node
// A hint's caption at each font size. The other tests of Hint are in site/src/hinting.tests.
import assert from "node:assert/strict";
import { after, test } from "node:test";
import { openTab } from "./support/chromium.mjs";
import { fontSizes, windows } from "./support/windows.mjs";

const tab = await openTab();
after(() => tab.close());

test("a long hint fits its caption, and choosing a star then moves no number", async () => {
  const caption = () => {
    const it = document.querySelector(".caption");
    return { text: it.textContent, scrolls: it.scrollHeight > it.clientHeight };
  };

  const numbers = () => [...document.querySelectorAll(".length")].map((it) => it.getBoundingClientRect().toJSON());
  const text = "One solution links Lantern and Halcyon. First remove the link between Lantern and Marrow.";
  await tab.visit("/?chapter=9");
  await tab.press("Marrow", "Ember", "Marrow", "Halcyon", "Halcyon", "Tern", "Halcyon", "Ember");
  await tab.press("Nacre", "Ember", "Lantern", "Marrow");
  for (const [width, height] of [...windows, [901, 1000], [1200, 900]]) {
    for (const size of fontSizes) {
      const where = `${width} by ${height} at size ${size}`;
      await tab.setWindow(width, height, size);
      await tab.press("Hint");
      assert.deepEqual(await tab.run(caption), { text, scrolls: false }, where);
      const before = await tab.run(numbers);
      await tab.press("Tern");
      assert.deepEqual(await tab.run(numbers), before, where);
    }
  }
});
