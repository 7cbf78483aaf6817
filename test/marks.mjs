#!/usr/bin/env node
// The log's marks, as they reach the screen.
import assert from "node:assert/strict";
import test from "node:test";
import { changes, named, tool, withTab } from "./chromium.mjs";

const number = (sinking) => named(`Age 1 sank ${sinking}`);

async function lookAt(tab, sinking) {
  await tab.hover(".log h2");
  return tab.picture(number(sinking));
}

// Which way the stroke slants that has been drawn over a number.
function strokeOver(bare, marked, ratio = 3) {
  const pixels = changes(bare, marked, ratio);
  if (pixels.length < 15) return "none";
  const mean = (of) => pixels.reduce((sum, pixel) => sum + of(pixel), 0) / pixels.length;
  const slope = mean(({ x, y }) => x * y) - mean(({ x }) => x) * mean(({ y }) => y);
  return slope > 10 ? "falling" : slope < -10 ? "rising" : "shapeless";
}

for (const scheme of ["light", "dark"]) {
  test(`a pencil mark and a hint's mark show in a ${scheme} contrast theme`, () =>
    withTab({ scheme, isForced: true }, async (tab) => {
      const bare = [], logged = [];
      for (const sinking of [0, 1, 3]) bare[sinking] = await lookAt(tab, sinking);
      for (const sinking of [0, 1]) {
        await tab.press(number(sinking));
        logged[sinking] = await lookAt(tab, sinking);
      }

      await tab.press(number(1));
      await tab.press(number(0), "right");
      await tab.press(tool("Hint"));
      for (const [sinking, stroke] of [[0, "rising"], [1, "falling"], [3, "none"]]) {
        assert.equal(strokeOver(bare[sinking], await lookAt(tab, sinking)), stroke);
      }

      for (const [sinking, stroke] of [[0, "rising"], [1, "falling"]]) {
        await tab.press(number(sinking));
        assert.equal(strokeOver(logged[sinking], await lookAt(tab, sinking)), stroke);
      }
    }));
}
