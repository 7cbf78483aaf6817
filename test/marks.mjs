#!/usr/bin/env node
// The log's marks, as they reach the screen.
import assert from "node:assert/strict";
import test from "node:test";
import { changes, named, tool, withTab } from "./chromium.mjs";

const number = (sinking) => named(`Age 1 sank ${sinking}`);

async function lookAt(tab, sinking) {
  await tab.hover(".log h2");
  return tab.picture(number(sinking));
}

// Which way the stroke slants that has been drawn over a number.
function strokeOver(bare, marked, ratio = 3) {
  const pixels = changes(bare, marked, ratio);
  if (pixels.length < 15) return "none";
  const mean = (of) => pixels.reduce((sum, pixel) => sum + of(pixel), 0) / pixels.length;
  const slope = mean(({ x, y }) => x * y) - mean(({ x }) => x) * mean(({ y }) => y);
  return slope > 10 ? "falling" : slope < -10 ? "rising" : "shapeless";
}

for (const scheme of ["light", "dark"]) {
  test(`a pencil mark and a hint's mark show in a ${scheme} contrast theme`, () =>
    withTab({ scheme, isForced: true }, async (tab) => {
      const bare = [], logged = [];
      for (const sinking of [0, 1, 3]) bare[sinking] = await lookAt(tab, sinking);
      for (const sinking of [0, 1]) {
        await tab.press(number(sinking));
        logged[sinking] = await lookAt(tab, sinking);
      }

      await tab.press(number(1));
      await tab.press(number(0), "right");
      await tab.press(tool("Hint"));
      for (const [sinking, stroke] of [[0, "rising"], [1, "falling"], [3, "none"]]) {
        assert.equal(strokeOver(bare[sinking], await lookAt(tab, sinking)), stroke);
      }

      for (const [sinking, stroke] of [[0, "rising"], [1, "falling"]]) {
        await tab.press(number(sinking));
        assert.equal(strokeOver(logged[sinking], await lookAt(tab, sinking)), stroke);
      }
    }));
}

// Every look that one number can have, on the widest buttons and the narrowest.
const devices = [{ width: 1280 }, { width: 860 }, { width: 320, atoll: "hard-12" }];
for (const isForced of [false, true]) {
  for (const scheme of ["light", "dark"]) {
    const theme = `${scheme} ${isForced ? "contrast" : "plain"} theme`;

    test(`in a ${theme}, each mark has its own slant, logged or not, and with the mouse on it`, async () => {
      for (const device of devices) {
        await withTab({ ...device, scheme, isForced }, async (tab) => {
          async function looks() {
            const found = {};
            for (const state of ["logged", "unlogged"]) {
              await tab.press(number(0));
              found[`${state}, under the mouse`] = await tab.picture(number(0));
              found[state] = await lookAt(tab, 0);
            }
            return found;
          }

          const bare = await looks();
          async function expectStroke(stroke) {
            for (const [state, picture] of Object.entries(await looks())) {
              const found = strokeOver(bare[state], picture, isForced ? 3 : 2);
              assert.equal(found, stroke, `${device.width} wide, ${state}: ${found}, not ${stroke}`);
            }
          }

          await tab.press(number(0), "right");
          await expectStroke("rising");
          await tab.press(number(0), "right");
          await tab.press(tool("Hint"));
          await expectStroke("falling");
        });
      }
    });
  }
}
