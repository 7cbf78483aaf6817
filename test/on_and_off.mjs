#!/usr/bin/env node
// Whether a button looks on just when it's on.
import assert from "node:assert/strict";
import test from "node:test";
import { changes, named, tool, withTab } from "./chromium.mjs";

const erase = tool("Erase");

// The share of a button that has changed by more than a contrast ratio.
const changed = (before, after, ratio) => changes(before, after, ratio).length / after.length;

test("on a touch screen, Erase looks as it did at first once it's off", () =>
  withTab({ width: 390, isTouch: true }, async (tab) => {
    const first = await tab.picture(erase);
    await tab.press(erase);
    assert.ok(changed(first, await tab.picture(erase), 1.1) > 0.5);
    await tab.press(erase);
    assert.equal(changed(first, await tab.picture(erase), 1.02), 0);
    await tab.press(named("B1:"));
    assert.equal(await tab.attribute(named("B1:"), "aria-label"), "B1: age 1");
  }));

for (const isForced of [false, true]) {
  for (const scheme of ["light", "dark"]) {
    const theme = `${scheme} ${isForced ? "contrast" : "plain"} theme`;

    test(`in a ${theme}, a tap leaves no trace on a button that's off`, () =>
      withTab({ width: 390, isTouch: true, scheme, isForced }, async (tab) => {
        // In a contrast theme, the browser itself outlines the part of the log that was last touched.
        const inLog = isForced ? [] : [named("Age 1 sank 2"), ".log input"];
        const traces = [];
        for (const button of [tool("Fill"), erase, ...inLog, tool("Hint")]) {
          const first = await tab.picture(button);
          for (let taps = 0; taps < 2; taps++) await tab.press(button);
          if (changed(first, await tab.picture(button), 1.02) > 0) traces.push(button);
        }
        assert.deepEqual(traces, []);
      }));

    test(`in a ${theme}, on is plainly unlike off, wherever the mouse is`, () =>
      withTab({ scheme, isForced }, async (tab) => {
        for (const button of [erase, named("Age 1 sank 2")]) {
          const looks = { true: [], false: [] };
          for (let clicks = 0; clicks < 2; clicks++) {
            await tab.press(button);
            const state = await tab.attribute(button, "aria-pressed");
            looks[state].push(await tab.picture(button));
            await tab.hover(".log h2");
            looks[state].push(await tab.picture(button));
          }

          for (const on of looks.true) {
            for (const off of looks.false) assert.ok(changed(off, on, 3) > 0.5, button);
          }
        }
      }));
  }
}
