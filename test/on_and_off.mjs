#!/usr/bin/env node
// Whether a button looks on just when it's on.
import assert from "node:assert/strict";
import test from "node:test";
import { changes, named, tool, withTab } from "./chromium.mjs";

const erase = tool("Erase");

// The share of a button that has changed by more than a contrast ratio.
const changed = (before, after, ratio) => changes(before, after, ratio).length / after.length;

test("on a touch screen, Erase looks as it did at first once it's off", () =>
  withTab({ width: 390, isTouch: true }, async (tab) => {
    const first = await tab.picture(erase);
    await tab.press(erase);
    assert.ok(changed(first, await tab.picture(erase), 1.1) > 0.5);
    await tab.press(erase);
    assert.equal(changed(first, await tab.picture(erase), 1.02), 0);
    await tab.press(named("B1:"));
    assert.equal(await tab.attribute(named("B1:"), "aria-label"), "B1: age 1");
  }));
