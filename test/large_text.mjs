#!/usr/bin/env node
// The page at each font size that the browser may be set to.
import assert from "node:assert/strict";
import test from "node:test";
import { named, withTab } from "./chromium.mjs";

// Runs in the page, and lists all that's covered, cut off or off to the side.
function findHidden() {
  const all = (selector) => [...document.querySelectorAll(selector)];
  const box = (element) => element.getBoundingClientRect();
  const name = (element) => element.ariaLabel ?? (element.className || element.textContent);
  const shared = (a, b) => ({
    width: Math.min(a.right, b.right) - Math.max(a.left, b.left),
    height: Math.min(a.bottom, b.bottom) - Math.max(a.top, b.top),
  });
  const overlaps = (a, b) => shared(a, b).width > 1 && shared(a, b).height > 1;
  const holds = (a, b) => shared(a, b).width > b.width - 1 && shared(a, b).height > b.height - 1;

  const faults = [];
  const panels = all(".masthead, .stage, .panel");
  const coach = all(".tools > *, .tally, .coach p");
  for (const part of [...all(".block .stone"), ...coach]) {
    const label = name(part.closest(".block") ?? part);
    if (!holds(box(part.closest(".stage, .panel")), box(part))) faults.push(`${label} sticks out`);
    for (const other of [...panels, ...coach].filter((it) => !it.contains(part))) {
      if (overlaps(box(other), box(part))) faults.push(`${name(other)} covers ${label}`);
    }
  }

  for (const part of coach) {
    const isCut = part.scrollHeight > part.clientHeight + 1 || part.scrollWidth > part.clientWidth + 1;
    if (isCut) faults.push(`${name(part)} is cut off`);
  }

  const page = document.documentElement;
  if (page.scrollWidth > page.clientWidth) faults.push("the page is wider than the window");
  return faults;
}

test("with very large text, all of Hard no. 12 shows, and its last core can be painted", async () => {
  for (const [width, height] of [[1024, 768], [900, 700]]) {
    await withTab({ atoll: "hard-12", fontSize: 24, width, height }, async (tab) => {
      assert.deepEqual(await tab.run(findHidden), []);
      await tab.press(named("N3:"));
      assert.match(await tab.attribute(named("N3:"), "aria-label"), /^N3: age 1/);
    });
  }
});
