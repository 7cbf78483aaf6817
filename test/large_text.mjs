#!/usr/bin/env node
// The page at each font size that the browser may be set to.
import assert from "node:assert/strict";
import test from "node:test";
import { named, tool, withTab } from "./chromium.mjs";

// Runs in the page, and lists all that's covered, cut off or off to the side.
function findHidden() {
  const all = (selector) => [...document.querySelectorAll(selector)];
  const box = (element) => element.getBoundingClientRect();
  const name = (element) => element.ariaLabel ?? (element.className || element.textContent.slice(0, 20));
  const shared = (a, b) => ({
    width: Math.min(a.right, b.right) - Math.max(a.left, b.left),
    height: Math.min(a.bottom, b.bottom) - Math.max(a.top, b.top),
  });
  const overlaps = (a, b) => shared(a, b).width > 1 && shared(a, b).height > 1;
  const holds = (a, b) => shared(a, b).width > b.width - 1 && shared(a, b).height > b.height - 1;

  const faults = [];
  const panels = all(".masthead, .stage, .panel");
  const coach = all(".tools > *, .tally, .coach p");
  for (const part of [...all(".block .stone"), ...coach]) {
    const label = name(part.closest(".block") ?? part);
    if (!holds(box(part.closest(".stage, .panel")), box(part))) faults.push(`${label} sticks out`);
    for (const other of [...panels, ...coach].filter((it) => !it.contains(part))) {
      if (overlaps(box(other), box(part))) faults.push(`${name(other)} covers ${label}`);
    }
  }

  for (const part of coach) {
    const isCut = part.scrollHeight > part.clientHeight + 1 || part.scrollWidth > part.clientWidth + 1;
    if (isCut) faults.push(`${name(part)} is cut off`);
  }

  const page = document.documentElement;
  if (page.scrollWidth > page.clientWidth) faults.push("the page is wider than the window");
  return faults;
}

test("with very large text, all of Hard no. 12 shows, and its last core can be painted", async () => {
  for (const [width, height] of [[1024, 768], [900, 700]]) {
    await withTab({ atoll: "hard-12", fontSize: 24, width, height }, async (tab) => {
      assert.deepEqual(await tab.run(findHidden), []);
      await tab.press(named("N3:"));
      assert.match(await tab.attribute(named("N3:"), "aria-label"), /^N3: age 1/);
    });
  }
});

// Each font size has its own widths, which are close together where the room is tightest.
async function expectNothingHidden(tab, fontSizes) {
  const faults = [];
  for (const fontSize of fontSizes) {
    await tab.setFontSize(fontSize);
    for (let width = 320; width < 2000; width += Math.round(width / fontSize)) {
      await tab.resize(width, 600);
      const [first] = await tab.run(findHidden);
      if (first) faults.push(`size ${fontSize}, width ${width}: ${first}`);
    }
    assert.equal(await tab.run(() => getComputedStyle(document.documentElement).fontSize), `${fontSize}px`);
  }
  assert.equal(faults.length, 0, faults.join("\n"));
}

for (const isTouch of [false, true]) {
  const device = isTouch ? "on a touch screen" : "with a mouse";

  test(`${device}, no font size or width hides a block, a tool, the tally or the longest words`, () =>
    withTab({ atoll: "hard-12", isTouch }, async (tab) => {
      await tab.press(named("Age 1 sank 1"));
      await expectNothingHidden(tab, [12, 16, 17, 18, 19, 20, 21, 22, 23, 24]);
    }));

  test(`${device}, nothing is hidden in a replay or after a win`, () =>
    withTab({ isTouch }, async (tab) => {
      const ages = [[2, "C1", "C2"], [1, "G0", "I3"], [0], [2, "G2", "I5"]];
      for (const [index, [sinking, ...blocks]] of ages.entries()) {
        await tab.press(named(`Age ${index + 1} sank ${sinking}`));
        for (const block of blocks) await tab.press(named(`${block}:`));
        await tab.press(tool("Fill"));
        if (index === 1) {
          await tab.press(named("Age to look at"));
          assert.equal(await tab.text(".tools button"), "Back to the cores");
          await expectNothingHidden(tab, [16, 24]);
          await tab.resize(1280, 800);
          await tab.setFontSize(16);
        }
      }

      // A win starts a replay, which this pauses.
      await tab.press(".timeline button");
      assert.equal(await tab.text(".tools a"), "Sail on");
      await expectNothingHidden(tab, [16, 24]);
    }));
}
