#!/usr/bin/env node
// No window needs a sideways scroll to reach Remove, whatever the browser's font size.
import { setTimeout as sleep } from "node:timers/promises";
import { inChromium } from "./helpers/chromium.mjs";

// Runs in the page. Each button has to be within the window, and within every box that clips it.
function isRemoveInView() {
  const buttons = [...document.querySelectorAll(".rides td button")];
  return buttons.length > 0 && buttons.every((button) => {
    const { left, right } = button.getBoundingClientRect();
    for (let box = button.parentElement; box; box = box.parentElement) {
      const start = box.getBoundingClientRect().left + box.clientLeft;
      const clips = box === document.documentElement || getComputedStyle(box).overflowX !== "visible";
      if (box.scrollLeft !== 0 || (clips && (left < start - 0.5 || right > start + box.clientWidth + 0.5))) return false;
    }

    return right > left;
  });
}

await inChromium(async (tab, fail) => {
  await tab.setUp(12, 768, 800);
  await tab.visit("/?ride=11");
  for (const _ of [1, 2, 3, 4]) await tab.glimpse();

  // A kitchen can't be answered while its doors are still parting.
  while (!(await tab.run(() => document.querySelector(".reveal") !== null))) {
    await tab.call();
    await sleep(200);
  }

  async function check(fontSize, width) {
    await tab.setUp(fontSize, width, 800);
    if (!(await tab.run(isRemoveInView))) fail(`font ${fontSize}, ${width} wide: Remove isn't all in view`);
  }

  for (const width of [700, 768, 815, 900]) await check(12, width);
  await check(9, 1280);

  // A long logbook's scroll bar takes room from its columns.
  const entries = Array.from({ length: 40 }, (_, i) => ({ ride: i + 1, shown: 9, imagined: 1, lost: 0, cutting: 8, clear: 8 }));
  await tab.run((saved) => {
    localStorage.setItem("logbook", saved);
    dispatchEvent(new StorageEvent("storage", { key: "logbook", newValue: saved, storageArea: localStorage }));
  }, JSON.stringify({ entries }));
  await tab.waitFor('[aria-label="Remove Ride 40"]');

  // The columns need 832 pixels, and the rows become cards under 48rem, so it's tried around both.
  for (let fontSize = 9; fontSize <= 36; fontSize++) {
    for (const width of [320, 768, 870, 900, 920, 945, 1280, 2560, 54 * fontSize, 59 * fontSize]) {
      await check(fontSize, width);
    }
  }
});
