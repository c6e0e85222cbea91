#!/usr/bin/env node
// The browser's font size changes the words, and leaves the doorway large enough to see.
import { inChromium } from "./helpers/chromium.mjs";

// Runs in the page. The doorway is 480 of the cabin's 560 units across.
function measure() {
  const page = document.documentElement;
  const jamb = document.querySelector(".jamb").getBoundingClientRect();
  const boxes = [...document.querySelectorAll("header, .controls")].flatMap((part) => {
    const range = document.createRange();
    range.selectNodeContents(part);
    return [...range.getClientRects()];
  });

  const sizeOf = (selector) => parseFloat(getComputedStyle(document.querySelector(selector)).fontSize);
  const isOverJamb = (box) => box.left < jamb.right && jamb.left < box.right && box.top < jamb.bottom && jamb.top < box.bottom;
  return {
    width: (document.querySelector("#cabin").getBoundingClientRect().width * 480) / 560,
    isWhole: jamb.left >= 0 && jamb.right <= page.clientWidth && jamb.top >= 0 && jamb.bottom <= page.clientHeight,
    isCovered: boxes.some(isOverJamb),
    spills: page.scrollWidth > page.clientWidth || boxes.some((box) => box.left < 0),
    wordSize: Math.min(sizeOf("h1"), sizeOf(".lead"), sizeOf(".call")),
  };
}

await inChromium(async (tab, fail) => {
  async function check(where, fontSize, leastWidth) {
    const found = await tab.run(measure);
    if (found.width < leastWidth) fail(`${where}: the doorway is ${found.width.toFixed(0)} wide, and not ${leastWidth.toFixed(0)}`);
    if (found.isCovered) fail(`${where}: the words overlap the doorway`);
    if (found.spills) fail(`${where}: the words spill out of the window`);
    if (found.wordSize < fontSize) fail(`${where}: the words don't follow the font size`);
    return found;
  }

  async function ride(fontSize, width, height, leastWidth) {
    await tab.setUp(fontSize, width, height);
    await tab.visit("/?ride=800");
    for (const floor of [1, 2, 3, 4]) {
      const where = `font ${fontSize}, ${width} by ${height}, floor ${floor}`;
      await tab.glimpse(async () => {
        if (!(await check(where, fontSize, leastWidth)).isWhole) fail(`${where}: the doorway isn't whole`);
      });
    }
  }

  for (const fontSize of [9, 24, 32, 36]) await ride(fontSize, 800, 950, 272);
});
