#!/usr/bin/env node
// The browser's font size changes the words, and leaves the doorway large enough to see.
import { fontSizes, inChromium, windows } from "./helpers/chromium.mjs";

// Runs in the page. The doorway is 480 of the cabin's 560 units across.
function measure() {
  const page = document.documentElement;
  const jamb = document.querySelector(".jamb").getBoundingClientRect();
  const boxes = [...document.querySelectorAll("header, .controls")].flatMap((part) => {
    const range = document.createRange();
    range.selectNodeContents(part);
    return [...range.getClientRects()];
  });

  const sizeOf = (selector) => parseFloat(getComputedStyle(document.querySelector(selector)).fontSize);
  const isOverJamb = (box) => box.left < jamb.right && jamb.left < box.right && box.top < jamb.bottom && jamb.top < box.bottom;
  return {
    width: (document.querySelector("#cabin").getBoundingClientRect().width * 480) / 560,
    isWhole: jamb.left >= 0 && jamb.right <= page.clientWidth && jamb.top >= 0 && jamb.bottom <= page.clientHeight,
    isCovered: boxes.some(isOverJamb),
    spills: page.scrollWidth > page.clientWidth || boxes.some((box) => box.left < 0),
    wordSize: Math.min(sizeOf("h1"), sizeOf(".lead"), sizeOf(".call")),
  };
}

await inChromium(async (tab, fail) => {
  async function check(where, fontSize, leastWidth) {
    const found = await tab.run(measure);
    if (found.width < leastWidth) fail(`${where}: the doorway is ${found.width.toFixed(0)} wide, and not ${leastWidth.toFixed(0)}`);
    if (found.isCovered) fail(`${where}: the words overlap the doorway`);
    if (found.spills) fail(`${where}: the words spill out of the window`);
    if (found.wordSize < fontSize) fail(`${where}: the words don't follow the font size`);
    return found;
  }

  async function ride(fontSize, width, height, leastWidth) {
    await tab.setUp(fontSize, width, height);
    await tab.visit("/?ride=800");
    for (const floor of [1, 2, 3, 4]) {
      const where = `font ${fontSize}, ${width} by ${height}, floor ${floor}`;
      await tab.glimpse(async () => {
        if (!(await check(where, fontSize, leastWidth)).isWhole) fail(`${where}: the doorway isn't whole`);
      });
    }
  }

  for (const fontSize of [9, 24, 32, 36]) await ride(fontSize, 800, 950, 272);

  // The other sizes are held to the usual one, so that mustn't shrink.
  for (const [width, doorway] of [[760, 439], [768, 337], [800, 363], [960, 464], [1280, 631]]) {
    await tab.setUp(16, width, 950);
    await check(`font 16, ${width} by 950`, 16, doorway - 1);
  }

  async function sweep(screen) {
    for (const [width, height] of windows) {
      await tab.setUp(16, width, height);
      const usual = (await tab.run(measure)).width;
      for (const fontSize of fontSizes) {
        await tab.setUp(fontSize, width, height);
        await check(`font ${fontSize}, ${width} by ${height}, ${screen}`, fontSize, 0.75 * usual);
      }
    }
  }

  await tab.visit("/?ride=none");
  await sweep("in a bad link's lobby");
  await tab.glimpse(() => sweep("on a floor"));

  // The room that she frames has words above and below it, so it may give way more, but not by half.
  for (const _ of [2, 3, 4]) await tab.glimpse();
  await tab.call();
  await tab.waitFor(".stage");
  const roomWidth = () => tab.run(() => document.querySelector(".stage").getBoundingClientRect().width);
  for (const [width, height] of windows) {
    await tab.setUp(16, width, height);
    const least = 0.5 * (await roomWidth());
    for (const fontSize of fontSizes) {
      await tab.setUp(fontSize, width, height);
      const found = await roomWidth();
      if (found < least) fail(`font ${fontSize}, ${width} by ${height}: the room is ${found.toFixed(0)} wide, and not ${least.toFixed(0)}`);
    }
  }

  const entry = { ride: 802, shown: 9, imagined: 0, lost: 0, cutting: 0, clear: 0, doors: "2s", errors: Array(16).fill(0) };
  await tab.run((entries) => localStorage.setItem("logbook", JSON.stringify({ entries })), [entry]);
  await tab.visit("/?ride=802");
  await tab.waitFor(".hand-in form");
  await sweep("in a later try's lobby");
});
