#!/usr/bin/env node
// In any window from 1280×600 up, the whole night is in sight without scrolling.
import { withPage } from "./support/chromium.mjs";
import { expectInEach, reloadUntil, windowsFrom } from "./support/windows.mjs";

// This runs in the page. Everything in the form has to be above the big button, and that in sight.
function findFaults() {
  scrollTo({ top: 0, behavior: "instant" });
  const all = (selector) => [...document.querySelectorAll(selector)];
  const isBetween = (element, least, most) => {
    const { left, right, top, bottom } = element.getBoundingClientRect();
    return 0 <= left && right <= innerWidth && least <= top && bottom <= most;
  };
  const floor = document.querySelector(".onward").getBoundingClientRect().top;
  const parts = all("form > :not(.onward), form > :not(.onward) :is(button, label, p, .you)");
  const hidden = [
    ...parts.filter((it) => !isBetween(it, 0, floor)),
    ...all(".onward button, .sea .bulb, .caption").filter((it) => !isBetween(it, 0, innerHeight)),
  ];
  const overlap = (one, other) => {
    const [a, b] = [one.getBoundingClientRect(), other.getBoundingClientRect()];
    return a.left < b.right && b.left < a.right && a.top < b.bottom && b.top < a.bottom;
  };
  const isCovered = all(".notice").some((it) => all("form, .window").some(overlap.bind(null, it)));
  const you = document.querySelector(".you");
  const size = parseFloat(getComputedStyle(you).fontSize) * you.getScreenCTM().a;
  return [
    hidden.length > 0 && `"${hidden.at(-1).textContent}" isn't wholly in sight`,
    isCovered && "a notice overlaps the form or the sea",
    size < 10 && `"YOU" is in type of ${size.toFixed(1)} px`,
  ].filter(Boolean);
}

// The model and the tiles grow with the height, and in the widest window they're at their largest.
async function laptopsFrom(page, width, height) {
  const ladder = Array.from({ length: 20 }, (_, rung) => [2560, height + 20 * rung]);
  return [...(await windowsFrom(page, width, height)), ...ladder];
}

async function checkEachBoat(page, windows, when) {
  await page.click("Motorboat");
  for (const boat of ["Lights only", "Under power", "Under sail"]) {
    await page.click(boat);
    await expectInEach(page, windows, `${boat}, ${when},`, findFaults);
  }
}

await withPage(async (page) => {
  // Lights on the starboard bow take the most words, and a motorboat has the longest description.
  await page.click("Under sail");
  await reloadUntil(page, { vessel: "motorboat", heading: 240 }, "on your starboard bow");
  await page.turnTo(135);
  await checkEachBoat(page, await laptopsFrom(page, 1280, 600), "with a mouse");

  const windows = await laptopsFrom(page, 1366, 680);
  await page.run(() => {
    localStorage.setItem("boat-lights.logbook", "damaged");
    dispatchEvent(new StorageEvent("storage", { key: null, storageArea: localStorage }));
  });
  await checkEachBoat(page, windows, "under a notice");
  await page.addTouchScreen();
  await checkEachBoat(page, windows, "under a notice, on a touch screen");
  await page.click("Dismiss");
  await checkEachBoat(page, windows, "on a touch screen");
});
