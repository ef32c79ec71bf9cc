#!/usr/bin/env node
// In any window from 320×170 up, she can see all the lights at once, and reach every control.
import { setTimeout as sleep } from "node:timers/promises";
import { withPage } from "./support/chromium.mjs";
import { expectInEach, reloadUntil, windowsFrom } from "./support/windows.mjs";

// This runs in the page. It scrolls from the top to the bottom, and lists what never came in sight.
function findFaults() {
  const root = document.documentElement;
  const all = (selector) => [...document.querySelectorAll(selector)];
  const boxOf = (element) => element.getBoundingClientRect();

  // Whether it's all in the window, and `owner` is on top at its middle and at each edge.
  const isInSight = (element, owner) => {
    const { left, right, top, bottom } = boxOf(element);
    const [x, y] = [(left + right) / 2, (top + bottom) / 2];
    const spots = [[x, y], [left + 1, y], [right - 1, y], [x, top + 1], [x, bottom - 1]];
    return spots.every((spot) => owner.contains(document.elementFromPoint(...spot)));
  };

  const sea = document.querySelector(".sea");
  const picture = all(".window :is(.bulb, .hull)");
  let unreached = all("button, label, [role=slider]").filter((it) => it.checkVisibility());
  let isPictureSeen = false;
  for (let y = 0; y < root.scrollHeight - root.clientHeight + 4; y += 4) {
    scrollTo({ top: y, behavior: "instant" });
    isPictureSeen ||= picture.every((it) => isInSight(it, sea));
    unreached = unreached.filter((it) => !isInSight(it, it));
  }

  const smallest = Math.min(...all(".window .bulb").map((it) => boxOf(it).width));
  return [
    smallest < 3 && `a lamp is ${smallest.toFixed(1)} px across`,
    !isPictureSeen && "the lamps and any hull are never all in sight",
    root.scrollWidth > root.clientWidth && "it scrolls sideways",
    ...unreached.map((it) => `"${it.ariaLabel ?? it.textContent}" is out of reach`),
  ].filter(Boolean);
}

// This runs in the page too. Dawn opens at the top, so that's where she has to be told.
function findUnseenNews() {
  scrollTo({ top: 0, behavior: "instant" });
  const notice = document.querySelector(".notice");
  const isTold = notice.textContent.includes("couldn't be saved");
  return isTold && notice.getBoundingClientRect().bottom <= innerHeight ? [] : ["it isn't in sight"];
}

// The schooner has the tallest lights, and the anchored ship the widest.
await withPage(async (page) => {
  const windows = await windowsFrom(page, 320, 170);
  const check = (what) => expectInEach(page, windows, what, findFaults);
  await page.click("Under sail");
  await reloadUntil(page, { vessel: "schooner", heading: 0 }, "red over green over white");
  await check("The night");
  for (const control of ["Ship", "Give way", "Bring the dawn"]) await page.click(control);
  await check("The dawn");

  await page.reloadWith("damaged");
  await check("The night, under a notice");
  await page.fillStorage();
  for (const control of ["Ship", "Give way", "Bring the dawn"]) await page.click(control);
  await expectInEach(page, windows, "The news of a failed save", findUnseenNews);
  await check("The dawn, under both notices");
  for (const control of ["Study the fleet", "Anchored ship"]) await page.click(control);
  await check("The study, under both notices");
  await page.addTouchScreen();
  await check("The study, on a touch screen");
  await page.click("Logbook");
  await check("The logbook");

  await page.click("Drill");
  for (let sighting = 2; sighting <= 8; sighting++) {
    await sleep(600);
    await page.click("Next sighting");
    if (sighting === 2) await check("The night, on a touch screen");
    for (const control of ["Ship", "Give way", "Bring the dawn"]) await page.click(control);
  }
  await sleep(600);
  await page.click("End the watch");
  await check("The watch's end");
});
