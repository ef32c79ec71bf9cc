#!/usr/bin/env node
// Looks at the pixels of the built site with the system's high-contrast colors on.
import assert from "node:assert/strict";
import { setTimeout as sleep } from "node:timers/promises";
import { withPage } from "./support/chromium.mjs";

// This runs in the page. For each match, it gives the luminance of every pixel in its box.
async function luminancesOf(screenshot, selector) {
  const pixel = await window.pixelsOf(screenshot);
  const linear = (level) => ((level / 255 + 0.055) / 1.055) ** 2.4;
  return [...document.querySelectorAll(selector)].map((element) => {
    const box = element.getBoundingClientRect();
    const levels = [];
    for (let y = Math.floor(box.top); y < box.bottom; y++) {
      for (let x = Math.floor(box.left); x < box.right; x++) {
        const [red, green, blue] = pixel(x, y).map(linear);
        levels.push(0.2126 * red + 0.7152 * green + 0.0722 * blue);
      }
    }
    return { name: element.ariaLabel ?? element.textContent, levels };
  });
}

const lookAt = async (page, selector) => page.run(luminancesOf, await page.screenshot(), selector);

// As WCAG reckons it.
const contrast = (one, other) => (Math.max(one, other) + 0.05) / (Math.min(one, other) + 0.05);

async function expectLegible(page, selector) {
  const found = await lookAt(page, selector);
  const faint = found.filter(({ levels }) => {
    const sorted = levels.toSorted((a, b) => a - b);
    return contrast(sorted[0], sorted.at(-1)) < 4.5;
  });
  assert.ok(found.length > 0, `nothing matches ${selector}`);
  assert.deepEqual(faint.map((it) => it.name), [], "these can't be made out");
}

// With the focus elsewhere, a tenth of a control has to change sharply when it's chosen.
async function expectChoiceToShow(page, group, choice, other) {
  const looksAfter = async (clicked) => {
    await page.click(clicked);
    await page.run(() => document.activeElement.blur());
    await sleep(300);
    return (await lookAt(page, group)).find((it) => it.name === choice).levels;
  };
  const [before, after] = [await looksAfter(other), await looksAfter(choice)];
  const changed = after.filter((level, i) => contrast(level, before[i]) >= 3).length;
  assert.ok(changed >= after.length / 10, `"${choice}" looks much the same when it's chosen`);
}

// This runs in the page. It marks each element that shows words, unless it's disabled or covered.
function markWords() {
  for (const element of document.querySelectorAll("body *")) {
    const box = element.getBoundingClientRect();
    const onTop = document.elementFromPoint(box.x + box.width / 2, box.y + box.height / 2);
    const hasWords = [...element.childNodes].some((it) => it instanceof Text && it.data.trim());
    const isShown = element.contains(onTop) && box.bottom < innerHeight;
    element.toggleAttribute("data-words", hasWords && isShown && !element.closest(":disabled"));
  }
}

async function expectAllLegible(page) {
  await page.run(markWords);
  await expectLegible(page, "[data-words], .bells li, button:enabled > svg");
}

for (const theme of ["light", "dark"]) {
  await withPage(async (page) => {
    await page.useHighContrast(theme);
    await page.resize(1200, 1400);
    await expectChoiceToShow(page, ".segmented button", "Under sail", "Under power");
    for (const control of ["Trawler", "Give way", "Bring the dawn"]) await page.click(control);
    await expectAllLegible(page);
    await sleep(600);
    await page.click("Next sighting");
    await expectChoiceToShow(page, ".tiles label", "Trawler", "Ship");
    await expectLegible(page, ".bells .wrong svg, .you");
    await expectAllLegible(page);
    await page.click("Study the fleet");
    await expectChoiceToShow(page, ".tiles label", "Trawler", "Ship");
    await expectAllLegible(page);
    await page.click("Logbook");
    await expectAllLegible(page);
  });
}
