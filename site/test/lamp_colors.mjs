#!/usr/bin/env node
// Looks at the pixels of the built site in Chromium. A page test sees that a lamp has the class
// "lamp-red", but not what color the style sheets then paint it.
import assert from "node:assert/strict";
import { withPage } from "./support/chromium.mjs";

// Each vessel's lights above her sidelights, from ahead and from astern, out of the Rules.
const upperLights = {
  "Sailboat": [[], []],
  "Schooner": [["red", "green"], ["red", "green"]],
  "Motorboat": [["white"], []],
  "Ship": [["white", "white"], []],
  "Trawler": [["green", "white"], ["green", "white"]],
  "Pilot boat": [["white", "red"], ["white", "red"]],
};

// From the top down, and then from left to right.
function textbookLights(vessel, heading) {
  if (vessel === "Anchored boat") return ["white"];
  if (vessel === "Anchored ship") return ["white", "white"];
  const [ahead, astern] = upperLights[vessel];
  if (heading === 0) return [...astern, "white"];
  return [...ahead, ...{ 90: ["green"], 180: ["green", "red"], 270: ["red"] }[heading]];
}

// What anyone would call a color, however bright it is.
function colorName([red, green, blue]) {
  if (Math.min(red, green, blue) > 0.8 * Math.max(red, green, blue)) return "white";
  if (red > 2 * green && red > 2 * blue) return "red";
  if (green > 2 * red && green > 1.3 * blue) return "green";
  return `rgb(${red} ${green} ${blue})`;
}

// This runs in the page, which can decode a screenshot. It returns the color of each bright spot on
// the sea, and of the glow beside it. Whatever is behind the caption or the top bar isn't seen.
async function spotsOnTheSea(screenshot) {
  const pixel = await window.pixelsOf(screenshot);
  const box = (selector) => document.querySelector(selector).getBoundingClientRect();
  const sea = box(".sea");
  const unit = Math.min(sea.width / 320, sea.height / 160);
  const spots = [];
  let stray = 0;
  const eachPixel = (visit) => {
    for (let y = Math.ceil(box(".window-top").bottom) + 2; y < box(".caption").top; y++) {
      for (let x = Math.ceil(sea.left) + 2; x < sea.right - 2; x++) {
        visit(x, y, Math.max(...pixel(x, y)));
      }
    }
  };
  const spotNear = (x, y, reach) =>
    spots.find((it) => Math.hypot(it.x - x, it.y - y) < reach * unit);

  // A bulb is 5 units across, and its glow 30.
  eachPixel((x, y, brightness) => {
    if (brightness < 225) return;
    const spot = spotNear(x, y, 6) ?? spots[spots.push({ x, y, count: 0 }) - 1];
    spot.count += 1;
    spot.x += (x - spot.x) / spot.count;
    spot.y += (y - spot.y) / spot.count;
  });
  eachPixel((x, y, brightness) => {
    if (brightness > 16 && !spotNear(x, y, 16)) stray += 1;
  });
  spots.sort((a, b) => (Math.abs(a.y - b.y) > 2 ? a.y - b.y : a.x - b.x));
  return { stray, spots: spots.map(({ x, y }) => [pixel(x, y), pixel(x + 3.8 * unit, y)]) };
}

// This runs in the page too. It returns the color at the middle of each element that matches.
async function middlesOf(screenshot, selector) {
  const pixel = await window.pixelsOf(screenshot);
  return [...document.querySelectorAll(selector)].map((element) => {
    const box = element.getBoundingClientRect();
    return pixel(box.left + box.width / 2, box.top + box.height / 2);
  });
}

async function expectNight(page, lights, what) {
  const { stray, spots } = await page.run(spotsOnTheSea, await page.screenshot());
  assert.deepEqual(spots.map(([bulb]) => colorName(bulb)), lights, `the lamps of ${what}`);
  assert.deepEqual(spots.map(([, glow]) => colorName(glow)), lights, `the glows of ${what}`);
  assert.equal(stray, 0, `the sea isn't dark around ${what}`);
}

async function expectColors(page, selector, colors) {
  const found = await page.run(middlesOf, await page.screenshot(), selector);
  assert.deepEqual(found.map(colorName), colors, selector);
}

async function checkDrill(page) {
  await expectNight(page, ["white", "white", "green"], "the opening ship");
  await page.click("Ship");
  await page.turnTo(270);
  await page.click("Bring the dawn");
  await expectColors(page, ".sea .bulb", ["white", "white", "green"]);
  await expectColors(page, ".swatch .bulb", ["white", "white", "green", "white", "white", "red"]);
}

async function checkStudy(page) {
  await page.click("Study the fleet");
  await page.turnTo(180);
  for (const selector of [".sea .bulb", ".model-lamp", ".facts .bulb.seen"]) {
    await expectColors(page, selector, ["white", "green", "red"]);
  }

  // The arcs are see-through, so this asks for their paint.
  const paints = await page.run(() =>
    [...document.querySelectorAll(".arc")].map((arc) => {
      const { fill, stroke } = getComputedStyle(arc);
      return (fill === "none" ? stroke : fill).match(/\d+/g).map(Number);
    })
  );
  assert.deepEqual(paints.map(colorName), ["white", "green", "red", "white"], "the arcs");

  await page.click("Daylight");
  for (const heading of [0, 90, 180, 270]) {
    await page.turnTo(heading);
    for (const vessel of [...Object.keys(upperLights), "Anchored boat", "Anchored ship"]) {
      await page.click(vessel);
      await expectNight(page, textbookLights(vessel, heading), `the ${vessel} on ${heading}°`);
    }
  }
}

for (const highContrast of [null, "light", "dark"]) {
  await withPage(async (page) => {
    if (highContrast) await page.useHighContrast(highContrast);
    await checkDrill(page);
    await checkStudy(page);
  });
}
