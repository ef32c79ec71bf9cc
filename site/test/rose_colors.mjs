#!/usr/bin/env node
// A page test sees the grade of each petal in the logbook's rose, but not how it's then painted.
import assert from "node:assert/strict";
import { withPage } from "./support/chromium.mjs";

const [green, brass, red] = ["rgb(127, 224, 180)", "rgb(240, 195, 109)", "rgb(255, 128, 104)"];

// This runs in the page.
const paintOf = (label) =>
  getComputedStyle(document.querySelector(`.petal[aria-label="${label}"] path`)).fill;

await withPage(async (page) => {
  for (const [right, color] of [[17, green], [16, brass], [12, brass], [11, red]]) {
    const attempts = Array.from({ length: 20 }, (_, i) => ({
      truth: { vessel: "ship", heading: 90 },
      answer: { vessel: "ship", heading: i < right ? 90 : 270 },
    }));
    await page.reloadWith(JSON.stringify({ attempts }));
    await page.click("Logbook");
    assert.equal(await page.run(paintOf, `Starboard beam: ${right} of 20`), color);
  }
});
