// Tries the page in many sizes of window.
import assert from "node:assert/strict";

// This runs in the page. It returns the last width or height before each change of style.
function breakpoints(dimension) {
  const rules = [...document.styleSheets].flatMap((sheet) => [...sheet.cssRules]);
  const queries = rules.map((rule) => rule.media?.mediaText ?? "").join();
  const sizesIn = (...shapes) =>
    shapes.flatMap((shape) => {
      const pattern = RegExp(shape.replace("D", dimension).replace("N", "(\\d+)px"), "g");
      return [...queries.matchAll(pattern)].map(([, pixels]) => Number(pixels));
    });
  const lastBelow = sizesIn("max-D: N", "D <= N", "D > N", "N < D");
  const firstAbove = sizesIn("min-D: N", "D >= N", "D < N", "N <= D");
  return [...lastBelow, ...firstAbove.map((pixels) => pixels - 1)];
}

// A layout is tightest at the edges of its range, so this has both sides of every breakpoint. The
// rest are drawn at random, the same on every run, and lean toward the smallest.
export async function windowsFrom(page, leastWidth, leastHeight) {
  const edges = async (dimension, least) => {
    const found = (await page.run(breakpoints, dimension)).flatMap((it) => [it, it + 1]);
    return [...new Set([least, ...found.filter((it) => it > least)])];
  };
  const [widths, heights] = [await edges("width", leastWidth), await edges("height", leastHeight)];
  let seed = 1;
  const draw = (least, most) => {
    seed = (seed * 48271) % 2147483647;
    return Math.round(least * (most / least) ** (seed / 2147483647) ** 2);
  };
  return [
    ...widths.flatMap((width) => heights.map((height) => [width, height])),
    ...Array.from({ length: 30 }, () => [draw(leastWidth, 2560), draw(leastHeight, 1440)]),
  ];
}

// `findFaults` runs in the page, and returns a list of sentences.
export async function expectInEach(page, windows, what, findFaults) {
  const failures = [];
  for (const [width, height] of windows) {
    await page.resize(width, height);
    const faults = await page.run(findFaults);
    if (faults.length > 0) failures.push(`${width}×${height}: ${faults.join("; ")}`);
  }
  const summary = `${what} fails in ${failures.length} of ${windows.length} windows`;
  assert.ok(failures.length === 0, [summary, ...failures.slice(0, 12)].join("\n"));
}

// A miss is likely to be asked again, so this reloads with one until the page has these words.
export async function reloadUntil(page, truth, words) {
  const other = { ...truth, vessel: "trawler" };
  const attempts = [{ truth, answer: other }, { truth: other, answer: other }];
  do await page.reloadWith(JSON.stringify({ attempts }));
  while (!(await page.run((it) => document.body.innerHTML.includes(it), words)));
}
