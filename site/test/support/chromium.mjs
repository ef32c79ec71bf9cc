// Opens the built site, whose folder is in SITE, in Chromium.
import { spawn } from "node:child_process";
import { once } from "node:events";
import { mkdtemp, readFile, rm } from "node:fs/promises";
import { createServer } from "node:http";
import { tmpdir } from "node:os";
import { extname, join } from "node:path";

function serveSite() {
  const types = { ".html": "text/html", ".css": "text/css", ".js": "text/javascript" };
  return createServer(async (request, response) => {
    const path = new URL(request.url, "http://site").pathname.replace(/\/$/, "/index.html");
    const body = await readFile(join(process.env.SITE, path)).catch(() => null);
    response.writeHead(body ? 200 : 404, { "content-type": types[extname(path)] ?? "text/plain" });
    response.end(body);
  }).listen(0, "127.0.0.1");
}

// Chromium is driven through a pipe, on which each message is JSON that ends with a zero byte.
function startChromium(profile) {
  const flags = [
    "--headless",
    "--remote-debugging-pipe",
    `--user-data-dir=${profile}`,
    "--disable-background-networking",
    "--disable-dev-shm-usage",
    "--force-color-profile=srgb",
    "--force-prefers-reduced-motion",
  ];

  // Chromium can't have its sandbox as root. It opens nothing here but this site.
  if (process.getuid?.() === 0 || process.env.STET_NO_BROWSER_SANDBOX) flags.push("--no-sandbox");
  const program = process.env.CHROME_PATH ?? process.env.CHROME ?? "chromium";
  const child = spawn(program, flags, { stdio: ["ignore", "ignore", "ignore", "pipe", "pipe"] });
  const waiting = [];
  let unread = "";
  child.stdio[4].setEncoding("utf8").on("data", (text) => {
    const messages = (unread + text).split("\0");
    unread = messages.pop();
    for (const message of messages.map((it) => JSON.parse(it))) waiting[message.id]?.(message);
  });

  const send = (method, params = {}, sessionId) =>
    new Promise((resolve, reject) => {
      const id = waiting.length;
      waiting.push(({ result, error }) => (error ? reject(Error(error.message)) : resolve(result)));
      child.stdio[3].write(JSON.stringify({ id, method, params, sessionId }) + "\0");
    });
  return { child, send };
}

// This runs in the page, and lets it read the colors in a screenshot.
function preparePage() {
  window.pixelsOf = async (screenshot) => {
    const bytes = Uint8Array.from(atob(screenshot), (char) => char.charCodeAt(0));
    const picture = await createImageBitmap(new Blob([bytes]));
    const { width, height } = picture;
    const canvas = new OffscreenCanvas(width, height).getContext("2d");
    canvas.drawImage(picture, 0, 0);
    const { data } = canvas.getImageData(0, 0, width, height);
    return (x, y) => {
      const at = 4 * (Math.floor(y) * width + Math.floor(x));
      return [data[at], data[at + 1], data[at + 2]];
    };
  };
}

async function openPage(chromium, url) {
  const { targetId } = await chromium.send("Target.createTarget", { url: "about:blank" });
  const { sessionId } = await chromium.send("Target.attachToTarget", { targetId, flatten: true });
  const send = (method, params) => chromium.send(method, params, sessionId);

  // This calls a function in the page, and then lets the page draw.
  async function run(code, ...args) {
    const expression = `Promise.resolve((${code})(...${JSON.stringify(args)})).then(
      (value) => new Promise((done) => requestAnimationFrame(() => setTimeout(done, 0, value))))`;
    const call = { expression, awaitPromise: true, returnByValue: true };
    const reply = await send("Runtime.evaluate", call);
    if (reply.exceptionDetails) throw Error(reply.exceptionDetails.exception.description);
    return reply.result.value;
  }

  const resize = (width, height) =>
    send("Emulation.setDeviceMetricsOverride", { width, height, deviceScaleFactor: 1, mobile: false });

  async function load() {
    await run(() => (window.isLeaving = true));
    await send("Page.navigate", { url });

    // A call that's made while the last page is being replaced can fail.
    const isDrawn = () =>
      !window.isLeaving && document.readyState === "complete" && !!document.querySelector("main");
    while (!(await run(isDrawn).catch(() => false)));
    await run(preparePage);
  }

  await resize(1200, 900);
  await load();
  return {
    run,
    resize,
    addTouchScreen: () => send("Emulation.setTouchEmulationEnabled", { enabled: true }),
    useHighContrast: (theme) =>
      send("Emulation.setEmulatedMedia", {
        features: [
          { name: "forced-colors", value: "active" },
          { name: "prefers-color-scheme", value: theme },
        ],
      }),
    async reloadWith(logbook) {
      await run((text) => localStorage.setItem("boat-lights.logbook", text), logbook);
      await load();
    },
    fillStorage: () =>
      run(() => {
        for (let size = 2 ** 23; size >= 1; size /= 2) {
          try {
            localStorage.filler = (localStorage.filler ?? "") + "x".repeat(size);
          } catch {}
        }
      }),
    screenshot: async () => (await send("Page.captureScreenshot")).data,
    click: (label) =>
      run((text) => {
        const controls = [...document.querySelectorAll("button, label, [role=tab]")];
        controls.find((it) => it.textContent.trim() === text).click();
      }, label),
    async turnTo(heading) {
      await run(() => document.querySelector("#turntable").focus({ preventScroll: true }));
      for (let presses = 0; presses < 9; presses++) {
        const shown = await run(() => document.querySelector("#turntable").ariaValueNow);
        if (Number(shown) === heading) return;
        for (const type of ["keyDown", "keyUp"]) {
          await send("Input.dispatchKeyEvent", { type, key: "ArrowRight", modifiers: 8 });
        }
      }
      throw Error(`the model won't turn to ${heading}°`);
    },
  };
}

export async function withPage(check) {
  const server = serveSite();
  await once(server, "listening");
  const profile = await mkdtemp(join(tmpdir(), "boat-lights-"));
  const chromium = startChromium(profile);
  const ended = once(chromium.child, "exit");
  const watchdog = setTimeout(() => chromium.child.kill(), 300_000);
  try {
    await Promise.race([
      openPage(chromium, `http://127.0.0.1:${server.address().port}/`).then(check),
      ended.then(() => Promise.reject(Error("Chromium ended, or took too long"))),
    ]);
  } finally {
    clearTimeout(watchdog);
    chromium.child.kill();
    server.close();
    await ended;
    await rm(profile, { recursive: true, force: true, maxRetries: 10 });
  }
}
