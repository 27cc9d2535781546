// Serves a built site on the loopback address, and drives Chromium through its DevTools pipe.
import { spawn } from "node:child_process";
import { once } from "node:events";
import { mkdtemp, readFile, rm } from "node:fs/promises";
import { createServer } from "node:http";
import { tmpdir } from "node:os";
import { extname, join } from "node:path";

const timeLimitMs = 300_000;
const contentTypes = { ".html": "text/html", ".js": "text/javascript", ".css": "text/css" };

async function serve(folder) {
  const server = createServer(async (request, response) => {
    const { pathname } = new URL(request.url, "file:");
    const file = join(folder, pathname === "/" ? "index.html" : pathname);
    const body = await readFile(file).catch(() => null);
    const type = contentTypes[extname(file)] ?? "application/octet-stream";
    response.writeHead(body ? 200 : 404, { "content-type": type }).end(body);
  });
  await once(server.listen(0, "127.0.0.1"), "listening");
  return server;
}

// This goes by the same variables as `stet test` does.
function launch(profile) {
  const { CHROME, CHROME_PATH, STET_NO_BROWSER_SANDBOX } = process.env;
  const flags = ["--headless", "--remote-debugging-pipe", "--force-color-profile=srgb"];
  if (STET_NO_BROWSER_SANDBOX === "1") flags.push("--no-sandbox");
  return spawn(CHROME ?? CHROME_PATH ?? "chromium", [...flags, `--user-data-dir=${profile}`], {
    stdio: ["ignore", "ignore", "ignore", "pipe", "pipe"],
    timeout: timeLimitMs,
  });
}

// Returns a function that sends a command, and waits for its result.
function connect(browser) {
  const waiting = new Map();
  const ended = once(browser, "exit").then(() => ({ error: { message: "Chromium has ended" } }));
  let unread = "";
  browser.stdio[4].setEncoding("utf8").on("data", (text) => {
    const messages = (unread + text).split("\0");
    unread = messages.pop();
    for (const reply of messages.map((json) => JSON.parse(json))) waiting.get(reply.id)?.(reply);
  });

  return async (method, params, sessionId) => {
    const id = waiting.size + 1;
    const replied = new Promise((resolve) => waiting.set(id, resolve));
    browser.stdio[3].write(`${JSON.stringify({ id, method, params, sessionId })}\0`);
    const { result, error } = await Promise.race([replied, ended]);
    if (error) throw new Error(`${method}: ${error.message}`);
    return result;
  };
}

// The next three functions run in the page.

// A target is a selector, or `{ css, showing, inside }`. A transition is skipped to its end, since
// a tile takes a second to change its color.
async function find(target) {
  const { css, showing = "", inside } = typeof target === "string" ? { css: target } : target;
  const parent = inside ? await find(inside) : document;
  for (let frame = 0; frame < 600; frame++) {
    await new Promise((drawn) => requestAnimationFrame(() => requestAnimationFrame(drawn)));
    for (const each of document.getAnimations()) if (each instanceof CSSTransition) each.finish();
    const found = [...parent.querySelectorAll(css)].find((e) => e.textContent.includes(showing));
    if (found) return found;
  }

  throw new Error(`nothing matches ${JSON.stringify(target)}`);
}

function boxOf(element) {
  element.scrollIntoView({ block: "center", behavior: "instant" });
  const { x, y, width, height } = element.getBoundingClientRect();
  return { x: x + scrollX, y: y + scrollY, width, height };
}

async function decode(png) {
  const bytes = Uint8Array.from(atob(png), (byte) => byte.charCodeAt(0));
  const picture = await createImageBitmap(new Blob([bytes]));
  const pen = new OffscreenCanvas(picture.width, picture.height).getContext("2d");
  pen.drawImage(picture, 0, 0);
  const { data } = pen.getImageData(0, 0, picture.width, picture.height);
  return Array.from({ length: data.length / 4 }, (_, i) => [...data.slice(4 * i, 4 * i + 3)]);
}

function pageOf(send) {
  async function evaluate(expression) {
    const options = { expression, awaitPromise: true, returnByValue: true };
    const { result, exceptionDetails } = await send("Runtime.evaluate", options);
    if (exceptionDetails) throw new Error(exceptionDetails.exception.description);
    return result.value;
  }

  // Runs `act(element, value)` in the page.
  function on(target, act, value) {
    const found = `(${find})(${JSON.stringify(target)})`;
    return evaluate(`${found}.then((element) => (${act})(element, ${JSON.stringify(value)}))`);
  }

  return {
    text: (target) => on(target, (e) => e.textContent),
    click: (target) =>
      on(target, (e) => e.dispatchEvent(new MouseEvent("click", { bubbles: true }))),
    slide: (target, to) =>
      on(target, (e, value) => {
        e.value = value;
        e.dispatchEvent(new Event("input", { bubbles: true }));
      }, to),
    resize: (width) =>
      send("Emulation.setDeviceMetricsOverride", {
        width, height: 800, deviceScaleFactor: 2, mobile: false,
      }),

    // The red, green and blue of each pixel where the target is, whatever painted it.
    async pixels(target) {
      const clip = { ...(await on(target, boxOf)), scale: 1 };
      const { data } = await send("Page.captureScreenshot", { clip });
      return evaluate(`(${decode})("${data}")`);
    },
  };
}

export async function withPage(site, steps) {
  const server = await serve(site);
  const profile = await mkdtemp(join(tmpdir(), "chromium-"));
  const browser = launch(profile);
  const closed = new Promise((resolve) => browser.on("close", resolve));
  try {
    const command = connect(browser);
    const { targetId } = await command("Target.createTarget", { url: "about:blank" });
    const { sessionId } = await command("Target.attachToTarget", { targetId, flatten: true });
    const send = (method, params) => command(method, params, sessionId);

    // The page's clock waits while it's hidden, so every machine sees the same minutes.
    await send("Page.enable");
    await send("Page.addScriptToEvaluateOnNewDocument", {
      source: `Object.defineProperties(document, {
        hidden: { value: true }, visibilityState: { value: "hidden" },
      })`,
    });
    await send("Page.navigate", { url: `http://127.0.0.1:${server.address().port}/` });
    await steps(pageOf(send));
  } finally {
    server.close();
    browser.kill();
    await closed;
    await rm(profile, { recursive: true, force: true, maxRetries: 10 });
  }
}
