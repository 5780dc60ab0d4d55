// Drives the built page in Chromium by raw mouse and key events. A page test can't send these,
// since it waits for a frame after each step, and its mouse has one button that's never lost.
import assert from "node:assert/strict";
import { spawn } from "node:child_process";
import { once } from "node:events";
import { mkdtempSync, readFileSync, rmSync } from "node:fs";
import { createServer } from "node:http";
import { tmpdir } from "node:os";
import { join } from "node:path";

// ## The browser

const server = createServer((request, response) => {
  if (request.url.endsWith(".js")) {
    response.setHeader("content-type", "text/javascript");
    response.end(readFileSync(join(process.env.SITE, request.url)));
  } else {
    response.setHeader("content-type", "text/html");
    response.end(readFileSync(join(process.env.SITE, "index.html")));
  }
}).listen(0, "127.0.0.1");
await once(server, "listening");

const profile = mkdtempSync(join(tmpdir(), "raw-input-"));
const chromium = spawn(process.env.CHROME_PATH ?? process.env.CHROME ?? "chromium", [
  "--headless", "--no-sandbox", "--remote-debugging-pipe", `--user-data-dir=${profile}`,
  "--no-first-run", "--disable-background-networking", "--disable-component-update",
  "--enable-unsafe-webgpu", "--enable-features=Vulkan", "--use-webgpu-adapter=swiftshader",
  "--use-vulkan=swiftshader", "--use-angle=swiftshader",
], { stdio: ["ignore", "ignore", "ignore", "pipe", "pipe"] });

// If the script ends early, Chromium ends too, since its pipe closes.
setTimeout(() => assert.fail("Chromium stopped answering"), 480_000).unref();

const replies = [];
let unread = "", sessionId;
chromium.stdio[4].setEncoding("utf8").on("data", chunk => {
  const messages = (unread + chunk).split("\0");
  unread = messages.pop();
  for (const message of messages.map(text => JSON.parse(text))) replies[message.id]?.(message);
});

function send(method, params = {}) {
  return new Promise((resolve, reject) => {
    replies.push(({ error, result }) => error ? reject(Error(error.message)) : resolve(result));
    chromium.stdio[3].write(JSON.stringify({ id: replies.length - 1, sessionId, method, params }) + "\0");
  });
}

export async function evaluate(expression) {
  const reply = await send("Runtime.evaluate", { expression, awaitPromise: true, returnByValue: true });
  assert.equal(reply.exceptionDetails, undefined);
  return reply.result.value;
}

// ## The page

export async function frames() {
  for (let k = 0; k < 4; k++) await evaluate("new Promise(requestAnimationFrame)");
}

// The software GPU is slow, so what's drawn never reaches it. Each run has the same burrows.
const fakes = `
  GPUQueue.prototype.submit = () => {};
  let seed = 1;
  crypto.getRandomValues = numbers => {
    numbers.forEach((_, k) => numbers[k] = seed = seed * 48271 % 2147483647);
    return numbers;
  };
`;

// Opens the first burrow, paused.
async function open() {
  sessionId = undefined;
  const { targetId } = await send("Target.createTarget", { url: "about:blank" });
  ({ sessionId } = await send("Target.attachToTarget", { targetId, flatten: true }));
  await send("Page.enable");
  await send("Emulation.setDeviceMetricsOverride", { width: 1280, height: 800, deviceScaleFactor: 1, mobile: false });
  await send("Emulation.setEmulatedMedia", { features: [{ name: "prefers-reduced-motion", value: "reduce" }] });
  await send("Page.addScriptToEvaluateOnNewDocument", { source: fakes });
  await send("Page.navigate", { url: `http://127.0.0.1:${server.address().port}/` });
  while (!await evaluate(`document.querySelector("canvas")?.width == 1280`)) await frames();
  await frames();
  return targetId;
}

// An event is stamped with the time at which it was made, however much later the page hears it.
export const now = () => Date.now() / 1000;
export const [left, right] = [1, 2];

export function mouse(type, [x, y], button, buttons, timestamp = now()) {
  return send("Input.dispatchMouseEvent", { type, x, y, button, buttons, clickCount: 1, timestamp });
}

export const press = (pixel, time) => mouse("mousePressed", pixel, "left", left, time);
export const release = (pixel, time) => mouse("mouseReleased", pixel, "left", 0, time);
export const click = (pixel, time) => Promise.all([press(pixel, time), release(pixel, time)]);

export async function slide(from, to, buttons = left) {
  const button = buttons & left ? "left" : buttons & right ? "right" : "none";
  for (let step = 1; step <= 6; step++) {
    await mouse("mouseMoved", from.map((start, k) => start + (to[k] - start) * step / 6), button, buttons);
  }
}

// A capital letter is pressed with Shift.
export function key(name, timestamp = now()) {
  const modifiers = /^[A-Z?]$/.test(name) ? 8 : 0;
  const more = { Escape: { windowsVirtualKeyCode: 27 }, Enter: { text: "\r" } }[name];
  return Promise.all(["keyDown", "keyUp"].map(type => {
    return send("Input.dispatchKeyEvent", { type, key: name, modifiers, timestamp, ...more });
  }));
}

export const canUndo = () => evaluate(`document.querySelector("[aria-label=Undo]").ariaDisabled != "true"`);

export async function expectPage(barrows, hasStroke) {
  await frames();
  assert.equal(await evaluate(`document.querySelector("#heap").textContent`), `Spoil heap: ${barrows} of 200`);
  assert.equal(await canUndo(), hasStroke);
}

export async function test(title, steps) {
  const targetId = await open();
  try {
    await steps();
    console.log(`ok: ${title}`);
  } catch (error) {
    console.log(`failed: ${title}\n${error.message}`);
    process.exitCode = 1;
  }

  await send("Target.closeTarget", { targetId });
}

export async function finish() {
  sessionId = undefined;
  send("Browser.close");
  await once(chromium, "exit");
  server.close();
  rmSync(profile, { recursive: true, force: true, maxRetries: 5 });
}
