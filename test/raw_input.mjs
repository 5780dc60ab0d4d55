#!/usr/bin/env node
// Drives the built page in Chromium by raw mouse and key events. A page test can't send these,
// since it waits for a frame after each step, and its mouse has one button that's never lost.
import assert from "node:assert/strict";
import { spawn } from "node:child_process";
import { once } from "node:events";
import { mkdtempSync, readFileSync, rmSync } from "node:fs";
import { createServer } from "node:http";
import { tmpdir } from "node:os";
import { join } from "node:path";

// ## The browser

const server = createServer((request, response) => {
  if (request.url.endsWith(".js")) {
    response.setHeader("content-type", "text/javascript");
    response.end(readFileSync(join(process.env.SITE, request.url)));
  } else {
    response.setHeader("content-type", "text/html");
    response.end(readFileSync(join(process.env.SITE, "index.html")));
  }
}).listen(0, "127.0.0.1");
await once(server, "listening");

const profile = mkdtempSync(join(tmpdir(), "raw-input-"));
const chromium = spawn(process.env.CHROME_PATH ?? process.env.CHROME ?? "chromium", [
  "--headless", "--no-sandbox", "--remote-debugging-pipe", `--user-data-dir=${profile}`,
  "--no-first-run", "--disable-background-networking", "--disable-component-update",
  "--enable-unsafe-webgpu", "--enable-features=Vulkan", "--use-webgpu-adapter=swiftshader",
  "--use-vulkan=swiftshader", "--use-angle=swiftshader",
], { stdio: ["ignore", "ignore", "ignore", "pipe", "pipe"] });

// Chromium ends when its pipe closes.
setTimeout(() => assert.fail("Chromium stopped answering"), 480_000).unref();

const replies = [];
let unread = "", sessionId;
chromium.stdio[4].setEncoding("utf8").on("data", chunk => {
  const messages = (unread + chunk).split("\0");
  unread = messages.pop();
  for (const message of messages.map(text => JSON.parse(text))) replies[message.id]?.(message);
});

function send(method, params = {}) {
  return new Promise((resolve, reject) => {
    replies.push(({ error, result }) => error ? reject(Error(error.message)) : resolve(result));
    chromium.stdio[3].write(JSON.stringify({ id: replies.length - 1, sessionId, method, params }) + "\0");
  });
}

async function evaluate(expression) {
  const reply = await send("Runtime.evaluate", { expression, awaitPromise: true, returnByValue: true });
  assert.equal(reply.exceptionDetails, undefined);
  return reply.result.value;
}

// ## The page

async function frames() {
  for (let k = 0; k < 4; k++) await evaluate("new Promise(requestAnimationFrame)");
}

// The software GPU is slow, so what's drawn never reaches it. Each run has the same burrows.
const fakes = `
  GPUQueue.prototype.submit = () => {};
  let seed = 1;
  crypto.getRandomValues = numbers => {
    numbers.forEach((_, k) => numbers[k] = seed = seed * 48271 % 2147483647);
    return numbers;
  };
`;

// Opens the first burrow, paused.
async function open() {
  sessionId = undefined;
  const { targetId } = await send("Target.createTarget", { url: "about:blank" });
  ({ sessionId } = await send("Target.attachToTarget", { targetId, flatten: true }));
  await send("Page.enable");
  await send("Emulation.setDeviceMetricsOverride", { width: 1280, height: 800, deviceScaleFactor: 1, mobile: false });
  await send("Emulation.setEmulatedMedia", { features: [{ name: "prefers-reduced-motion", value: "reduce" }] });
  await send("Page.addScriptToEvaluateOnNewDocument", { source: fakes });
  await send("Page.navigate", { url: `http://127.0.0.1:${server.address().port}/` });
  while (!await evaluate(`document.querySelector("canvas")?.width == 1280`)) await frames();
  await frames();
  return targetId;
}

// An event is stamped with the time at which it was made, however much later the page hears it.
const now = () => Date.now() / 1000;
const [left, right] = [1, 2];

function mouse(type, [x, y], button, buttons, timestamp = now()) {
  return send("Input.dispatchMouseEvent", { type, x, y, button, buttons, clickCount: 1, timestamp });
}

const press = (pixel, time) => mouse("mousePressed", pixel, "left", left, time);
const release = (pixel, time) => mouse("mouseReleased", pixel, "left", 0, time);
const click = (pixel, time) => Promise.all([press(pixel, time), release(pixel, time)]);

async function slide(from, to, buttons = left) {
  const button = buttons & left ? "left" : buttons & right ? "right" : "none";
  for (let step = 1; step <= 6; step++) {
    await mouse("mouseMoved", from.map((start, k) => start + (to[k] - start) * step / 6), button, buttons);
  }
}

// A capital letter is pressed with Shift.
function key(name, timestamp = now()) {
  const modifiers = /^[A-Z?]$/.test(name) ? 8 : 0;
  const more = { Escape: { windowsVirtualKeyCode: 27 }, Enter: { text: "\r" } }[name];
  return Promise.all(["keyDown", "keyUp"].map(type => {
    return send("Input.dispatchKeyEvent", { type, key: name, modifiers, timestamp, ...more });
  }));
}

const canUndo = () => evaluate(`document.querySelector("[aria-label=Undo]").ariaDisabled != "true"`);

async function expectPage(barrows, hasStroke) {
  await frames();
  assert.equal(await evaluate(`document.querySelector("#heap").textContent`), `Spoil heap: ${barrows} of 200`);
  assert.equal(await canUndo(), hasStroke);
}

async function test(title, steps) {
  const targetId = await open();
  try {
    await steps();
    console.log(`ok: ${title}`);
  } catch (error) {
    console.log(`failed: ${title}\n${error.message}`);
    process.exitCode = 1;
  }

  await send("Target.closeTarget", { targetId });
}

// ## Before a new burrow is drawn

const [earth, further, sky] = [[400, 450], [490, 450], [640, 130]];

await test("a drag that begins while the page is busy digs nothing", async () => {
  await Promise.all([key("n"), press(earth)]);
  await frames();
  await slide(earth, further);
  await release(further);
  await expectPage(0, false);
});

await test("nor does a click on the sky", async () => {
  await Promise.all([key("n"), click(sky)]);
  await expectPage(0, false);
});

await test("nor does the second click on Start over", async () => {
  await click(earth);
  await key("n");
  await frames();
  const button = await evaluate(`[...document.querySelectorAll("dialog button")]
    .filter(button => button.textContent == "Start over")
    .map(button => button.getBoundingClientRect())
    .flatMap(box => [box.x + box.width / 2, box.y + box.height / 2])`);
  await Promise.all([click(button), click(button)]);
  await expectPage(0, false);
});

// Each of these begins at the given time, and has enough to it to come upon a tunnel.
const row = Array.from({ length: 20 }, (_, k) => [400 + 15 * k, 450]);
const strokes = {
  taps: time => Promise.all(row.map(pixel => click(pixel, time))),
  ring: time => Promise.all([..."kLLLLKKKKJJJJIIII"].map(letter => key(letter, time))),
  drag: async time => {
    await press(earth, time);
    await frames();
    await slide(earth, [1100, 500]);
    await release([1100, 500]);
  },
};

for (const [tool, shortcut] of [["spade", "d"], ["trowel", "t"]]) {
  for (const [name, stroke] of Object.entries(strokes)) {
    await test(`the ${tool}'s ${name} can only begin once the burrow is drawn`, async () => {
      await key(shortcut);
      for (const isHeardLate of [false, true]) {
        const time = now(), laidOut = key("n", time);
        if (isHeardLate) await laidOut.then(frames);
        await stroke(time);
        await expectPage(0, false);
      }

      await stroke(now());
      await frames();
      assert.ok(await canUndo(), "it did nothing once the burrow was drawn");
    });
  }
}

// ## What ends a drag

// Each interrupts a drag that's at this pixel, and gives the buttons that are held afterward.
const byKey = name => () => key(name).then(() => left);
const endings = {
  "the help": byKey("?"),
  "a question": byKey("n"),
  "Show all": byKey("0"),
  "changing to the right button": async pixel => {
    await mouse("mousePressed", pixel, "right", left | right);
    await mouse("mouseReleased", pixel, "left", right);
    return right;
  },
  "a lost release": async () => 0,
};

async function letGo(pixel, buttons) {
  if (buttons) await mouse("mouseReleased", pixel, buttons == left ? "left" : "right", 0);
  await key("Escape");
  await frames();
}

// These are over row 12 and row 14 of column 16, and 200 pixels to the right.
const [mouth, tip, aside] = [[226, 563], [226, 617], [426, 617]];

for (const [name, interrupt] of Object.entries(endings)) {
  await test(`a drag of two passages stays so after ${name}`, async () => {
    await press(mouth);
    await slide(mouth, [tip[0], tip[1] + 15]);
    await expectPage(2, true);
    const buttons = await interrupt(tip);
    await frames();
    await slide(tip, aside, buttons);
    await letGo(aside, buttons);
    await expectPage(2, true);
    await key("z");
    await expectPage(0, false);
  });
}

const byButton = label => async () => {
  await evaluate(`[...document.querySelectorAll("button")]
    .find(button => (button.ariaLabel ?? button.textContent) == "${label}").focus()`);
  return byKey("Enter")();
};

const allEndings = {
  ...endings,
  "an arrow": byKey("ArrowDown"),
  "the + key": byKey("+"),
  "the F key": byKey("f"),
  "a ring that drags the view along": () => keys("k".repeat(20)).then(() => left),
  "Enter on Zoom in": byButton("Zoom in"),
  "Enter on Follow": byButton("Follow"),
};

const keys = names => Promise.all([...names].map(name => key(name)));
const textOf = selector => evaluate(`document.querySelector("${selector}").textContent`);
const work = async () => await textOf("#heap") + await textOf(".notices");

// Names the badger that's followed, or else the one in the middle of the view. Then it resets that.
async function takeBearings() {
  if (await textOf("aside button") == "Follow") await key("f");
  await frames();
  const name = await textOf("aside h2");
  await key("ArrowUp");
  await keys("0++");
  return name;
}

await test("whatever ends a drag of either tool, the rest of it does nothing", async () => {
  await click(earth);
  await key("z");
  await takeBearings();
  for (const [name, interrupt] of Object.entries(allEndings)) {
    await interrupt(earth);
    await key("Escape");
    await frames();
    const bearings = await takeBearings();

    for (const tool of "dt") {
      await key(tool);
      await press([800, 400]);
      await slide([800, 400], earth);
      const done = await work(), buttons = await interrupt(earth);
      await slide(earth, [900, 300], buttons);
      await letGo([900, 300], buttons);
      assert.equal(await work(), done, `it went on after ${name}`);
      assert.ok(await canUndo(), `its work was lost after ${name}`);
      assert.equal(await takeBearings(), bearings, `it panned after ${name}`);
      await key("z");
      await expectPage(0, false);
    }
  }
});

await test("a drag goes on after a key that moves nothing, or with both buttons held", async () => {
  await press(mouth);
  await keys(["ArrowUp", "k", "l", "h"]);
  await mouse("mousePressed", mouth, "right", left | right);
  await slide(mouth, [tip[0], tip[1] + 15], left | right);
  await expectPage(2, true);
});

// ## The end

sessionId = undefined;
send("Browser.close");
await once(chromium, "exit");
server.close();
rmSync(profile, { recursive: true, force: true, maxRetries: 5 });
