#!/usr/bin/env node
// Once a drag is over, the rest of it neither digs, marks nor pans.
import assert from "node:assert/strict";
import {
  canUndo, click, evaluate, expectPage, finish, frames, key, left, mouse, press, right,
  slide, test,
} from "./helpers/page.mjs";

// Each interrupts a drag that's at this pixel, and gives the buttons that are held afterward.
const byKey = name => () => key(name).then(() => left);
const endings = {
  "the help": byKey("?"),
  "a question": byKey("n"),
  "Show all": byKey("0"),
  "changing to the right button": async pixel => {
    await mouse("mousePressed", pixel, "right", left | right);
    await mouse("mouseReleased", pixel, "left", right);
    return right;
  },
  "a lost release": async () => 0,
};

async function letGo(pixel, buttons) {
  if (buttons) await mouse("mouseReleased", pixel, buttons == left ? "left" : "right", 0);
  await key("Escape");
  await frames();
}

// These are over row 12 and row 14 of column 16, and 200 pixels to the right.
const [mouth, tip, aside] = [[226, 563], [226, 617], [426, 617]];

for (const [name, interrupt] of Object.entries(endings)) {
  await test(`a drag of two passages stays so after ${name}`, async () => {
    await press(mouth);
    await slide(mouth, [tip[0], tip[1] + 15]);
    await expectPage(2, true);
    const buttons = await interrupt(tip);
    await frames();
    await slide(tip, aside, buttons);
    await letGo(aside, buttons);
    await expectPage(2, true);
    await key("z");
    await expectPage(0, false);
  });
}

const earth = [400, 450];

const byButton = label => async () => {
  await evaluate(`[...document.querySelectorAll("button")]
    .find(button => (button.ariaLabel ?? button.textContent) == "${label}").focus()`);
  return byKey("Enter")();
};

const allEndings = {
  ...endings,
  "an arrow": byKey("ArrowDown"),
  "the + key": byKey("+"),
  "the F key": byKey("f"),
  "a ring that drags the view along": () => keys("k".repeat(20)).then(() => left),
  "Enter on Zoom in": byButton("Zoom in"),
  "Enter on Follow": byButton("Follow"),
};

const keys = names => Promise.all([...names].map(name => key(name)));
const textOf = selector => evaluate(`document.querySelector("${selector}").textContent`);
const work = async () => await textOf("#heap") + await textOf(".notices");

// Names the badger that's followed, or else the one in the middle of the view. Then it resets that.
async function takeBearings() {
  if (await textOf("aside button") == "Follow") await key("f");
  await frames();
  const name = await textOf("aside h2");
  await key("ArrowUp");
  await keys("0++");
  return name;
}

await test("whatever ends a drag of either tool, the rest of it does nothing", async () => {
  await click(earth);
  await key("z");
  await takeBearings();
  for (const [name, interrupt] of Object.entries(allEndings)) {
    await interrupt(earth);
    await key("Escape");
    await frames();
    const bearings = await takeBearings();

    for (const tool of "dt") {
      await key(tool);
      await press([800, 400]);
      await slide([800, 400], earth);
      const done = await work(), buttons = await interrupt(earth);
      await slide(earth, [900, 300], buttons);
      await letGo([900, 300], buttons);
      assert.equal(await work(), done, `it went on after ${name}`);
      assert.ok(await canUndo(), `its work was lost after ${name}`);
      assert.equal(await takeBearings(), bearings, `it panned after ${name}`);
      await key("z");
      await expectPage(0, false);
    }
  }
});

await test("a drag goes on after a key that moves nothing, or with both buttons held", async () => {
  await press(mouth);
  await keys(["ArrowUp", "k", "l", "h"]);
  await mouse("mousePressed", mouth, "right", left | right);
  await slide(mouth, [tip[0], tip[1] + 15], left | right);
  await expectPage(2, true);
});

await finish();
