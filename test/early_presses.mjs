#!/usr/bin/env node
// Nothing that's begun before a new burrow is drawn digs or marks it.
import assert from "node:assert/strict";
import {
  canUndo, click, evaluate, expectPage, finish, frames, key, now, press, release, slide, test,
} from "./helpers/page.mjs";

const [earth, further, sky] = [[400, 450], [490, 450], [640, 130]];

await test("a drag that begins while the page is busy digs nothing", async () => {
  await Promise.all([key("n"), press(earth)]);
  await frames();
  await slide(earth, further);
  await release(further);
  await expectPage(0, false);
});

await test("a click on the sky while the page is busy digs nothing", async () => {
  await Promise.all([key("n"), click(sky)]);
  await expectPage(0, false);
});

await test("the second click on Start over digs nothing", async () => {
  await click(earth);
  await key("n");
  await frames();
  const button = await evaluate(`[...document.querySelectorAll("dialog button")]
    .filter(button => button.textContent == "Start over")
    .map(button => button.getBoundingClientRect())
    .flatMap(box => [box.x + box.width / 2, box.y + box.height / 2])`);
  await Promise.all([click(button), click(button)]);
  await expectPage(0, false);
});

// Each of these begins at the given time, and has enough to it to come upon a tunnel.
const row = Array.from({ length: 20 }, (_, k) => [400 + 15 * k, 450]);
const strokes = {
  taps: time => Promise.all(row.map(pixel => click(pixel, time))),
  ring: time => Promise.all([..."kLLLLKKKKJJJJIIII"].map(letter => key(letter, time))),
  drag: async time => {
    await press(earth, time);
    await frames();
    await slide(earth, [1100, 500]);
    await release([1100, 500]);
  },
};

for (const [tool, shortcut] of [["spade", "d"], ["trowel", "t"]]) {
  for (const [name, stroke] of Object.entries(strokes)) {
    await test(`the ${tool}'s ${name} can only begin once the burrow is drawn`, async () => {
      await key(shortcut);
      for (const isHeardLate of [false, true]) {
        const time = now(), laidOut = key("n", time);
        if (isHeardLate) await laidOut.then(frames);
        await stroke(time);
        await expectPage(0, false);
      }

      await stroke(now());
      await frames();
      assert.ok(await canUndo(), "it did nothing once the burrow was drawn");
    });
  }
}

await finish();
