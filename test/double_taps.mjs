#!/usr/bin/env node
// Double taps on a page that's slow to answer them.
import assert from "node:assert/strict";
import { test } from "node:test";
import { setTimeout as sleep } from "node:timers/promises";
import { middleOf, open } from "./chromium.mjs";

// Throttling shows a fault only on most tries, and a press that comes late shows it on all of them.
const slips = {
  "two taps, slowed six times": { taps: 2, rate: 6, apart: 200 },
  "two taps, of which the second comes late": { taps: 2, rate: 1, apart: 200, late: 800 },
  "three taps at full speed": { taps: 3, rate: 1, apart: 300 },
};

async function slipOn(tab, spot, slip) {
  await tab.slowDown(slip.rate);
  await tab.press(Array(slip.taps).fill(spot), slip);
  await tab.slowDown(1);
}

for (const [name, slip] of Object.entries(slips)) {
  test(`the day's last "Do it" only makes its deal: ${name}`, async t => {
    const tab = await open(t, { port_number: 42, cargo: "shell" }, 390, 844);
    for (let hint = 0; hint < 3; hint++) await tab.choose("Do it");
    assert.equal(await tab.text(".hint strong"), "Give Quill 1 shell for 2 spores");

    await slipOn(tab, middleOf(await tab.find("Do it")), slip);
    assert.equal(await tab.daysEnded(), 0);
    assert.equal(await tab.text(".date"), "Day 1 of 200 deals left");
    assert.equal(await tab.text(".hint strong"), "Call it a day");
    assert.deepEqual(await tab.run(() => [button("Undo").disabled, !button("Do it")]), [false, true]);

    await tab.press([middleOf(await tab.find("End the day"))]);
    assert.equal(await tab.daysEnded(), 1);
  });

  test(`"Keep my current game" only closes the dialog: ${name}`, async t => {
    const tab = await open(t, { port_number: 7, cargo: "shell", has_rival: true, moves: [] }, 360, 640);
    await tab.choose("Hush");
    await tab.choose("Ask your seventh arm");
    while (await tab.daysEnded() < 14) {
      const isDone = await tab.text(".hint strong") === "Call it a day";
      for (const text of isDone ? ["End the day", "Skip"] : ["Do it"]) await tab.choose(text);
    }

    const bell = await tab.find("End the day");
    await tab.choose("New game");
    await sleep(500);
    await tab.run(() => document.querySelector("dialog").scrollTo(0, 1000));
    const keep = await tab.find("Keep my current game");
    const corner = { x: keep.right - 20, y: keep.bottom - 5 };
    assert(corner.x > bell.left && corner.y > bell.top, "the corner is over the bell");

    await slipOn(tab, corner, slip);
    assert.equal(await tab.daysEnded(), 14);
    assert.equal(await tab.text("dialog"), null);
    assert.equal(await tab.text(".date"), "Day 15 of 203 deals left");
  });
}
