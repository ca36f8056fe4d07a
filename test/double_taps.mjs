#!/usr/bin/env node
// Double taps on a page that's slow to answer them.
import assert from "node:assert/strict";
import { test } from "node:test";
import { setTimeout as sleep } from "node:timers/promises";
import { middleOf, open } from "./chromium.mjs";

const daysEnded = async tab => (await tab.save()).moves.filter(move => move === "end_day").length;

// Throttling shows a fault only on most tries, and a press that comes late shows it on all of them.
const slips = {
  "two taps, slowed six times": { taps: 2, rate: 6, apart: 200 },
  "two taps, of which the second comes late": { taps: 2, rate: 1, apart: 200, late: 800 },
  "three taps at full speed": { taps: 3, rate: 1, apart: 300 },
};

async function slipOn(tab, spot, slip) {
  await tab.slowDown(slip.rate);
  await tab.press(Array(slip.taps).fill(spot), slip);
  await tab.slowDown(1);
}

for (const [name, slip] of Object.entries(slips)) {
  test(`the day's last "Do it" only makes its deal: ${name}`, async t => {
    const tab = await open(t, { port_number: 42, cargo: "shell" }, 390, 844);
    for (let hint = 0; hint < 3; hint++) await tab.choose("Do it");
    assert.equal(await tab.text(".hint strong"), "Give Quill 1 shell for 2 spores");

    await slipOn(tab, middleOf(await tab.find("Do it")), slip);
    assert.equal(await daysEnded(tab), 0);
    assert.equal(await tab.text(".date"), "Day 1 of 200 deals left");
    assert.equal(await tab.text(".hint strong"), "Call it a day");
    assert.deepEqual(await tab.run(() => [button("Undo").disabled, !button("Do it")]), [false, true]);

    await tab.press([middleOf(await tab.find("End the day"))]);
    assert.equal(await daysEnded(tab), 1);
  });

  test(`"Keep my current game" only closes the dialog: ${name}`, async t => {
    const tab = await open(t, { port_number: 7, cargo: "shell", has_rival: true, moves: [] }, 360, 640);
    await tab.choose("Hush");
    await tab.choose("Ask your seventh arm");
    while (await daysEnded(tab) < 14) {
      const isDone = await tab.text(".hint strong") === "Call it a day";
      for (const text of isDone ? ["End the day", "Skip"] : ["Do it"]) await tab.choose(text);
    }

    const bell = await tab.find("End the day");
    await tab.choose("New game");
    await sleep(500);
    await tab.run(() => document.querySelector("dialog").scrollTo(0, 1000));
    const keep = await tab.find("Keep my current game");
    const corner = { x: keep.right - 20, y: keep.bottom - 5 };
    assert(corner.x > bell.left && corner.y > bell.top, "the corner is over the bell");

    await slipOn(tab, corner, slip);
    assert.equal(await daysEnded(tab), 14);
    assert.equal(await tab.text("dialog"), null);
    assert.equal(await tab.text(".date"), "Day 15 of 203 deals left");
  });
}

// The rest tries the whole kind: no run of presses that begins elsewhere does what can't be undone.
const morning = { port_number: 7, cargo: "shell", has_rival: false, moves: ["rent_locker"] };
const slowly = { apart: 450, late: 400 };

// Gives a spot on each button that can be scrolled over the bell, and one on the dialog's backdrop.
function spotsOverBell() {
  const dialog = document.querySelector("dialog"), spots = new Map();
  const bell = button("End the day").getBoundingClientRect();
  for (let scroll = 0; scroll <= dialog.scrollHeight - dialog.clientHeight; scroll += 8) {
    dialog.scrollTop = scroll;
    for (let x = bell.left + 12; x < Math.min(bell.right, innerWidth) - 4; x += 2) {
      const y = bell.top + 8, hit = document.elementFromPoint(x, y);
      const isBackdrop = x > dialog.getBoundingClientRect().right + 4;
      const name = isBackdrop ? "the backdrop" : hit.closest("button")?.textContent;
      if (name) spots.set(name, [...spots.get(name) ?? [], { name, scroll, x, y }]);
    }
  }

  return [...spots.values()].map(found => found[found.length >> 1]);
}

// A dialog reaches over the bell on each of these screens.
const dialogs = [
  ["New game", 320, 568, "finger"],
  ["New game", 700, 480, "mouse"],
  ["How to play", 320, 568, "finger"],
  ["How to play", 750, 480, "mouse"],
];

for (const [opener, width, height, pointer] of dialogs) {
  test(`no run of presses in "${opener}" ends the day, with a ${pointer}`, async t => {
    async function openDialog() {
      const tab = await open(t, morning, width, height, pointer);
      await tab.choose(opener);
      await sleep(500);
      return tab;
    }

    const spots = await (await openDialog()).run(spotsOverBell), harmful = [];
    assert(spots.length > 0);
    for (const { name, scroll, x, y } of spots) {
      const tab = await openDialog();
      await tab.run(top => { document.querySelector("dialog").scrollTop = top }, scroll);
      await tab.settle();

      // A finger never comes down on quite the same pixel.
      await tab.press([{ x, y }, { x: x - 6, y: y + 8 }, { x, y }], slowly);
      if (await daysEnded(tab) > 0) harmful.push(name);
    }

    assert.deepEqual(harmful, []);
  });
}

test("a double tap that begins while the market plays doesn't end the next day", async t => {
  const tab = await open(t, morning, 390, 844);
  await tab.choose("End the day");
  await tab.run(() => addEventListener("touchend", () => button("Skip")?.click()));
  const bell = middleOf(await tab.find("End the day"));
  await tab.press([bell, bell], slowly);
  assert.equal(await tab.text(".date strong"), "Day 2 of 20");
  assert.equal(await daysEnded(tab), 1);
});

test(`a double tap on "Play again" erases no game`, async t => {
  const tab = await open(t, { ...morning, moves: Array(20).fill("end_day") }, 390, 844);
  await tab.choose("Play again");
  await sleep(500);
  const cargo = middleOf(await tab.find("SporesA growth asset."));
  await tab.choose("Keep my current game");
  await tab.run(by => scrollBy(0, by), middleOf(await tab.find("Play again")).y - cargo.y);
  await tab.settle();

  await tab.press([cargo, cargo], slowly);
  assert.equal(await daysEnded(tab), 20);
  assert.notEqual(await tab.text("dialog"), null);
});

test("a press that's meant ends one day, however slow the page is", async t => {
  for (const pointer of ["finger", "mouse"]) {
    const tries = [
      [["End the day"], {}],
      [["End the day", "End the day"], { apart: 150 }],
      [["Undo", "End the day"], { apart: 200 }],
    ];

    for (const [texts, timing] of tries) {
      const tab = await open(t, morning, 390, 844, pointer), spots = [];
      for (const text of texts) spots.push(middleOf(await tab.find(text)));
      await tab.slowDown(6);
      await tab.press(spots, timing);
      assert.equal(await daysEnded(tab), 1, `${texts} by ${pointer}`);
    }
  }
});
