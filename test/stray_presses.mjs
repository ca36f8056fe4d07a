#!/usr/bin/env node
// However slow the page is, no press that repeats another does what can't be undone.
import assert from "node:assert/strict";
import { test } from "node:test";
import { setTimeout as sleep } from "node:timers/promises";
import { middleOf, open } from "./chromium.mjs";

const morning = { port_number: 7, cargo: "shell", has_rival: false, moves: ["rent_locker"] };
const slowly = { apart: 450, late: 400 };

// Gives a spot on each button that can be scrolled over the bell, and one on the dialog's backdrop.
function spotsOverBell() {
  const dialog = document.querySelector("dialog"), spots = new Map();
  const bell = button("End the day").getBoundingClientRect(), edge = dialog.getBoundingClientRect();
  for (let scroll = 0; scroll <= dialog.scrollHeight - dialog.clientHeight; scroll += 8) {
    dialog.scrollTop = scroll;
    for (let x = bell.left + 12; x < Math.min(bell.right, innerWidth) - 4; x += 2) {
      for (const [y, inward] of [[bell.top + 8, 8], [bell.bottom - 3, -8]]) {
        const hit = document.elementFromPoint(x, y).closest("button");
        const name = x > edge.right + 4 || y > edge.bottom + 4 ? "the backdrop" : hit?.textContent;
        if (name) spots.set(name, [...spots.get(name) ?? [], { name, scroll, x, y, inward }]);
      }
    }
  }

  return [...spots.values()].map(found => found[found.length >> 1]);
}

// A dialog reaches over the bell on each of these screens.
const dialogs = [
  ["New game", 320, 568, "finger"],
  ["New game", 700, 480, "mouse"],
  ["How to play", 320, 568, "finger"],
  ["How to play", 750, 480, "mouse"],
];

for (const [opener, width, height, pointer] of dialogs) {
  test(`no run of presses in "${opener}" ends the day, with a ${pointer}`, async t => {
    async function openDialog() {
      const tab = await open(t, morning, width, height, pointer);
      await tab.choose(opener);
      await sleep(500);
      return tab;
    }

    const spots = await (await openDialog()).run(spotsOverBell), harmful = [];
    assert(spots.length > 0);
    for (const { name, scroll, x, y, inward } of spots) {
      const tab = await openDialog();
      await tab.run(top => { document.querySelector("dialog").scrollTop = top }, scroll);
      await tab.settle();

      // A finger never comes down on quite the same pixel.
      await tab.press([{ x, y }, { x: x - 6, y: y + inward }, { x, y }], slowly);
      if (await tab.daysEnded() > 0) harmful.push(name);
    }

    assert.deepEqual(harmful, []);
  });
}

test("a double tap that begins while the market plays doesn't end the next day", async t => {
  const tab = await open(t, morning, 390, 844);
  await tab.choose("End the day");

  // The market closes just as the second tap comes.
  await tab.run(() => {
    let taps = 0;
    addEventListener("touchstart", () => ++taps === 2 && button("Skip").click());
  });

  const bell = middleOf(await tab.find("End the day"));
  await tab.press([bell, bell], slowly);
  assert.equal(await tab.text(".date strong"), "Day 2 of 20");
  assert.equal(await tab.daysEnded(), 1);
});

test("a double tap that dismisses a notice doesn't end the day", async t => {
  const tab = await open(t, morning, 390, 844);
  await tab.run(() => { Storage.prototype.setItem = () => { throw Error("storage is full") } });
  await tab.choose("Rent a locker");
  const [dismiss, bell] = [await tab.find("Dismiss"), await tab.find("End the day")];
  const spot = { x: middleOf(dismiss).x, y: bell.top + 8 };
  assert(spot.x > bell.left && spot.y < dismiss.bottom, "the notice is over the bell");

  await tab.press([spot, spot], slowly);
  assert.deepEqual(await tab.run(() => [!button("Dismiss"), !button("Skip")]), [true, true]);
});

// The browser draws the list, so the page gets only the choice, and then the second tap.
test("a double tap on a choice in a list doesn't end the day", async t => {
  const tab = await open(t, morning, 390, 844);
  const bell = middleOf(await tab.find("End the day"));
  const list = await tab.run(() => {
    const select = document.querySelector("select");
    select.addEventListener("mousedown", event => event.preventDefault());
    select.scrollIntoView({ block: "center" });
    return select.getBoundingClientRect().toJSON();
  });

  await tab.settle();
  await tab.press([middleOf(list)]);
  await sleep(600);
  const chosenAt = await tab.run(() => {
    const now = Date.now(), select = document.querySelector("select");
    select.value = "bone";
    select.dispatchEvent(new Event("change", { bubbles: true }));
    return now;
  });

  await tab.press([bell], { start: chosenAt + 200 });
  assert.deepEqual((await tab.save()).moves, [...morning.moves, { back: "bone" }]);
});

test(`a double tap on "Play again" erases no game`, async t => {
  const tab = await open(t, { ...morning, moves: Array(20).fill("end_day") }, 390, 844);
  await tab.choose("Play again");
  await sleep(500);
  const cargo = middleOf(await tab.find("SporesA growth asset."));
  await tab.choose("Keep my current game");
  await tab.run(by => scrollBy(0, by), middleOf(await tab.find("Play again")).y - cargo.y);
  await tab.settle();

  await tab.press([cargo, cargo], slowly);
  assert.equal(await tab.daysEnded(), 20);
  assert.notEqual(await tab.text("dialog"), null);
});

test("a press that's meant ends one day, however slow the page is", async t => {
  for (const pointer of ["finger", "mouse"]) {
    const tries = [
      [["End the day"], {}],
      [["End the day", "End the day"], { apart: 150 }],
      [["Undo", "End the day"], { apart: 200 }],
    ];

    for (const [texts, timing] of tries) {
      const tab = await open(t, morning, 390, 844, pointer), spots = [];
      for (const text of texts) spots.push(middleOf(await tab.find(text)));
      await tab.slowDown(6);
      await tab.press(spots, timing);
      await tab.slowDown(1);
      assert.equal(await tab.daysEnded(), 1, `${texts} by ${pointer}`);
    }
  }
});
