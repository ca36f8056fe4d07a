#!/usr/bin/env node
// How long a press holds back the next. A page test can't choose when a press is made, and this can.
import assert from "node:assert/strict";
import { test } from "node:test";
import { setTimeout as sleep } from "node:timers/promises";
import { middleOf, open } from "./chromium.mjs";

const morning = { port_number: 7, cargo: "shell", has_rival: false, moves: [] };

// Each press lasts 40 milliseconds, so one that begins 520 after it is within half a second of its
// end, and one that begins 560 after it isn't.
const [soon, later] = [520, 560];

test("after a double click, the bell takes a key at once, and a click soon after", async t => {
  const tab = await open(t, morning, 1280, 720, "mouse");
  const bell = middleOf(await tab.find("End the day")), start = Date.now();
  await tab.press([bell, bell], { start, apart: 100 });
  for (const text of ["Skip", "End the day", "Skip"]) await tab.choose(text);
  await tab.press([bell], { start: start + 100 + soon });
  assert.equal(await tab.daysEnded(), 2);

  await tab.press([bell], { start: start + 100 + soon + later });
  assert.equal(await tab.daysEnded(), 3);
});

test("a tab that slept docks at a second press on the same cargo, after a pause", async t => {
  const tab = await open(t, morning, 1280, 900, "mouse");
  await tab.choose("New game");
  await sleep(500);
  await tab.run(save => { localStorage.season = save }, JSON.stringify({ ...morning, port_number: 42 }));
  const cargo = middleOf(await tab.find("SporesA growth asset.")), start = Date.now();
  await tab.press([cargo, cargo], { start, apart: soon });
  assert.equal((await tab.save()).cargo, "shell");

  await tab.press([cargo], { start: start + soon + later });
  assert.equal((await tab.save()).cargo, "spore");
});

test("a deal isn't held back by a quick press that the browser counts as a single click", async t => {
  const tab = await open(t, { ...morning, port_number: 1 }, 1280, 720, "mouse");
  await tab.choose("Spend 37");
  const row = await tab.run(() => document.querySelector("button.deal").getBoundingClientRect().toJSON());

  // The first press is on the gap above the row.
  const { x } = middleOf(row);
  await tab.press([{ x, y: row.top - 2 }, { x, y: row.top + 12 }]);
  assert.equal((await tab.save()).moves.length, 1);
});

test("a press on a notice holds the bell back for half a second from its start", async t => {
  const tab = await open(t, morning, 390, 844);
  await tab.run(() => { Storage.prototype.setItem = () => { throw Error("storage is full") } });
  await tab.choose("Rent a locker");
  const [dismiss, bell] = [await tab.find("Dismiss"), await tab.find("End the day")];
  const spot = { x: middleOf(dismiss).x, y: bell.top + 8 };
  await tab.press([spot, spot], { apart: soon, late: 400 });
  assert(await tab.run(() => !!button("Skip")));
});
