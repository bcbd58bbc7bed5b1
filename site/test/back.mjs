#!/usr/bin/env node
// The browser's Back and Forward, where they bring back a page that was kept.
import assert from "node:assert/strict";
import { NotKept, runTests } from "./chromium.mjs";

const teapotLink = "/?deal=999999&request=teapot&rivals=masters";

const harePins = [
  ["Wedge", 9, 5], ["Fish", 14, 15], ["Boot", 9, 19], ["Bowl", 16, 11], ["Ribbon", 10, 16],
  ["Comb", 3, 17], ["Crescent", 16, 18], ["Key", 21, 15],
];

const teapotPins = [
  ["Fan", 15, 10], ["Cloud", 9, 10], ["Bowl", 5, 13], ["Leaf", 21, 11], ["Comb", 0, 9],
];

async function playHare(tab, rounds) {
  await tab.visit("/?deal=3&request=hare&rivals=novices");
  await tab.click("Begin the eclipse");
  for (const pin of harePins.slice(0, rounds)) await tab.pin(...pin);
  await tab.reload();
}

async function goToKeptPage(tab, distance) {
  if (!(await tab.go(distance))) throw new NotKept();
}

// This runs in the page, and the storage is full for that page alone.
function fillStorage() {
  const { setItem } = Storage.prototype;
  window.freeStorage = () => void (Storage.prototype.setItem = setItem);
  Storage.prototype.setItem = () => {
    throw new DOMException("", "QuotaExceededError");
  };
}

const tests = {
  async "Back shows the newer game, and leaving it asks first"(tab) {
    await playHare(tab, 8);
    await tab.visit(teapotLink);
    await tab.click("Begin the eclipse");
    for (const pin of teapotPins) await tab.pin(...pin);
    await goToKeptPage(tab, -1);
    assert.equal(await tab.standing(), "Round 6 of 8: 80, 89, 96");
    await tab.click("Leave the game");
    await tab.click("Stay");
    await tab.pin("Egg", 24, 13);
    assert.equal(await tab.standing(), "Round 7 of 8: 83, 95, 102");
    await tab.go(1);
    assert.equal(await tab.standing(), "Round 7 of 8: 83, 95, 102");
    await tab.reload();
    assert.equal(await tab.standing(), "Round 7 of 8: 83, 95, 102");
  },

  async "Back doesn't take back the last pin"(tab) {
    await playHare(tab, 7);
    await tab.visit(teapotLink);
    await tab.click("Begin the eclipse");
    await tab.click("Stay");
    await tab.pin("Key", 21, 15);
    await goToKeptPage(tab, -1);
    assert.equal(await tab.standing(), "Vesper cast the finest hare.: 94, 103, 101");
    assert.deepEqual(await tab.texts(".name"), []);
    await tab.visit(teapotLink);
    assert.deepEqual(await tab.texts(".stars"), ["☆☆☆", "☆☆☆", "☆☆☆"]);
  },

  async "Back doesn't bring back a game that was left"(tab) {
    await playHare(tab, 3);
    await tab.visit(teapotLink);
    await tab.click("Begin the eclipse");
    await tab.click("Leave");
    await tab.pin("Fan", 15, 10);
    await goToKeptPage(tab, -1);
    assert.equal(await tab.standing(), "Round 2 of 8: 30, 27, 27");
  },

  async "a question that was left open is gone after Back, and wasn't answered"(tab) {
    await playHare(tab, 8);
    await tab.click("Note 8");
    await tab.click("Practice from here");
    const practice = await tab.standing();
    for (const button of ["Leave the game", "Back to my game"]) {
      await tab.click(button);
      await tab.visit(teapotLink);
      await tab.click("Begin the eclipse");
      await goToKeptPage(tab, -1);
      assert.deepEqual([await tab.standing(), await tab.texts("dialog")], [practice, []]);
    }

    await goToKeptPage(tab, 1);
    assert.deepEqual(await tab.texts("dialog"), []);
    await tab.click("Begin the eclipse");
    await tab.click("Stay");
    assert.equal(await tab.standing(), practice);
  },

  async "Back shows a star that a later page earned, and that it muted the sound"(tab) {
    await playHare(tab, 7);
    await tab.visit(teapotLink);
    await tab.click("Mute");
    await tab.click("Begin the eclipse");
    await tab.click("Stay");
    await tab.pin("Key", 8, 18);
    await tab.pause();
    await tab.click("Play again");
    await goToKeptPage(tab, -1);
    assert.deepEqual(await tab.texts(".stars"), ["★☆☆", "☆☆☆", "☆☆☆"]);
    await tab.click("Unmute");
  },

  async "Back keeps a pin that storage refused, until a later page saves a game"(tab) {
    await playHare(tab, 3);
    await tab.ask(fillStorage);
    await tab.pin(...harePins[3]);
    const unsaved = await tab.standing();
    assert.match(unsaved, /^Round 5/);
    await tab.visit(teapotLink);
    await goToKeptPage(tab, -1);
    assert.equal(await tab.standing(), unsaved);

    await tab.go(1);
    await tab.click("Begin the eclipse");
    await tab.click("Leave");
    await tab.pin("Fan", 15, 10);
    await goToKeptPage(tab, -1);
    assert.equal(await tab.standing(), "Round 2 of 8: 30, 27, 27");
  },

  async "a win that storage refused is saved as Back takes in a later page's game"(tab) {
    const savedWins = () => tab.ask(() => localStorage.getItem("record"));
    await playHare(tab, 7);
    await tab.ask(fillStorage);
    await tab.pin("Key", 8, 18);
    await tab.ask(() => window.freeStorage());
    await tab.visit(teapotLink);
    await goToKeptPage(tab, -1);
    assert.equal(await savedWins(), null);

    await tab.go(1);
    await tab.click("Begin the eclipse");
    await tab.click("Leave");
    await goToKeptPage(tab, -1);
    assert.equal(await savedWins(), '{"wins":[{"request":"hare","skill":"novices"}]}');
  },
};

await runTests(tests);
