#!/usr/bin/env node
// Any mix of play, links, reloads, Back and Forward, against a plain model: a tab has one game,
// which only a pin moves on, and which ends unfinished only if you agree to leave it.
import assert from "node:assert/strict";
import { NotKept, runTests } from "./chromium.mjs";

const walks = Number(process.env.WALKS ?? 4);
const stepsPerWalk = 40;

function dice(seed) {
  let state = seed * 7919;
  return (choices) => {
    state = (state * 48271) % 2147483647;
    return choices[state % choices.length];
  };
}

const isUnfinished = (game) => game?.startsWith("Round") ?? false;

// The game or practice that's showing, or null on the menu.
async function shownGame(tab) {
  if ((await tab.texts(".menu")).length > 0) return null;
  return `${await tab.standing()} ${await tab.texts(".name")} ${await tab.texts(".practice strong")}`;
}

async function wander(tab, seed, taken) {
  const anyOf = dice(seed);
  let game = null;
  let keptPages = 0;

  // However you came to a page, it's as a reload leaves it.
  async function arrive(moving) {
    if (await moving) keptPages++;
    const isLink = await tab.ask(() => location.search !== "");
    assert.equal(await shownGame(tab), isLink ? null : game);
    assert.deepEqual(await tab.texts("[aria-pressed=true] .name, [aria-current=true]"), []);
    assert.equal((await tab.texts("dialog")).length, 0);
    if (isLink) assert.deepEqual(await tab.texts(".menu [aria-pressed=true]"), ["Ship", "Novices"]);
  }

  async function replaceGame(button) {
    await tab.click(button);
    assert.equal((await tab.texts("dialog")).length, isUnfinished(game) ? 1 : 0);
    const answer = isUnfinished(game) ? anyOf(["Stay", "Stay", "Leave"]) : null;
    if (answer) await tab.click(answer);
    if (answer === "Stay") assert.equal(await shownGame(tab), game);
    game = await shownGame(tab);
  }

  async function play() {
    if ((await shownGame(tab)) === null) return replaceGame("Begin the eclipse");
    if (isUnfinished(game)) {
      for (let pins = anyOf([1, 4]); pins > 0 && isUnfinished(await shownGame(tab)); pins--) {
        await tab.pin((await tab.texts(".name"))[0], 12, anyOf([8, 16]));
      }
    } else {
      await tab.pause();
      if (anyOf([true, false])) return replaceGame("Play again");
      await tab.click("Note 7");
      await tab.click("Practice from here");
    }

    game = await shownGame(tab);
  }

  // Begins something that a reload would drop, or a question that mustn't be answered later.
  async function fidget() {
    const [card] = await tab.texts(".name");
    const buttons =
      (await shownGame(tab)) === null
        ? ["Masters", ...(isUnfinished(game) ? ["Begin the eclipse"] : [])]
        : card ? [card, "Leave the game"] : ["Note 2"];
    if (card && game.endsWith("Practice")) buttons.push("Back to my game");
    await tab.click(anyOf([...buttons, "How to play"]));
  }

  async function go(distance) {
    if (!(await tab.entry(distance))) return;
    await fidget();
    await arrive(tab.go(distance));
  }

  const steps = {
    play,
    back: () => go(-1),
    forward: () => go(1),
    reload: () => arrive(tab.reload()),
    link: () => arrive(tab.visit(`/?deal=${taken.length}&request=ship&rivals=novices`)),
    async fragment() {
      await tab.visit(`${await tab.ask(() => "/" + location.search)}#${taken.length}`);
    },
  };

  await arrive(tab.visit("/"));
  while (taken.length < stepsPerWalk) {
    const name = anyOf("play play play back back forward reload link link fragment".split(" "));
    taken.push(name);
    await steps[name]();
  }

  if (keptPages === 0) throw new NotKept();
}

const tests = {};
for (let seed = 1; seed <= walks; seed++) {
  tests[`walk ${seed}`] = async (tab) => {
    const taken = [];
    await wander(tab, seed, taken).catch((error) => {
      error.message = `after ${taken.join(", ")}\n${error.message}`;
      throw error;
    });
  };
}

await runTests(tests);
