#!/usr/bin/env node
// On a slow phone, the results can take a second to draw. In a page test they take no time at all.
import assert from "node:assert/strict";
import { runTests } from "./chromium.mjs";

// Holds up the drawing as the verdict takes the focus, and clicks a note a moment after it.
function clickSlowResults() {
  window.clicked = new Promise((done) => {
    addEventListener("focusin", ({ target }) => {
      if (!target.matches(".results h1")) return;
      for (const end = performance.now() + 1100; performance.now() < end; );
      setTimeout(() => {
        const click = new PointerEvent("click", { bubbles: true, detail: 1 });
        done(document.querySelector("[aria-label='Note 2']").dispatchEvent(click));
      }, 100);
    });
  });
}

await runTests({
  async "the second in which the results ignore a press begins once they're drawn"(tab) {
    await tab.visit("/?deal=3&request=hare&rivals=novices");
    await tab.click("Begin the eclipse");
    await tab.ask(clickSlowResults);
    for (let round = 1; round <= 8; round++) await tab.pin((await tab.texts(".name"))[0], 12, 12);
    await tab.ask(() => window.clicked);
    await tab.settle();
    assert.deepEqual(await tab.texts("[aria-current=true]"), []);
    await tab.pause();
    await tab.click("Note 2");
    assert.deepEqual(await tab.texts("[aria-current=true]"), ["2"]);
  },
});
