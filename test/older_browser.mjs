#!/usr/bin/env node
// Plays the built page in Chromium as it is, and again with every style query turned into a
// condition that it doesn't know. After each move, every element has to be in the same place.
// site/src/layout.tests says where that is.
import assert from "node:assert/strict";
import { setTimeout as sleep } from "node:timers/promises";
import { serve, withTab } from "./support/chromium.mjs";

const touch = (width, height) => ({ width, height, hasTouch: true });
const mouse = (width, height) => ({ width, height, hasTouch: false });

const pipe = name => `[data-pipe='${name}'] .tag`;
const junction = name => `[data-junction='${name}']`;
const hydrant = name => `[data-hydrant='${name}']`;
const write = (name, amount) => [pipe(name), `#pad [aria-label='${amount}']`];

// `shows` is what the moves should have called up, so that one that misses doesn't go unnoticed.
const games = [
  {
    street: "ledger-square",
    windows: [
      touch(375, 667), touch(390, 844), touch(768, 1024), touch(360, 640),
      touch(640, 360), touch(844, 390), touch(800, 600), mouse(1280, 800),
    ],
    moves: [...write("A1–B1", "1 west"), ".ask"],
    shows: "#advice .correction",
  },
  {
    street: "tap-lane",
    windows: [touch(375, 667)],
    moves: [
      ...write("A1–B1", "8 east"), ...write("B1–C1", "1 east"), ...write("B1–B2", "6 south"),
      ...write("A2–B2", "1 west"), ...write("B2–C2", "1 east"), junction("B2"), hydrant("B2"),
    ],
    shows: "#report",
  },
  {
    street: "meter-row",
    windows: [touch(360, 640), touch(640, 360), touch(375, 667)],
    moves: [
      ...write("A1–B1", "7 east"), ...write("B1–C1", "5 east"), ...write("A1–A2", "5 south"),
      ...write("A2–B2", "2 east"), ...write("B2–C2", "1 east"), hydrant("C1"), junction("B2"),
    ],
    shows: "#report + #tally:not(.idle)",
  },
];

// The map comes first, since it says the most about what went wrong.
function boxes() {
  const others = document.querySelectorAll(".page, .page :not(svg *)");
  return [document.querySelector("#map"), ...others].map(element => {
    const { x, y, width, height } = element.getBoundingClientRect();
    const name = element.id || element.getAttribute("class") || element.localName;
    return `${name} is ${Math.round(width)} by ${Math.round(height)} at ${[x, y].map(Math.round)}`;
  });
}

// Yields the boxes before the first move, and after each.
async function* play(tab, site, { street, moves }, window) {
  await tab.open(`${site}/?street=${street}`, window);
  yield* await tab.run(boxes);

  // For half a second after a press, Stet drops one on a button that has taken the first's place.
  let padIsReady;
  for (const move of moves) {
    const isOnPad = move.startsWith("#pad");
    if (isOnPad) await padIsReady;
    await tab.pick(move);
    if (isOnPad) padIsReady = sleep(550);
    yield* await tab.run(boxes);
  }
}

const withoutStyleQueries = text =>
  text.replace(/@container[^{]*/g, query => query.replaceAll("style(", "unknown("));

const newer = await serve(process.env.SITE);
const older = await serve(process.env.SITE, withoutStyleQueries);
await withTab(async tab => {
  for (const game of games) {
    for (const window of game.windows) {
      const title = `${game.street} at ${window.width} by ${window.height}`;
      const expected = await Array.fromAsync(play(tab, newer, game, window));
      const isShown = await tab.run(selector => !!document.querySelector(selector), game.shows);
      assert(isShown, `${title} should end with ${game.shows}`);

      for await (const actual of play(tab, older, game, window)) {
        const box = expected.shift();
        if (actual === box) continue;
        console.error(`${title}: ${box}, but without style queries, ${actual}`);
        process.exitCode = 1;
        break;
      }
    }
  }
});
