#!/usr/bin/env node
// Checks that an excluded room keeps the colors of its discomfort. A page test can read only a
// canvas's colors, so this opens the built site in Chromium, and looks at the pixels there.
import assert from "node:assert/strict";
import { withPage } from "./support/chromium.mjs";

// Where each room's damper is stuck, how it then feels, and the hue that goes with that.
const rooms = [
  { name: "library", title: "Library", opening: 100, word: "Cold", hue: 230 },
  { name: "support", title: "Support", opening: 30, word: "Warm", hue: 40 },
  { name: "boardroom", title: "Boardroom", opening: 25, word: "Hot", hue: 0 },
];

const tile = (name) => `[data-room=${name}]`;
const distance = (a, b) => Math.hypot(...a.map((channel, i) => channel - b[i]));
const brightness = ([red, green, blue]) => red + green + blue;
const brightest = (pixels) => pixels.reduce((a, b) => (brightness(a) >= brightness(b) ? a : b));

function commonest(pixels) {
  const groups = [...Map.groupBy(pixels, String).values()];
  return groups.reduce((a, b) => (a.length >= b.length ? a : b))[0];
}

function assertHue([red, green, blue], hue, what) {
  const [x, y] = [red - (green + blue) / 2, ((green - blue) * Math.sqrt(3)) / 2];
  const gap = Math.abs((((Math.atan2(y, x) * 180) / Math.PI - hue + 900) % 360) - 180);
  assert(Math.hypot(x, y) > 20 && gap < 15, `${what} has the wrong hue: ${[red, green, blue]}`);
}

async function checkWord(page, element, room, what) {
  assert((await page.text(element)).endsWith(room.word), `${what} doesn't say ${room.word}`);
  const ink = brightest(await page.pixels(element));
  assert(Math.max(...ink) > 180, `${what} is too faint: ${ink}`);
  assertHue(ink, room.hue, what);
}

const fillOf = async (page, name) => commonest(await page.pixels(`${tile(name)} > rect`));

async function checkRoom(page, room, what) {
  const voting = await fillOf(page, room.name);
  assertHue(voting, room.hue, `${what}: its tile`);
  assert(distance(voting, await fillOf(page, "legal")) > 30, `${what}: its tile looks comfortable`);

  await page.click(tile(room.name));
  await page.click("[role=switch]");
  const cell = { css: ".feels", inside: { css: ".suspects tr", showing: room.title } };
  await checkWord(page, cell, room, `${what}: its row`);
  await checkWord(page, ".room-panel .comfort", room, `${what}: its panel`);

  // A style could depend on whether the room is the chosen one.
  for (const chosen of ["legal", room.name]) {
    await page.click(tile(chosen));
    assert.deepEqual(await fillOf(page, room.name), voting, `${what}: excluding it recolored it`);
    await checkWord(page, `${tile(room.name)}.excluded tspan`, room, `${what}: its tile's word`);
  }

  await page.click("[role=switch]");
}

await withPage(process.env.SITE, async (page) => {
  await page.click({ css: "button", showing: "Pause" });
  for (const room of rooms) {
    await page.click(tile(room.name));
    await page.click({ css: "button", showing: "Stick the damper" });
    await page.slide("[aria-label='Stuck opening']", room.opening);
  }

  await page.click({ css: "button", showing: "Skip an hour" });
  for (const width of [1280, 360]) {
    await page.resize(width);
    for (const room of rooms) await checkRoom(page, room, `${room.title}, at ${width} pixels`);
  }
});
