#!/usr/bin/env node
// Checks that whatever is earned, met or picked shows by more than its color. With forced colors
// on, it pictures each such thing with and without that state, and compares how much ink there is.
import { evaluate, finish, send } from "./support/chromium.mjs";

// This runs in the page. A pixel is ink if it's nearer to black than to white.
async function inkIn(png) {
  const picture = await createImageBitmap(new Blob([Uint8Array.from(atob(png), c => c.charCodeAt(0))]));
  const pen = new OffscreenCanvas(picture.width, picture.height).getContext("2d");
  pen.drawImage(picture, 0, 0);
  const { data } = pen.getImageData(0, 0, picture.width, picture.height);
  return data.filter((_, at) => at % 4 == 0 && data[at] + data[at + 1] + data[at + 2] < 384).length;
}

const find = selector => `document.querySelector(${JSON.stringify(selector)})`;
const pause = () => new Promise(resolve => setTimeout(resolve, 500));

async function boxOf(selector) {
  while (!(await evaluate(`${find(selector)} != null`))) await pause();
  return evaluate(`${find(selector)}.getBoundingClientRect().toJSON()`);
}

async function inkOf(selector) {
  const { x, y, width, height } = await boxOf(selector);
  const { data } = await send("Page.captureScreenshot", { clip: { x, y, width, height, scale: 3 } });
  return evaluate(`(${inkIn})("${data}")`);
}

async function click(selector) {
  const { x, y, width, height } = await boxOf(selector);
  for (const type of ["mousePressed", "mouseReleased"]) {
    await send("Input.dispatchMouseEvent", { type, x: x + width / 2, y: y + height / 2, button: "left", clickCount: 1 });
  }
  await pause();
}

let failures = 0;

function expectUnlike(name, on, off) {
  if (Math.abs(on - off) > 0.1 * Math.max(on, off)) return;
  console.log(`${name} looks the same either way: it has ${on} and ${off} pixels of ink.`);
  failures++;
}

async function pick(name, selector) {
  const before = await inkOf(selector);
  await click(selector);
  expectUnlike(name, await inkOf(selector), before);
}

async function compareStars(name, within) {
  const star = nth => inkOf(`${within} .stars > :nth-child(${nth})`);
  for (const earned of [1, 2]) expectUnlike(name, await star(earned), await star(3));
}

await send("Emulation.setDeviceMetricsOverride", { width: 1280, height: 800, deviceScaleFactor: 1, mobile: false });
await send("Emulation.setEmulatedMedia", { features: [{ name: "forced-colors", value: "active" }] });

// The GPU's picture keeps its own colors, so it would count as ink.
await evaluate(`${find("canvas")}.style.opacity = 0`);

// F takes a fresh plate. The chef may have picked anything, so this picks something else first.
await send("Input.dispatchKeyEvent", { type: "keyDown", key: "f" });
const utensil = nth => `[aria-label="Utensils"] > :nth-child(${nth})`;
for (const button of [".spoons .carrot", utensil(1)]) await click(button);
await pick("A sauce", ".spoons .beet");
await pick("A utensil", utensil(3));
await pick("A warmth", ".warmth > :nth-child(2)");

// One dot of beet earns two stars.
for (const target of ["#plate", ".send"]) await click(target);
await compareStars("A star on the bill", ".score");
expectUnlike("A tick", await inkOf(".checks .met svg"), await inkOf(".checks li:not(.met) svg"));
await click(`[aria-label="Guest book"]`);
await compareStars("A star in the book", ".book");

finish(failures);
