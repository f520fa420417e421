#!/usr/bin/env node
// Checks that each line's name shows in full, and ends before its menu's arrow. A page test can't
// measure the text in a <select>, so this asks Chromium about the built site.
import { evaluate, finish, send } from "./support/chromium.mjs";

// These go in small steps where room is short, and each is tried either way round.
const shortSides = Array.from({ length: 16 }, (_, step) => 320 + step * 10).concat(521, 601, 768);
const windows = [568, 667, 881, 1440].flatMap(long =>
  shortSides.flatMap(short => [[long, short], [short, long]])
);

// This runs in the page. The arrow is drawn within 22 pixels of the menu's right edge.
async function namesThatDontFit() {
  const nextFrame = () => new Promise(requestAnimationFrame);
  const menu = document.querySelector("select");
  const pen = document.createElement("canvas").getContext("2d");
  const misfits = [];

  // A longer order can make the slip scroll in nearly any window, and its scroll bar takes room.
  menu.closest(".slip").style.overflowY = "scroll";
  for (const line of ["Meadow Local", "Coast Express", "Alpine Spiral"]) {
    menu.value = line.split(" ")[0].toLowerCase();
    menu.dispatchEvent(new Event("change", { bubbles: true }));
    for (let frame = 0; frame < 3; frame++) await nextFrame();
    const style = getComputedStyle(menu), name = menu.selectedOptions[0].text;
    pen.font = style.font;
    const end = parseFloat(style.paddingLeft) + pen.measureText(name).width;
    const room = menu.clientWidth - Math.max(parseFloat(style.paddingRight), 22);
    if (!name.startsWith(line) || end > room) misfits.push(name);
  }
  return misfits;
}

let failures = 0;
for (const pointer of ["mouse", "finger"]) {
  await send("Emulation.setTouchEmulationEnabled", { enabled: pointer == "finger" });
  for (const [width, height] of windows) {
    await send("Emulation.setDeviceMetricsOverride", { width, height, deviceScaleFactor: 1, mobile: false });
    const misfits = await evaluate(`(${namesThatDontFit})()`);
    if (misfits?.length === 0) continue;
    console.log(`At ${width} by ${height}, with a ${pointer}, there's no room for: ${misfits}`);
    failures++;
  }
}

finish(failures);
