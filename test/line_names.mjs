#!/usr/bin/env node
// Checks that each line's name shows in full, and ends before its menu's arrow. A page test can't
// measure the text in a <select>, so this asks Chromium about the built site.
import { spawn } from "node:child_process";
import { once } from "node:events";
import fs from "node:fs";
import http from "node:http";
import os from "node:os";
import path from "node:path";

// These go in small steps where room is short, and each is tried either way round.
const shortSides = Array.from({ length: 16 }, (_, step) => 320 + step * 10).concat(521, 601, 768);
const windows = [568, 667, 881, 1440].flatMap(long =>
  shortSides.flatMap(short => [[long, short], [short, long]])
);

// This runs in the page. The arrow is drawn within 22 pixels of the menu's right edge.
async function namesThatDontFit() {
  const nextFrame = () => new Promise(requestAnimationFrame);
  const menu = document.querySelector("select");
  const pen = document.createElement("canvas").getContext("2d");
  const misfits = [];

  // A longer order can make the slip scroll in nearly any window, and its scroll bar takes room.
  menu.closest(".ticket").style.overflowY = "scroll";
  for (const line of ["Meadow Local", "Coast Express", "Alpine Spiral"]) {
    menu.value = line.split(" ")[0].toLowerCase();
    menu.dispatchEvent(new Event("change", { bubbles: true }));
    for (let frame = 0; frame < 3; frame++) await nextFrame();
    const style = getComputedStyle(menu), name = menu.selectedOptions[0].text;
    pen.font = style.font;
    const end = parseFloat(style.paddingLeft) + pen.measureText(name).width;
    const room = menu.clientWidth - Math.max(parseFloat(style.paddingRight), 22);
    if (!name.startsWith(line) || end > room) misfits.push(name);
  }
  return misfits;
}

const server = http.createServer((request, response) => {
  const file = path.join(process.env.SITE, request.url == "/" ? "index.html" : request.url);
  if (!fs.existsSync(file)) return response.writeHead(404).end();
  response.setHeader("content-type", file.endsWith(".js") ? "text/javascript" : "text/html");
  response.end(fs.readFileSync(file));
}).listen(0, "127.0.0.1");
await once(server, "listening");

// Chromium keeps its sandbox, unless the page tests have been told to do without it too.
const profile = fs.mkdtempSync(path.join(os.tmpdir(), "line-names-"));
const flags = ["--headless", "--remote-debugging-pipe", `--user-data-dir=${profile}`];
if (process.env.STET_NO_BROWSER_SANDBOX == "1") flags.push("--no-sandbox");
const chromium = spawn(process.env.CHROME_PATH ?? "chromium", flags, {
  stdio: ["ignore", "ignore", "ignore", "pipe", "pipe"],
  timeout: 300_000,
});

const replies = [];
let unread = "", sessionId;
chromium.stdio[4].on("data", data => {
  const messages = (unread + data).split("\0");
  unread = messages.pop();
  for (const { id, result } of messages.map(text => JSON.parse(text))) replies[id]?.(result);
});

function send(method, params = {}) {
  return new Promise(resolve => {
    const id = replies.push(resolve) - 1;
    chromium.stdio[3].write(JSON.stringify({ id, method, params, sessionId }) + "\0");
  });
}

async function evaluate(expression) {
  const reply = await send("Runtime.evaluate", { expression, awaitPromise: true, returnByValue: true });
  return reply?.result.value;
}

let hasPassed = false;
chromium.on("exit", () => {
  fs.rmSync(profile, { recursive: true, force: true, maxRetries: 5 });
  process.exit(hasPassed ? 0 : 1);
});

const { targetId } = await send("Target.createTarget", { url: `http://127.0.0.1:${server.address().port}/` });
({ sessionId } = await send("Target.attachToTarget", { targetId, flatten: true }));
while (!(await evaluate(`document.querySelector("select") != null`))) {}

let failures = 0;
for (const pointer of ["mouse", "finger"]) {
  await send("Emulation.setTouchEmulationEnabled", { enabled: pointer == "finger" });
  for (const [width, height] of windows) {
    await send("Emulation.setDeviceMetricsOverride", { width, height, deviceScaleFactor: 1, mobile: false });
    const misfits = await evaluate(`(${namesThatDontFit})()`);
    if (misfits?.length === 0) continue;
    console.log(`At ${width} by ${height}, with a ${pointer}, there's no room for: ${misfits}`);
    failures++;
  }
}

hasPassed = failures == 0;
sessionId = undefined;
send("Browser.close");
