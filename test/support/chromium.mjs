// Opens the built site in Chromium, for a script that asks what a page test can't.
import { spawn } from "node:child_process";
import { once } from "node:events";
import fs from "node:fs";
import http from "node:http";
import os from "node:os";
import path from "node:path";

const server = http.createServer((request, response) => {
  const file = path.join(process.env.SITE, request.url == "/" ? "index.html" : request.url);
  if (!fs.existsSync(file)) return response.writeHead(404).end();
  response.setHeader("content-type", file.endsWith(".js") ? "text/javascript" : "text/html");
  response.end(fs.readFileSync(file));
}).listen(0, "127.0.0.1");
await once(server, "listening");

// Chromium keeps its sandbox, unless the page tests have been told to do without it too.
const profile = fs.mkdtempSync(path.join(os.tmpdir(), "dining-car-"));
const flags = ["--headless", "--remote-debugging-pipe", `--user-data-dir=${profile}`];
if (process.env.STET_NO_BROWSER_SANDBOX == "1") flags.push("--no-sandbox");
const chromium = spawn(process.env.CHROME_PATH ?? "chromium", flags, {
  stdio: ["ignore", "ignore", "ignore", "pipe", "pipe"],
  timeout: 300_000,
});

const replies = [];
let unread = "", sessionId;
chromium.stdio[4].on("data", data => {
  const messages = (unread + data).split("\0");
  unread = messages.pop();
  for (const { id, result } of messages.map(text => JSON.parse(text))) replies[id]?.(result);
});

export function send(method, params = {}) {
  return new Promise(resolve => {
    const id = replies.push(resolve) - 1;
    chromium.stdio[3].write(JSON.stringify({ id, method, params, sessionId }) + "\0");
  });
}

export async function evaluate(expression) {
  const reply = await send("Runtime.evaluate", { expression, awaitPromise: true, returnByValue: true });
  return reply?.result.value;
}

let hasPassed = false;
chromium.on("exit", () => {
  fs.rmSync(profile, { recursive: true, force: true, maxRetries: 5 });
  process.exit(hasPassed ? 0 : 1);
});

const { targetId } = await send("Target.createTarget", { url: `http://127.0.0.1:${server.address().port}/` });
({ sessionId } = await send("Target.attachToTarget", { targetId, flatten: true }));
while (!(await evaluate(`document.querySelector("select") != null`))) {}

export function finish(failures) {
  hasPassed = failures == 0;
  sessionId = undefined;
  send("Browser.close");
}
