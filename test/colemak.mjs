#!/usr/bin/env node
// Steering goes by a key's place, and wins over the shortcut whose letter the key types. A page
// test can't send a key whose place and letter differ, so this drives the built page in Chromium.
import assert from "node:assert/strict";
import { spawn } from "node:child_process";
import { once } from "node:events";
import { mkdtemp, readFile, rm } from "node:fs/promises";
import { createServer } from "node:http";
import { tmpdir } from "node:os";
import { extname, join } from "node:path";

const types = { ".html": "text/html", ".js": "text/javascript", ".svg": "image/svg+xml" };
const server = createServer(async (request, response) => {
  const file = join(process.env.SITE, request.url === "/" ? "index.html" : request.url);
  const body = await readFile(file).catch(() => null);
  response.writeHead(body ? 200 : 404, { "content-type": types[extname(file)] ?? "text/plain" });
  response.end(body);
}).listen(0, "127.0.0.1");
await once(server, "listening");

// Chromium's own sandbox can't run as root.
const profile = await mkdtemp(join(tmpdir(), "colemak-"));
const flags = ["--headless", "--remote-debugging-pipe", `--user-data-dir=${profile}`];
if (process.getuid() === 0) flags.push("--no-sandbox");
const chromium = spawn(process.env.CHROME_PATH ?? "chromium", flags, {
  stdio: ["ignore", "ignore", "ignore", "pipe", "pipe"],
  timeout: 120_000,
});
const closed = once(chromium, "close");

// Chromium's messages are JSON, and each ends with a zero byte.
const waiting = new Map();
let lastId = 0, unread = "", sessionId;
chromium.stdio[4].setEncoding("utf8").on("data", (text) => {
  const messages = (unread + text).split("\0");
  unread = messages.pop();
  for (const message of messages.map((it) => JSON.parse(it))) waiting.get(message.id)?.(message);
});

async function send(method, params) {
  const id = ++lastId;
  chromium.stdio[3].write(JSON.stringify({ id, method, params, sessionId }) + "\0");
  const reply = await Promise.race([new Promise((resolve) => waiting.set(id, resolve)), closed]);
  assert(reply.result, `${method} failed: ${JSON.stringify(reply)}`);
  return reply.result;
}

async function inPage(code, ...values) {
  const expression = `(${code})(...${JSON.stringify(values)})`;
  const reply = await send("Runtime.evaluate", { expression, awaitPromise: true, returnByValue: true });
  assert.equal(reply.exceptionDetails, undefined);
  return reply.result.value;
}

// The page gets frames only while this script waits, so a slow machine gives the same answers.
function takeOverFrames() {
  let now = 0, due = [];
  window.requestAnimationFrame = (callback) => due.push(callback);
  window.runFrames = async (count) => {
    for (let frame = 0; frame < count; frame++) {
      now += 100;
      for (const callback of due.splice(0)) callback(now);
      await new Promise((resolve) => setTimeout(resolve));
    }
  };
}

const wait = (seconds) => inPage((count) => runFrames(count), Math.round(seconds * 10));

async function leadTo(x, y) {
  const spot = await inPage((x, y) => {
    const toScreen = document.querySelector("#theater").getScreenCTM();
    return new DOMPoint(x, 300 + y * 0.62).matrixTransform(toScreen).toJSON();
  }, x, y);
  const mouse = { x: spot.x, y: spot.y, button: "left", clickCount: 1 };
  await send("Input.dispatchMouseEvent", { ...mouse, type: "mousePressed" });
  await wait(3);
  await send("Input.dispatchMouseEvent", { ...mouse, type: "mouseReleased" });
}

async function hold(code, key, seconds) {
  await send("Input.dispatchKeyEvent", { type: "keyDown", code, key });
  await wait(seconds);
  await send("Input.dispatchKeyEvent", { type: "keyUp", code, key });
}

async function expectInSummerAt(x, y) {
  await wait(3);
  const seen = await inPage(() => {
    const drawn = document.querySelector("#skater").transform.baseVal[0].matrix;
    const text = (selector) => document.querySelector(selector).textContent;
    return { x: drawn.e, y: (drawn.f - 300) / 0.62, words: [text("#placard tspan"), text("#tally")] };
  });
  assert.deepEqual(seen.words, ["Summer", "1 scene change, par 6 · 0 bumps"]);
  assert(Math.hypot(seen.x - x, seen.y - y) < 6, `she's at (${seen.x}, ${seen.y})`);
}

try {
  const { targetId } = await send("Target.createTarget", { url: "about:blank" });
  ({ sessionId } = await send("Target.attachToTarget", { targetId, flatten: true }));
  await send("Page.enable");
  await send("Page.addScriptToEvaluateOnNewDocument", { source: `(${takeOverFrames})()` });
  const screen = { width: 1280, height: 800, deviceScaleFactor: 1, mobile: false };
  await send("Emulation.setDeviceMetricsOverride", screen);
  await send("Page.navigate", { url: `http://127.0.0.1:${server.address().port}/` });
  await inPage(async () => {
    while (!document.querySelector("#skater")) await new Promise((resolve) => setTimeout(resolve, 20));
  });

  await leadTo(380, 170);
  await leadTo(580, 170);
  await expectInSummerAt(580, 170);

  // On a Colemak keyboard, the key in S's place types the letter that starts over.
  await hold("KeyS", "r", 0.3);
  await expectInSummerAt(580, 269);

  // On a Russian one, the key in B's place doesn't type the letter that takes back.
  await hold("KeyB", "и", 0.3);
  await expectInSummerAt(580, 269);
} finally {
  chromium.kill();
  await closed;
  server.close();
  await rm(profile, { recursive: true, force: true, maxRetries: 5 });
}
