#!/usr/bin/env node
// A tap mustn't tint the picture. The browser paints its tint over the canvas, where a page test
// can't see it, so this drives Chromium itself and compares pictures of the sky.
import assert from "node:assert/strict";
import { spawn } from "node:child_process";
import { once } from "node:events";
import { mkdtempSync, readFileSync, rmSync } from "node:fs";
import { createServer } from "node:http";
import { tmpdir } from "node:os";
import { extname, join } from "node:path";
import { setTimeout as sleep } from "node:timers/promises";

const { SITE, CHROME, CHROME_PATH } = process.env;
const types = { ".html": "text/html", ".css": "text/css", ".js": "text/javascript" };

const server = createServer((request, response) => {
  const path = new URL(request.url, "http://site").pathname.replace(/\/$/, "/index.html");
  try {
    const body = readFileSync(join(SITE, path));
    response.writeHead(200, { "content-type": types[extname(path)] ?? "text/plain" }).end(body);
  } catch {
    response.writeHead(404).end();
  }
}).listen(0, "127.0.0.1");
await once(server, "listening");

const profile = mkdtempSync(join(tmpdir(), "tap-"));
const chromium = spawn(
  CHROME ?? CHROME_PATH ?? "chromium",
  ["--headless", "--no-sandbox", "--remote-debugging-pipe", `--user-data-dir=${profile}`],
  { stdio: ["ignore", "ignore", "pipe", "pipe", "pipe"], timeout: 120_000 },
);

// Chromium quits when its pipe is closed. Its helpers hold its log open until they've gone too.
chromium.stderr.resume();
const exited = once(chromium, "close");

// Chromium's messages are JSON, and each ends with a zero byte.
const waiting = new Map();
let unread = "", lastId = 0, sessionId;
chromium.stdio[4].setEncoding("utf8").on("data", (text) => {
  const messages = (unread + text).split("\0");
  unread = messages.pop();
  for (const message of messages.map((it) => JSON.parse(it))) waiting.get(message.id)?.(message);
});

async function send(method, params = {}) {
  const id = ++lastId;
  chromium.stdio[3].write(JSON.stringify({ id, sessionId, method, params }) + "\0");
  const answer = await Promise.race([new Promise((done) => waiting.set(id, done)), exited]);
  assert.ok(answer.result, `${method} failed: ${JSON.stringify(answer)}`);
  return answer.result;
}

async function ask(expression) {
  return (await send("Runtime.evaluate", { expression, returnByValue: true })).result.value;
}

const textOf = (selector) => ask(`document.querySelector("${selector}")?.textContent`);

// The canvas is there before it's first painted.
const isPainted = () =>
  ask(`document.querySelector("canvas")?.getContext("2d").getImageData(0, 0, 1, 1).data[3] > 0`);

// No stem, label or gauge reaches this patch, near the top right corner of the canvas.
async function sky() {
  const clip = { x: 300, y: 80, width: 20, height: 20, scale: 1 };
  return (await send("Page.captureScreenshot", { clip })).data;
}

// Looks at the sky while the finger is down, and as the tint would fade.
async function expectNoTint(name, x, y) {
  const before = await sky();
  for (const [type, touchPoints] of [["touchStart", [{ x, y }]], ["touchEnd", []]]) {
    await send("Input.dispatchTouchEvent", { type, touchPoints });
    for (let look = 0; look < 4; look++) {
      assert.ok((await sky()) === before, `a tap on ${name} tinted the sky`);
      await sleep(20);
    }
  }
}

try {
  const { targetId } = await send("Target.createTarget", { url: "about:blank" });
  ({ sessionId } = await send("Target.attachToTarget", { targetId, flatten: true }));
  const phone = { width: 360, height: 640, deviceScaleFactor: 1, mobile: true };
  await send("Emulation.setDeviceMetricsOverride", phone);
  await send("Emulation.setTouchEmulationEnabled", { enabled: true });
  await send("Page.navigate", { url: `http://127.0.0.1:${server.address().port}/?plant=879` });
  while (!(await isPainted())) await sleep(100);

  // Starting and pausing at once leaves a picture that stands still.
  await ask(`for (const _ of [1, 2]) document.querySelector(".controls .primary").click()`);
  await sleep(500);
  assert.match(await textOf(".caption"), /^Paused/);

  // The browser decides whether to tint by the canvas's cursor, so each cursor is tried.
  // The pixels are where the camera puts these parts of plant 879 on May 1, in this phone's canvas
  // of 360 by 451. The ring is shoot 2's, the herd is on shoot 1 and the tip is shoot 5. The last
  // test in site/src/target.tests checks them. To find a new one, see `pixel` in helpers.tests.
  for (const [name, x, y, cursor, dabs] of [
    ["a ring", 192, 288, "pointer", 9],
    ["a herd", 141, 247, "grabbing", 9],
    ["a bare tip", 225, 170, "pointer", 7],
    ["the trunk", 181, 335, "pointer", 7],
    ["the soil", 30, 420, "auto", 7],
  ]) {
    await expectNoTint(name, x, y);
    assert.equal(await ask(`getComputedStyle(document.querySelector("canvas")).cursor`), cursor);
    assert.equal(await textOf("#dabs"), `${dabs} dabs`);
  }
} finally {
  server.close();
  chromium.stdio[3].end();
  await exited;
  rmSync(profile, { recursive: true });
}
