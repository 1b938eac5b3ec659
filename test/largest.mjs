#!/usr/bin/env node
// Drops two logs of the largest allowed length on the built page, in Chromium, and checks that the
// one race that's planted in them ranks first and cites the right lines.
import assert from "node:assert/strict";
import { spawn, spawnSync } from "node:child_process";
import { once } from "node:events";
import fs from "node:fs";
import http from "node:http";
import os from "node:os";
import path from "node:path";

const lineCount = Number(process.env.LINES_PER_LOG ?? 100_000);
const threadCount = Number(process.env.THREADS ?? 16);

// This runs in the page. Workers take turns at random, so there are thousands of harmless swaps.
function makeLog(run, lineCount, threadCount) {
  let seed = run;
  const below = (n) => (seed = (seed * 48271) % 2147483647) % n;
  const scripts = Array.from({ length: threadCount }, (_, thread) => {
    const steps = [];
    for (let job = 0; steps.length + 7 <= (lineCount - 3) / threadCount; job++) {
      const [order, key] = [`order-${below(2 ** 30).toString(16)}`, `stock:sku-${(job * 7 + thread) % 50}`];
      steps.push(`start ${order} for shop-${thread}`, "acquired lock db", `read ${key}`);
      steps.push(`write ${key}`, "released lock db", `done ${order} in ${below(90)}ms`);
      if (below(20) === 0) steps.push("retrying");
    }
    return { name: `pool-${run}-thread-${thread}`, steps: steps.reverse() };
  });
  const lines = [];
  while (scripts.length > 0) {
    const at = below(Math.min(scripts.length, 16));
    lines.push(`[${scripts[at].name}] DEBUG Shop - ${scripts[at].steps.pop()}`);
    if (scripts[at].steps.length === 0) scripts.splice(at, 1);
  }
  while (lines.length < lineCount - 3) lines.push("[main] idle");
  const write = "[saver] write total=1";
  if (run === 1) lines.push(write, "[auditor] read total=1", "[auditor] fine");
  else lines.push("[auditor] read total=0", write, "[auditor] ERROR wrong var=total");
  return lines.map((line, at) => `${new Date(18e11 + run * 1e7 + at).toISOString()} ${line}`).join("\n");
}

// So does this.
async function compareInPage(logs) {
  const until = async (find) => {
    while (!find()) await new Promise((resolve) => setTimeout(resolve, 20));
    return find();
  };
  const button = (label) =>
    [...document.querySelectorAll("button")].find((it) => it.textContent === label && !it.disabled);
  const texts = (selector) => [...document.querySelectorAll(selector)].map((it) => it.textContent);
  const seconds = async (work) => {
    const start = performance.now();
    await work();
    return Math.round(performance.now() - start) / 1000;
  };

  (await until(() => button("Open your logs"))).click();
  const dataTransfer = new DataTransfer();
  logs.forEach((text, at) => dataTransfer.items.add(new File([text], ["pass.log", "fail.log"][at])));
  const slot = await until(() => document.querySelector(".slot"));
  slot.dispatchEvent(new DragEvent("drop", { dataTransfer, bubbles: true, cancelable: true }));
  (await until(() => button("Compare"))).click();
  const comparing = await seconds(() =>
    until(() => texts(".summary h2")[0]?.includes("pass.log") || texts("[role=alert].waiting")[0]));
  const found = { first: texts(".finding .name")[0], lines: texts(".quote .line-number") };
  const counts = [...texts(".stage dd"), ...texts(".segmented button")];
  const dismissing = await seconds(async () => {
    button("Dismiss").click();
    await until(() => texts(".finding .rank")[0] === "2");
  });
  return { found, counts, comparing, dismissing };
}

function serve(site) {
  const types = { ".html": "text/html", ".js": "text/javascript", ".wasm": "application/wasm" };
  return http.createServer((request, response) => {
    const file = path.join(site, request.url === "/" ? "index.html" : path.normalize(request.url));
    if (!fs.existsSync(file)) return response.writeHead(404).end();
    response.writeHead(200, { "content-type": types[path.extname(file)] ?? "text/plain" });
    response.end(fs.readFileSync(file));
  }).listen(0, "127.0.0.1");
}

// Speaks Chromium's debugging protocol over a pipe, in which each message ends with a zero byte.
function connect(browser) {
  const waiting = new Map();
  let received = "";
  browser.stdio[4].on("data", (data) => {
    const messages = (received + data).split("\0");
    received = messages.pop();
    for (const message of messages.map(JSON.parse)) waiting.get(message.id)?.(message.result);
  });
  return (method, params, sessionId) => new Promise((resolve) => {
    waiting.set(waiting.size + 1, resolve);
    browser.stdio[3].write(JSON.stringify({ id: waiting.size, method, params, sessionId }) + "\0");
  });
}

const chromium = process.env.CHROME_PATH ?? "chromium";
if (spawnSync(chromium, ["--version"]).error) {
  fs.writeFileSync(process.env.SKIP_FILE, "Chromium isn't installed.");
  process.exit(0);
}

const server = serve(process.env.SITE);
await once(server, "listening");
const profile = fs.mkdtempSync(path.join(os.tmpdir(), "largest-"));
const flags = ["--headless", "--no-sandbox", "--remote-debugging-pipe", "--window-size=1440,900"];
const browser = spawn(chromium, [...flags, `--user-data-dir=${profile}`], {
  stdio: ["ignore", "ignore", "ignore", "pipe", "pipe"],
});
const deadline = setTimeout(() => {
  console.error("The page didn't finish in time.");
  browser.kill();
  process.exit(1);
}, 240_000);

const send = connect(browser);
try {
  const { targetId } = await send("Target.createTarget", { url: "about:blank" });
  const { sessionId } = await send("Target.attachToTarget", { targetId, flatten: true });
  await send("Page.navigate", { url: `http://127.0.0.1:${server.address().port}/` }, sessionId);
  const logs = `[1, 2].map((run) => (${makeLog})(run, ${lineCount}, ${threadCount}))`;
  const params = { expression: `(${compareInPage})(${logs})`, awaitPromise: true, returnByValue: true };
  const { result } = await send("Runtime.evaluate", params, sessionId);
  console.log(result.value ?? result);
  const lines = [lineCount - 2, lineCount - 1, lineCount - 2, lineCount - 1].map(String);
  assert.deepEqual(result.value.found, { first: "total", lines });
} finally {
  clearTimeout(deadline);
  server.close();
  send("Browser.close");
  await once(browser, "close");
  fs.rmSync(profile, { recursive: true, force: true, maxRetries: 10 });
}
