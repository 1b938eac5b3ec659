// Opens the built page in Chromium, for the scripts beside this file.
import { spawn, spawnSync } from "node:child_process";
import { once } from "node:events";
import fs from "node:fs";
import http from "node:http";
import os from "node:os";
import path from "node:path";

// These run in the page, where any code that a script sends may call them.
export const until = async (find) => {
  while (!find()) await new Promise((resolve) => setTimeout(resolve, 20));
  return find();
};
export const button = (label) =>
  [...document.querySelectorAll("button")].find((it) => it.textContent === label && !it.disabled);
export const texts = (selector) => [...document.querySelectorAll(selector)].map((it) => it.textContent);
export const offerLogs = async (logs, startAt = "") => {
  (await until(() => button("Open your logs"))).click();
  const dataTransfer = new DataTransfer();
  logs.forEach((text, at) => dataTransfer.items.add(new File([text], ["pass.log", "fail.log"][at])));
  const slot = await until(() => document.querySelector(".slot"));
  slot.dispatchEvent(new DragEvent("drop", { dataTransfer, bubbles: true, cancelable: true }));
  const field = document.querySelector(".bounds input");
  field.value = startAt;
  field.dispatchEvent(new Event("input", { bubbles: true }));
  await new Promise(requestAnimationFrame); // Until it's redrawn, Compare may be enabled from before.
  (await until(() => button("Compare"))).click();
};
const helpers = Object.entries({ until, button, texts, offerLogs })
  .map(([name, code]) => `const ${name} = ${code};`).join("\n");

function serve(site, tamper) {
  const types = { ".html": "text/html", ".js": "text/javascript", ".wasm": "application/wasm" };
  return http.createServer((request, response) => {
    const file = path.join(site, request.url === "/" ? "index.html" : path.normalize(request.url));
    const body = fs.existsSync(file) ? tamper(request, fs.readFileSync(file)) : null;
    if (body === null) return response.writeHead(404).end();
    response.writeHead(200, { "content-type": types[path.extname(file)] ?? "text/plain" });
    response.end(body);
  }).listen(0, "127.0.0.1");
}

// Speaks Chromium's debugging protocol over a pipe, in which each message ends with a zero byte.
function connect(browser) {
  const waiting = new Map();
  let received = "";
  browser.stdio[4].on("data", (data) => {
    const messages = (received + data).split("\0");
    received = messages.pop();
    for (const message of messages.map(JSON.parse)) waiting.get(message.id)?.(message.result);
  });
  return (method, params, sessionId) => new Promise((resolve) => {
    waiting.set(waiting.size + 1, resolve);
    browser.stdio[3].write(JSON.stringify({ id: waiting.size, method, params, sessionId }) + "\0");
  });
}

// `work` gets a function that gives the value of an expression in the page, and one that reloads
// it. `tamper` may change a file as it's served, or give null for one that's missing.
export async function withPage(work, tamper = (_request, body) => body) {
  const chromium = process.env.CHROME_PATH ?? "chromium";
  if (spawnSync(chromium, ["--version"]).error) {
    return fs.writeFileSync(process.env.SKIP_FILE, "Chromium isn't installed.");
  }

  const server = serve(process.env.SITE, tamper);
  await once(server, "listening");
  const profile = fs.mkdtempSync(path.join(os.tmpdir(), "chromium-"));
  const flags = ["--headless", "--no-sandbox", "--remote-debugging-pipe", "--window-size=1440,900"];
  const browser = spawn(chromium, [...flags, `--user-data-dir=${profile}`], {
    stdio: ["ignore", "ignore", "ignore", "pipe", "pipe"],
  });
  const deadline = setTimeout(() => {
    console.error("The page didn't finish in time.");
    browser.kill();
    process.exit(1);
  }, 240_000);

  const send = connect(browser);
  try {
    const { targetId } = await send("Target.createTarget", { url: "about:blank" });
    const { sessionId } = await send("Target.attachToTarget", { targetId, flatten: true });
    const load = () => send("Page.navigate", { url: `http://127.0.0.1:${server.address().port}/` }, sessionId);
    const evaluate = async (code) => {
      const params = { expression: `{ ${helpers} ${code} }`, awaitPromise: true, returnByValue: true };
      const { result, exceptionDetails } = await send("Runtime.evaluate", params, sessionId);
      if (exceptionDetails) throw new Error(result.description);
      return result.value;
    };
    await load();
    await work(evaluate, load);
  } finally {
    clearTimeout(deadline);
    server.close();
    send("Browser.close");
    await once(browser, "close");
    fs.rmSync(profile, { recursive: true, force: true, maxRetries: 10 });
  }
}
