#!/usr/bin/env node
// Drops two logs of the largest allowed length on the built page, in Chromium, and checks that the
// one race that's planted in them ranks first and cites the right lines. Then does so with two
// that are all rows of one table, and with two in which nearly every line is left over. Then it
// compares an excerpt at the very end of the first two, which leaves out their other findings. Last
// come two that are all orders in one table, at changing levels.
import assert from "node:assert/strict";
import { button, offerLogs, texts, until, withPage } from "./chromium.mjs";

const lineCount = Number(process.env.LINES_PER_LOG ?? 100_000);
const threadCount = Number(process.env.THREADS ?? 16);

// This runs in the page. Workers take turns at random, so there are thousands of harmless swaps.
function makeLog(run, lineCount, threadCount) {
  let seed = run;
  const below = (n) => (seed = (seed * 48271) % 2147483647) % n;
  const scripts = Array.from({ length: threadCount }, (_, thread) => {
    const steps = [];
    for (let job = 0; steps.length + 7 <= (lineCount - 3) / threadCount; job++) {
      const [order, key] = [`order-${below(2 ** 30).toString(16)}`, `stock:sku-${(job * 7 + thread) % 50}`];
      steps.push(`start ${order} for shop-${thread}`, "acquired lock db", `read ${key}`);
      steps.push(`write ${key}`, "released lock db", `done ${order} in ${below(90)}ms`);
      if (below(20) === 0) steps.push("retrying");
    }
    return { name: `pool-${run}-thread-${thread}`, steps: steps.reverse() };
  });
  const lines = [];
  while (scripts.length > 0) {
    const at = below(Math.min(scripts.length, 16));
    lines.push(`[${scripts[at].name}] DEBUG Shop - ${scripts[at].steps.pop()}`);
    if (scripts[at].steps.length === 0) scripts.splice(at, 1);
  }
  while (lines.length < lineCount - 3) lines.push("[main] idle");
  const write = "[saver] write total=1";
  if (run === 1) lines.push(write, "[auditor] read total=1", "[auditor] fine");
  else lines.push("[auditor] read total=0", write, "[auditor] ERROR wrong var=total");
  return lines.map((line, at) => `${new Date(18e11 + run * 1e7 + at).toISOString()} ${line}`).join("\n");
}

// So does this. Every worker's rows swap with the others', and only the last swaps with the table.
function makeRowLog(run, lineCount, threadCount) {
  const rows = Array.from({ length: lineCount - 3 }, (_, row) => row);
  if (run === 2) rows.sort((a, b) => (a % threadCount) - (b % threadCount));
  const lines = rows.map((row) => `[pool-${row % threadCount}] updated table orders row ${row}`);
  const [read, teardown] = ["[auditor] read row 17 in table orders", "[main] deleted table orders"];
  lines.push(...(run === 1 ? [read, teardown, "[main] fine"] : [teardown, read, "[main] ERROR gone"]));
  return lines.map((line, at) => `${new Date(18e11 + run * 1e7 + at).toISOString()} ${line}`).join("\n");
}

// And this, which has orders for the rows.
function makeOrderLog(run, lineCount, threadCount) {
  const orders = Array.from({ length: lineCount - 3 }, (_, order) => order);
  if (run === 2) orders.sort((a, b) => (a % threadCount) - (b % threadCount));
  const lines = orders.map((order) =>
    `${["INF", "DBG", "WRN"][order % 3]} Thread ${order % threadCount}] inserted order ${order} into table orders`);
  const [read, teardown] = ["INF Thread 900] read order 17 from table orders", "INF main] deleted table orders"];
  lines.push(...(run === 1 ? [read, teardown, "INF main] fine"] : [teardown, read, "FTL main] gone"]));
  return lines.map((line, at) => `[${new Date(18e11 + run * 1e7 + at).toISOString()} ${line}`).join("\n");
}

// And this. Two workers each have one gap, and all of its lines name one file. Most are about jobs
// that the other worker had in the other run, some differ only in an id, and the rest are reworded.
function makeLeftoverLog(run, lineCount) {
  const lines = Array.from({ length: lineCount - 3 }, (_, at) => {
    const [job, verb] = [`shop-${at % 46} user-${at % 47} item-${at % 49}`, run === 1 ? "read" : "couldn't read"];
    if (at < lineCount * 0.6) return `[w-${(at + run) % 2}] ${verb} /d/x.json for ${job}`;
    if (at < lineCount * 0.8) return `[w-0] polled /d/x.json for poll-${run}-${at} ${run === 1 ? "" : at % 9}`;
    return `[w-1] ${verb} /d/x.json for job-${at}`;
  });
  const write = "[saver] wrote /d/total.json";
  if (run === 1) lines.push(write, "[auditor] read /d/total.json", "[auditor] fine");
  else lines.push("[auditor] ERROR could not read /d/total.json", write, "[auditor] giving up");
  return lines.map((line, at) => `${new Date(18e11 + run * 1e7 + at).toISOString()} ${line}`).join("\n");
}

// And this.
async function compareInPage(logs, startAt) {
  const seconds = async (work) => {
    const start = performance.now();
    await work();
    return Math.round(performance.now() - start) / 1000;
  };

  await offerLogs(logs, startAt);
  const comparing = await seconds(() =>
    until(() => texts(".summary h2")[0]?.includes("pass.log") || texts("[role=alert].waiting")[0]));
  const found = { first: texts(".finding .name")[0], lines: texts(".quote .line-number") };
  const counts = [...texts(".stage dd"), ...texts(".segmented button")];
  const dismissing = await seconds(async () => {
    button("Dismiss").click();
    await until(() => texts(".finding .rank")[0] !== "1");
  });
  found.next = texts(".finding .rank")[0] ?? "none";
  return { found, counts, comparing, dismissing };
}

const cases = [
  [makeLog, "total", "2"],
  [makeRowLog, "table orders", "none"],
  [makeLeftoverLog, "/d/total.json", "none"],
  [makeLog, "total", "none", "total="],
  [makeOrderLog, "table orders", "none"],
];
const times = [];
for (const [make, first, next, startAt = ""] of cases) {
  await withPage(async (evaluate) => {
    const logs = `[1, 2].map((run) => (${make})(run, ${lineCount}, ${threadCount}))`;
    const result = await evaluate(`(${compareInPage})(${logs}, "${startAt}")`);
    console.log(result);
    const lines = [lineCount - 2, lineCount - 1, lineCount - 2, lineCount - 1].map(String);
    assert.deepEqual(result.found, { first, lines, next });
    times.push(result.comparing);
  });
}

// Trying every two leftover lines would take a hundred times as long as the other logs do.
assert.ok(times[2] < 3 * Math.max(times[0], times[1]), "Leftover lines took too long to match.");
