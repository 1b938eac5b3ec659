#!/usr/bin/env node
// Drops pairs of logs of the largest allowed length on the built page, in Chromium, and checks that
// the one race that's planted in each pair ranks first and cites the right lines.
import assert from "node:assert/strict";
import { button, offerLogs, texts, until, withPage } from "./chromium.mjs";

const lineCount = Number(process.env.LINES_PER_LOG ?? 100_000);
const threadCount = Number(process.env.THREADS ?? 16);

// All these functions are sent to the page and run there, so they can use only each other and what
// chromium.mjs sends. Run 1 passes, and run 2 fails.
const inPage = [timed, makeShopLog, tableLines, makeRowLog, makeOrderLog, makeLeftoverLog, compareInPage];

// Gives each line a time of its own, after `opening`.
function timed(run, lines, opening = "") {
  return lines.map((line, at) => `${opening}${new Date(18e11 + run * 1e7 + at).toISOString()} ${line}`).join("\n");
}

// Workers take turns at random, so there are thousands of harmless swaps.
function makeShopLog(run, lineCount, threadCount) {
  let seed = run;
  const below = (n) => (seed = (seed * 48271) % 2147483647) % n;
  const scripts = Array.from({ length: threadCount }, (_, thread) => {
    const steps = [];
    for (let job = 0; steps.length + 7 <= (lineCount - 3) / threadCount; job++) {
      const [order, key] = [`order-${below(2 ** 30).toString(16)}`, `stock:sku-${(job * 7 + thread) % 50}`];
      steps.push(`start ${order} for shop-${thread}`, "acquired lock db", `read ${key}`);
      steps.push(`write ${key}`, "released lock db", `done ${order} in ${below(90)}ms`);
      if (below(20) === 0) steps.push("retrying");
    }
    return { name: `pool-${run}-thread-${thread}`, steps: steps.reverse() };
  });
  const lines = [];
  while (scripts.length > 0) {
    const at = below(Math.min(scripts.length, 16));
    lines.push(`[${scripts[at].name}] DEBUG Shop - ${scripts[at].steps.pop()}`);
    if (scripts[at].steps.length === 0) scripts.splice(at, 1);
  }
  while (lines.length < lineCount - 3) lines.push("[main] idle");
  const write = "[saver] write total=1";
  if (run === 1) lines.push(write, "[auditor] read total=1", "[auditor] fine");
  else lines.push("[auditor] read total=0", write, "[auditor] ERROR wrong var=total");
  return timed(run, lines);
}

// The lines of a log in which every worker's parts of a table swap with the others', and only the last
// swaps with all of the table.
function tableLines(run, lineCount, threadCount, { work, read, teardown, fine, error }) {
  const parts = Array.from({ length: lineCount - 3 }, (_, part) => part);
  if (run === 2) parts.sort((a, b) => (a % threadCount) - (b % threadCount));
  const ending = run === 1 ? [read, teardown, fine] : [teardown, read, error];
  return [...parts.map((part) => work(part, part % threadCount)), ...ending];
}

function makeRowLog(run, lineCount, threadCount) {
  return timed(run, tableLines(run, lineCount, threadCount, {
    work: (row, thread) => `[pool-${thread}] updated table orders row ${row}`,
    read: "[auditor] read row 17 in table orders",
    teardown: "[main] deleted table orders",
    fine: "[main] fine",
    error: "[main] ERROR gone",
  }));
}

// Here the time and a changing level share the thread's brackets.
function makeOrderLog(run, lineCount, threadCount) {
  return timed(run, tableLines(run, lineCount, threadCount, {
    work: (order, thread) =>
      `${["INF", "DBG", "WRN"][order % 3]} Thread ${thread}] inserted order ${order} into table orders`,
    read: "INF Thread 900] read order 17 from table orders",
    teardown: "INF main] deleted table orders",
    fine: "INF main] fine",
    error: "FTL main] gone",
  }), "[");
}

// Nearly every line is left over. Two workers each have one gap, and all of its lines name one file.
// Most are about jobs that the other worker had in the other run, some differ only in an id, and the
// rest are reworded.
function makeLeftoverLog(run, lineCount) {
  const lines = Array.from({ length: lineCount - 3 }, (_, at) => {
    const [job, verb] = [`shop-${at % 46} user-${at % 47} item-${at % 49}`, run === 1 ? "read" : "couldn't read"];
    if (at < lineCount * 0.6) return `[w-${(at + run) % 2}] ${verb} /d/x.json for ${job}`;
    if (at < lineCount * 0.8) return `[w-0] polled /d/x.json for poll-${run}-${at} ${run === 1 ? "" : at % 9}`;
    return `[w-1] ${verb} /d/x.json for job-${at}`;
  });
  const write = "[saver] wrote /d/total.json";
  if (run === 1) lines.push(write, "[auditor] read /d/total.json", "[auditor] fine");
  else lines.push("[auditor] ERROR could not read /d/total.json", write, "[auditor] giving up");
  return timed(run, lines);
}

async function compareInPage(logs, startAt) {
  const seconds = async (work) => {
    const start = performance.now();
    await work();
    return Math.round(performance.now() - start) / 1000;
  };

  await offerLogs(logs, startAt);
  const comparing = await seconds(() =>
    until(() => texts(".summary h2")[0]?.includes("pass.log") || texts("[role=alert].waiting")[0]));
  const found = { first: texts(".finding .name")[0], lines: texts(".quote .line-number") };
  const counts = [...texts(".stage dd"), ...texts(".segmented button")];
  const dismissing = await seconds(async () => {
    button("Dismiss").click();
    await until(() => texts(".finding .rank")[0] !== "1");
  });
  found.next = texts(".finding .rank")[0] ?? "none";
  return { found, counts, comparing, dismissing };
}

// Each case has its logs, its first finding, the rank that's next once that's dismissed, and any Start
// text. The excerpt is at the very end of its logs, which leaves out their other findings.
const cases = [
  [makeShopLog, "total", "2"],
  [makeRowLog, "table orders", "none"],
  [makeLeftoverLog, "/d/total.json", "none"],
  [makeShopLog, "total", "none", "total="],
  [makeOrderLog, "table orders", "none"],
];
const times = [];
for (const [make, first, next, startAt = ""] of cases) {
  await withPage(async (evaluate) => {
    const logs = `[1, 2].map((run) => ${make.name}(run, ${lineCount}, ${threadCount}))`;
    const result = await evaluate(`${inPage.join("\n")}\ncompareInPage(${logs}, "${startAt}")`);
    console.log(result);
    const lines = [lineCount - 2, lineCount - 1, lineCount - 2, lineCount - 1].map(String);
    assert.deepEqual(result.found, { first, lines, next });
    times.push(result.comparing);
  });
}

// Trying every two leftover lines would take a hundred times as long as the other logs do.
assert.ok(times[2] < 3 * Math.max(times[0], times[1]), "Leftover lines took too long to match.");
