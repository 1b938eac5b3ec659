#!/usr/bin/env node
// Breaks the worker that compares the logs, in Chromium, and checks what the page shows and allows
// then. A page test can't do this, since it has no real worker.
import assert from "node:assert/strict";
import { withPage } from "./chromium.mjs";

// What each fault does to the worker's script.
const faults = {
  "its script is missing": () => null,
  "it breaks in the middle of a job": (script) =>
    `${script}\n;Map.prototype.set = Array.prototype.push = () => { throw new RangeError("No memory"); };`,
};

const logs = JSON.stringify(["[a] write total\n[b] read total", "[b] read total\n[a] write total"]);
const failure = {
  alerts: ["Something went wrong, and these logs couldn't be compared."],
  first: [],
  canExport: false,
};
const showing = (first) => ({ alerts: [], first: [first], canExport: true });

// What's on the screen once the page has stopped working.
const screen = `(async () => {
  await until(() => document.querySelector("main"));
  await new Promise((resolve) => setTimeout(resolve, 200));
  await new Promise(requestAnimationFrame);
  await until(() => document.querySelector("main:not([aria-busy=true])"));
  return {
    alerts: texts("main [role=alert]"),
    first: texts(".finding .name").slice(0, 1),
    canExport: [...document.querySelectorAll("header button:enabled")]
      .some((it) => it.textContent.startsWith("Export")),
  };
})()`;

const chooseFirstExample = `(async () => {
  button("Examples").click();
  (await until(() => document.querySelector("[role=menuitemradio]"))).click();
})()`;

const watchName = `(async () => {
  (await until(() => button("Resources"))).click();
  const field = await until(() => document.querySelector("input#watched"));
  field.focus();
  field.value = "tally";
  field.dispatchEvent(new InputEvent("input", { bubbles: true }));
  await new Promise(requestAnimationFrame);
  field.dispatchEvent(new KeyboardEvent("keydown", { key: "Enter", bubbles: true, cancelable: true }));
  await until(() => localStorage.reviews?.includes("tally"));
})()`;

const press = (key) => `document.querySelector(".app")
  .dispatchEvent(new KeyboardEvent("keydown", { key: "${key}", bubbles: true, cancelable: true }))`;

for (const [name, fault] of Object.entries(faults)) {
  let isBroken = true;
  const tamper = (request, body) =>
    isBroken && request.headers["sec-fetch-dest"] === "worker" ? fault(body) : body;

  await withPage(async (evaluate, reload) => {
    const expect = async (expected, why) =>
      assert.deepEqual(await evaluate(screen), expected, `When ${name}, ${why}`);

    await evaluate(`offerLogs(${logs})`);
    await expect(failure, "the example's findings mustn't pass for those of the new logs.");

    await evaluate(chooseFirstExample);
    await expect(showing("seats:show-42"), "going back to the example must clear the failure.");

    await evaluate(`offerLogs(${logs})`);
    await expect(failure, "a second failure must show too.");
    isBroken = false;
    await evaluate(`offerLogs(${logs})`);
    await expect(showing("total"), "comparing the same logs again must try again.");

    // An example is compared in the worker only once it has corrections. Its uncorrected findings
    // are then behind the failure.
    await evaluate(chooseFirstExample);
    await expect(showing("seats:show-42"), "the example must come back.");
    await evaluate(watchName);
    isBroken = true;
    await reload();
    await expect(failure, "the findings from before a correction mustn't be shown.");
    for (const key of ["s", "d"]) await evaluate(press(key));
    isBroken = false;
    await reload();
    await expect(showing("seats:show-42"), "keys mustn't judge a finding that isn't on the screen.");
    await evaluate(press("d"));
    await expect(showing("metrics.checkouts"), "keys must work again afterward.");
  }, tamper);
}
