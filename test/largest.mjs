#!/usr/bin/env node
// Writes, publishes, runs and rolls back the largest runbook that the limits allow, on the built server.
import assert from "node:assert/strict";
import { record, rollBack } from "./support/crowd.mjs";
import { withServer } from "./support/server.mjs";

// Each step is a check that uses a value from the one before, so it relies on all the earlier ones.
function largestStep(index) {
  const blank = index === 0 ? "" : `{{v${index - 1}-0}}`;
  return {
    title: "題".repeat(100),
    instruction: blank.padEnd(2000, "文"),
    command: blank.padEnd(2000, "令"),
    fields: Array.from({ length: 10 }, (_, id) => ({ id, name: `v${index}-${id}`, can_wait: false })),
    good_for: 60,
    relies_on: [],
  };
}

function largest(changes = {}) {
  return Array.from({ length: 100 }, (_, index) => ({ ...largestStep(index), ...changes }));
}

function filledWith(text) {
  return { instruction: "".padEnd(2000, text), command: "".padEnd(2000, text) };
}

async function runToEnd(admin, runbook_id) {
  const id = await admin.call("runs/start", { runbook_id, version: 1, label: "" });
  const values = Array(10).fill("値".repeat(500));
  for (let index = 0; index < 100; index++) {
    const seen = { id, revision: index + 1 };
    await admin.call("record/complete", { seen, index, values, note: "記".repeat(2000) });
  }
  assert.equal((await admin.call("runs/show", { id })).position, 100);
  assert.equal((await admin.call("log/of_run", { id })).length, 101);
}

// A step that's given a time reads its run's whole log.
async function giveEveryTime(admin) {
  const runbook_id = await admin.publish(largest({ good_for: null }));
  const id = await admin.call("runs/start", { runbook_id, version: 1, label: "" });
  await record(admin, id, { value: "値".repeat(500), note: "記".repeat(2000) });
  assert.equal((await admin.call("log/of_run", { id })).filter((line) => line.report?.done_at).length, 100);
}

// Here all but the first step are its rollback steps.
async function rollBackToEnd(admin) {
  const [first, ...rollback] = largest();
  const runbook_id = await admin.publish([{ ...first, good_for: null, rollback }]);
  const id = await admin.call("runs/start", { runbook_id, version: 1, label: "" });
  const [value, note] = ["値".repeat(500), "記".repeat(2000)];
  await rollBack(admin, id, "may_have_been", note, value);
  await record(admin, id, { value, note });
  assert.ok((await admin.call("runs/show", { id })).standing.rolled_back);
  assert.equal((await admin.call("log/of_run", { id })).length, 111);
}

// Every step uses all of the first one's values, which are then corrected.
async function correctUnderEveryStep(admin) {
  const [first, ...rest] = largest({ good_for: null });
  const command = first.fields.map(({ name }) => `{{${name}}}`).join("");
  const runbook_id = await admin.publish([first, ...rest.map((step) => ({ ...step, command }))]);
  const id = await admin.call("runs/start", { runbook_id, version: 1, label: "" });
  await record(admin, id, { value: "値".repeat(500), note: "", count: 99 });
  for (const [index, { name }] of first.fields.entries()) {
    await admin.call("record/set_value", { seen: { id, revision: 100 + index }, name, text: "新".repeat(500) });
  }
  const { steps } = await admin.call("runs/show", { id });
  assert.equal(steps.flatMap((step) => step.changes).length, 98 * 10);
}

await withServer({}, async (_, admin) => {
  await runToEnd(admin, await admin.publish(largest()));
  await giveEveryTime(admin);
  await rollBackToEnd(admin);
  await correctUnderEveryStep(admin);
  await admin.publish(largest(filledWith("\x1b"))); // JSON takes six bytes for each of these.

  // Each blank takes more, and so does the text between two, even in a draft that has problems.
  for (const text of ["{{v0-0}}\x1b", "{{}}\x1b", "{{\x1b"]) {
    await admin.call("runbooks/discard_draft", await admin.write(largest(filledWith(text))));
  }
});
