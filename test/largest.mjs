#!/usr/bin/env node
// Writes, publishes and runs the largest runbook that the limits allow, on the built server.
import assert from "node:assert/strict";
import { spawn } from "node:child_process";
import { randomUUID } from "node:crypto";
import { once } from "node:events";
import { mkdtempSync, rmSync } from "node:fs";
import { tmpdir } from "node:os";
import { join } from "node:path";
import { setTimeout as sleep } from "node:timers/promises";

const { PROGRAM: program, PORT: port } = process.env;
const site = `http://127.0.0.1:${port}`;
const data = mkdtempSync(join(tmpdir(), "largest-"));
const admin = { email: "admin@example.com", password: randomUUID() };
let cookie = "";

async function waitForServer() {
  for (let tries = 0; tries < 300; tries++) {
    if (await fetch(`${site}/healthz`).then((reply) => reply.ok, () => false)) return;
    await sleep(100);
  }
  assert.fail("The server didn't start.");
}

async function call(name, args) {
  const reply = await fetch(`${site}/_calls/${name}`, {
    method: "POST",
    headers: { "content-type": "application/json", "idempotency-key": randomUUID(), origin: site, cookie },
    body: JSON.stringify(args),
  });
  const body = await reply.text();
  assert.equal(reply.status, 200, `${name}: ${body}`);
  cookie ||= reply.headers.getSetCookie().map((line) => line.split(";")[0]).join("; ");
  return JSON.parse(body);
}

// Each step is a check that uses a value from the one before, so it relies on all the earlier ones.
function largestStep(index) {
  const blank = index === 0 ? "" : `{{v${index - 1}-0}}`;
  return {
    title: "題".repeat(100),
    instruction: blank.padEnd(2000, "文"),
    command: blank.padEnd(2000, "令"),
    fields: Array.from({ length: 10 }, (_, id) => ({ id, name: `v${index}-${id}`, can_wait: false })),
    good_for: 60,
    relies_on: [],
  };
}

// Returns what publishing or discarding the draft takes, which has all of its steps.
async function writeLargest(changes = {}) {
  const id = await call("drafts/create", { heading: { title: "Largest", summary: "" } });
  for (let index = 0; index < 100; index++) {
    await call("drafts/add_step", { id, details: { ...largestStep(index), ...changes } });
  }
  const draft = await call("drafts/review", { id });
  const seen = { heading: draft.heading, steps: draft.steps.map((step) => step.preview) };
  return { id, seen };
}

async function publishLargest(changes) {
  const draft = await writeLargest(changes);
  await call("runbooks/publish", draft);
  return draft.id;
}

function filledWith(text) {
  return { instruction: "".padEnd(2000, text), command: "".padEnd(2000, text) };
}

async function runToEnd(runbook_id) {
  const id = await call("runs/start", { runbook_id, version: 1, label: "" });
  const values = Array(10).fill("値".repeat(500));
  for (let index = 0; index < 100; index++) {
    const seen = { id, revision: index + 1 };
    await call("record/complete", { seen, index, values, note: "記".repeat(2000) });
  }
  assert.equal((await call("runs/show", { id })).position, 100);
  assert.equal((await call("log/of_run", { id })).length, 101);
}

const server = spawn(program, {
  env: { PORT: port, DATA: data, ADMIN_EMAIL: admin.email, ADMIN_PASSWORD: admin.password },
  stdio: "ignore",
});
try {
  await waitForServer();
  await call("account/sign_in", admin);
  await runToEnd(await publishLargest());
  await publishLargest(filledWith("\x1b")); // JSON takes six bytes for each of these.

  // Each blank takes more, and so does the text between two, even in a draft that has problems.
  for (const text of ["{{v0-0}}\x1b", "{{}}\x1b", "{{\x1b"]) {
    await call("runbooks/discard_draft", await writeLargest(filledWith(text)));
  }
} finally {
  if (server.kill()) await once(server, "exit");
  rmSync(data, { recursive: true });
}
