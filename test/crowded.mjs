#!/usr/bin/env node
// A run that's under way is finished on a server that someone has filled with other runs.
import assert from "node:assert/strict";
import { emoji, fields, record, startUntilRefused, steps, takeOver } from "./support/crowd.mjs";
import { withServer } from "./support/server.mjs";

await withServer({ STET_MEMORY: "600M" }, async (server, admin) => {
  const [ann, bo] = [await server.operator(admin, "ann"), await server.operator(admin, "bo")];
  const ordinary = await admin.publish(steps(30, (index) => ({ fields: fields(index, 1) })));
  const large = await admin.publish(steps(100, () => ({ instruction: emoji(2000), command: emoji(2000) })));
  const id = await ann.call("runs/start", { runbook_id: ordinary, version: 1, label: "" });

  const crowds = [await startUntilRefused(bo, large, 500), await startUntilRefused(bo, ordinary, 2000)];
  const typed = { value: "db-1", note: "n".repeat(200) };
  await record(ann, id, { ...typed, count: 15 });
  await takeOver(bo, id, "Ann's shift is over.");
  await record(bo, id, typed);

  assert.ok(crowds[0].ids.length > 0);
  assert.match(crowds[0].refusal.message, /no room for another run/);
  const started = [id, ...crowds.flatMap((crowd) => crowd.ids)];

  async function readAll() {
    assert.ok((await ann.call("runs/show", { id })).standing.finished);
    assert.equal((await ann.call("board/under_way", {})).length, started.length - 1);
    for (const id of started) await ann.call("runs/show", { id });
  }

  await readAll();
  await server.stop();
  await server.start();
  await readAll();
});
