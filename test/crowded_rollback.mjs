#!/usr/bin/env node
// A rollback is started and finished on a server that someone has filled with other runs.
import assert from "node:assert/strict";
import { emoji, record, rollBack, startUntilRefused, steps } from "./support/crowd.mjs";
import { withServer } from "./support/server.mjs";

await withServer({ STET_MEMORY: "600M" }, async (server, admin) => {
  const [ann, bo] = [await server.operator(admin, "ann"), await server.operator(admin, "bo")];
  const runbook_id = await admin.publish(steps(50, () => ({ rollback: steps(1, () => ({})) })));
  const id = await ann.call("runs/start", { runbook_id, version: 1, label: "" });
  await record(ann, id, { note: "", count: 49 });

  const { refusal } = await startUntilRefused(bo, runbook_id, 2000);
  assert.match(refusal.message, /no room for another run/);
  await rollBack(ann, id, "may_have_been", emoji(2000));
  await record(ann, id, { note: emoji(2000) });

  async function checkEnd() {
    assert.ok((await ann.call("runs/show", { id })).standing.rolled_back);
    const undone = (await ann.call("log/of_run", { id })).flatMap((line) => line.report?.rollback_number ?? []);
    assert.deepEqual(undone, Array.from({ length: 50 }, (_, index) => `${index + 1}.1`));
  }

  await checkEnd();
  await server.stop();
  await server.start();
  await checkEnd();
});
