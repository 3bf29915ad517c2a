#!/usr/bin/env node
// However runs use up the server, every one that it lets start can change hands and be finished or
// rolled back, with the longest values and notes.
import assert from "node:assert/strict";
import { emoji, fields, record, rollBack, startUntilRefused, steps, takeOver } from "./support/crowd.mjs";
import { withServer } from "./support/server.mjs";

// Each of these has most of its weight in a different place.
const runbooks = {
  wording: steps(10, () => ({ title: emoji(100), instruction: emoji(2000), command: emoji(2000) })),
  values: steps(10, (index) => ({ fields: fields(index, 10) })),
  blanks: steps(4, (index) => (index ? { command: "{{v0-0}}".repeat(129) } : { fields: fields(0, 1) })),
  notes: steps(10, () => ({})),
  rollback: steps(1, () => ({ fields: fields(0, 10), rollback: steps(9, () => ({ command: "{{v0-0}}".repeat(9) })) })),
};

for (const [weight, runbook] of Object.entries(runbooks)) {
  await withServer({ STET_MEMORY: "150M" }, async (server, admin) => {
    const [ann, bo] = [await server.operator(admin, "ann"), await server.operator(admin, "bo")];
    const runbook_id = await admin.publish(runbook);

    // The starts come from several screens at once.
    const crowds = await Promise.all(Array.from({ length: 8 }, () => startUntilRefused(bo, runbook_id, 5000)));
    console.log(`${weight}: ${crowds.flatMap((crowd) => crowd.ids).length} runs`);
    assert.ok(crowds.some((crowd) => crowd.ids.length > 0));

    await Promise.all(
      crowds.map(async ({ ids, refusal }) => {
        for (const id of ids) {
          await takeOver(ann, id, "Mine");
          if (weight === "rollback") await rollBack(ann, id, "may_have_been", emoji(2000), emoji(500));
          await record(ann, id, { value: emoji(500), note: emoji(2000) });
        }
        assert.match(refusal.message, /no room for another run/);
      }),
    );
  });
}
