// Fills a server with runs, and records steps in them.

export function steps(count, changes) {
  const plain = { title: "Step", instruction: "Do it.", command: "", fields: [], good_for: null, relies_on: [] };
  return Array.from({ length: count }, (_, index) => ({ ...plain, ...changes(index) }));
}

export function fields(step, count) {
  return Array.from({ length: count }, (_, id) => ({ id, name: `v${step}-${id}`, can_wait: false }));
}

export const emoji = (count) => "🔥".repeat(count);

// Returns the ids of the runs that were started, and the reply that ended it, if one did.
export async function startUntilRefused(person, runbook_id, most) {
  const ids = [];
  while (ids.length < most) {
    const reply = await person.post("runs/start", { runbook_id, version: 1, label: "" });
    if (reply.status !== 200) return { ids, refusal: JSON.parse(reply.body) };
    ids.push(JSON.parse(reply.body));
  }
  return { ids };
}

// Completes the run's next `count` steps, or else all that are left. Each that can have a time
// is given one, which takes the most room.
export async function record(person, id, { value, note, count = Infinity }) {
  const { bookmark: seen, position, course, steps } = await person.call("runs/show", { id });
  for (const index of course.filter((index) => index >= position).slice(0, count)) {
    const { step } = steps[index];
    const done_at = step.good_for ? null : new Date().toISOString();
    await person.call("record/complete", { seen, index, values: step.fields.map(() => value), note, done_at });
    seen.revision++;
  }
}

export async function takeOver(person, id, note) {
  const { bookmark: seen } = await person.call("runs/show", { id });
  await person.call("handover/take_over", { seen, note });
}

// Starts a rollback, and fills in every value of the step that it stops at, if `value` is given.
export async function rollBack(person, id, answer, note, value) {
  const { bookmark: seen, position, steps } = await person.call("runs/show", { id });
  await person.call("record/roll_back", { seen, answer, note });
  for (const { name } of value ? steps[position].step.fields : []) {
    seen.revision++;
    await person.call("record/set_value", { seen, name, text: value });
  }
}
