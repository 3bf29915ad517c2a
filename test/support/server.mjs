// The built server, and clients for it, for the scripts in test/.
import assert from "node:assert/strict";
import { spawn } from "node:child_process";
import { randomUUID } from "node:crypto";
import { once } from "node:events";
import { mkdtempSync, rmSync } from "node:fs";
import { tmpdir } from "node:os";
import { join } from "node:path";
import { setTimeout as sleep } from "node:timers/promises";

const site = `http://127.0.0.1:${process.env.PORT}`;
const password = randomUUID();

// Gives `scene` a server on an empty folder, and its admin.
export async function withServer(settings, scene) {
  const data = mkdtempSync(join(tmpdir(), "fresh-checks-"));
  const server = new Server({ ...settings, DATA: data });
  try {
    await server.start();
    await scene(server, await signedIn("admin"));
  } finally {
    await server.stop();
    rmSync(data, { recursive: true });
  }
}

class Server {
  printed = "";

  constructor(settings) {
    const admin = { ADMIN_EMAIL: "admin@example.com", ADMIN_PASSWORD: password };
    this.env = { PORT: process.env.PORT, SMTP: "log", ...admin, ...settings };
  }

  async start() {
    this.process = spawn(process.env.PROGRAM, { env: this.env });
    for (const stream of [this.process.stdout, this.process.stderr]) {
      stream.on("data", (text) => (this.printed += text));
    }
    await until("the server", () => fetch(`${site}/healthz`).then((reply) => reply.ok, () => false));
  }

  async stop() {
    if (this.process.kill()) await once(this.process, "exit");
  }

  async operator(admin, name) {
    this.printed = "";
    await admin.call("people/invite", { name, email: `${name}@example.com`, role: "operator" });
    const [, code] = await until("the invitation", () => this.printed.match(/\/reset#([\w.-]+)[^\w.-]/));
    await new Client().call("reset/set_password", { code, password });
    return signedIn(name);
  }
}

async function until(awaited, found) {
  for (let tries = 0; tries < 600; tries++) {
    const result = await found();
    if (result) return result;
    await sleep(100);
  }
  assert.fail(`Gave up waiting for ${awaited}.`);
}

export async function signedIn(name) {
  const client = new Client();
  await client.call("account/sign_in", { email: `${name}@example.com`, password });
  return client;
}

class Client {
  cookie = "";

  async post(name, args) {
    const reply = await fetch(`${site}/_calls/${name}`, {
      method: "POST",
      headers: { "content-type": "application/json", "idempotency-key": randomUUID(), origin: site, cookie: this.cookie },
      body: JSON.stringify(args),
    });
    this.cookie ||= reply.headers.getSetCookie().map((line) => line.split(";")[0]).join("; ");
    return { status: reply.status, body: await reply.text() };
  }

  async call(name, args) {
    const { status, body } = await this.post(name, args);
    assert.equal(status, 200, `${name}: ${body}`);
    return JSON.parse(body);
  }

  // Returns what publishing or discarding the draft takes, which has all of its steps. A step may
  // have a `rollback`, which is a list of steps.
  async write(steps) {
    const id = await this.call("drafts/create", { heading: { title: "Test", summary: "" } });
    for (const { rollback, ...details } of steps) await this.call("drafts/add_step", { id, details });
    for (const [index, { written }] of (await this.call("drafts/review", { id })).steps.entries()) {
      for (const details of steps[index].rollback ?? []) {
        await this.call("drafts/add_rollback_step", { id, step_id: written.id, details });
      }
    }
    const draft = await this.call("drafts/review", { id });
    return { id, seen: { heading: draft.heading, steps: draft.steps.map((step) => step.preview) } };
  }

  async publish(steps) {
    const draft = await this.write(steps);
    await this.call("runbooks/publish", draft);
    return draft.id;
  }
}
