#!/usr/bin/env node
// Fills the built server's memory, which a scene can't do. The store then refuses most changes,
// starting with the busiest accounts', but has to let through Take back and Remove.
import assert from "node:assert/strict";
import { spawn } from "node:child_process";
import { setTimeout as sleep } from "node:timers/promises";

const env = { ...process.env, STET_MEMORY: "24M", SMTP: "log" };
const server = spawn(process.env.PROGRAM, { env, stdio: ["ignore", "ignore", "pipe"], timeout: 240_000 });
let log = "";
server.stderr.on("data", text => (log += text));
process.on("exit", () => server.kill());

async function logged(pattern) {
  for (let tries = 0; tries < 600 && !pattern.test(log); tries++) await sleep(100);
  return log.match(pattern) ?? assert.fail(`the log has no ${pattern}:\n${log}`);
}

async function post(user, name, args) {
  const reply = await fetch(`${process.env.URL}/_calls/${name}`, {
    method: "POST",
    headers: { "content-type": "application/json", "idempotency-key": crypto.randomUUID(), ...user },
    body: JSON.stringify(args),
  });
  user.cookie = reply.headers.get("set-cookie")?.split(";")[0] ?? user.cookie;
  return { status: reply.status, text: await reply.text() };
}

async function send(user, name, args) {
  const { status, text } = await post(user, name, args);
  assert(status < 300, `${name} got ${status}: ${text}`);
  return text && JSON.parse(text);
}

async function joined(name) {
  const user = { cookie: "" };
  const form = { name, email: `${name}@example.com`, password: "a-password" };
  await post(user, "account/join", { ...form, code: null });
  const [, code] = await logged(new RegExp(`to "${form.email}".*\\n.*mail: +(\\S+)\\n`));
  await send(user, "account/join", { ...form, code });
  return user;
}

await logged(/listening on/);
const [bea, fred, hana] = [await joined("bea"), await joined("fred"), await joined("hana")];
const details = { name: "🪚".repeat(80), width: "4'", depth: "4'" };
const id = await send(bea, "decks/start", { details, part: null });
const deck = () => send(bea, "decks/get", { id });
for (const [user, part] of [[fred, "framer"], [hana, "homeowner"]]) {
  await send(bea, "crew/invite", { id, part });
  const { code } = (await deck()).seats.find(seat => seat.part === part).invitation;
  await send(user, "crew/accept", { code });
}

const frame = { joists: [{ at: 384, is_doubled: false }] };
await send(fred, "layers/save_frame", { id, began_from: { joists: [] }, frame });
const { standing, prices_version } = await deck();
await send(hana, "approval/approve", { id, seen: { standing, prices_version, total: null } });

// The store keeps each reply for a day, in case it was lost, and here those fill its memory.
async function rename_until_refused(user) {
  const id = await send(user, "decks/start", { details, part: null });
  const rename = () => post(user, "decks/update", { id, change: { was: details, now: details } });
  for (let round = 0; round < 2_000; round++) {
    const replies = await Promise.all(Array.from({ length: 16 }, rename));
    if (replies.some(reply => reply.status === 507)) return;
  }

  assert.fail("the server never filled up");
}

await Promise.all([rename_until_refused(bea), rename_until_refused(hana)]);
const before = await deck();
assert(before.standing.approved_at && before.seats[0].holder);
await send(hana, "approval/withdraw", { id, seen: before.standing });
await send(bea, "crew/remove", { id, seen: before.seats[0].holder });
const after = await deck();
assert(!after.standing.approved_at && !after.seats[0].holder);
process.exit(0);
